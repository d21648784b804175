id,posted,occupation,region,salary,salary_max,period
A125,2027-01-18,Nurse,NSW,90000,,
A126,2027-01-19,Nurse,NSW,92000,,
A127,2027-01-20,Nurse,NSW,90000,96000,
A128,2027-01-21,Nurse,NSW,,,
A129,2027-01-22,Barista,VIC,29.50,,hour
A130,2027-01-23,Barista,VIC,30,,hour
A131,2027-01-24,Barista,VIC,31,,hour
A132,2027-01-25,Driller,WA,155000,,
A133,2027-01-26,Driller,WA,160000,,
A134,2027-01-27,Driller,WA,165000,,
A135,2027-01-01,Driller,WA,155000,,
A136,2027-01-02,Driller,WA,160000,,
A137,2027-01-03,Driller,WA,165000,,
A138,2027-01-04,Driller,WA,155000,,
A139,2027-01-05,Driller,WA,160000,,
A140,2027-01-06,Driller,WA,165000,,
A141,2027-01-07,Chef,TAS,69000,,
A142,2027-01-08,Chef,TAS,71000,,
A143,2027-01-09,Chef,NT,79000,,
A144,2027-01-10,Pilot,QLD,140000,,
A145,2026-12-11,Nurse,NSW,94000,,
