id,posted,occupation,region,salary,salary_max,period
A113,2026-12-06,Nurse,NSW,88000,,
A114,2026-12-07,Nurse,NSW,91000,,
A115,2026-12-08,Nurse,NSW,88000,96000,
A116,2026-12-09,Barista,VIC,29,,hour
A117,2026-12-10,Barista,VIC,30,,hour
A118,2026-12-11,Barista,VIC,31,,hour
A119,2026-12-12,Driller,WA,155000,,
A120,2026-12-13,Driller,WA,160000,,
A121,2026-12-14,Driller,WA,165000,,
A122,2026-12-15,Chef,TAS,68000,,
A123,2026-12-16,Chef,TAS,71000,,
A124,2026-12-17,Chef,NT,78000,,
