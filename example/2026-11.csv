id,posted,occupation,region,salary,salary_max,period
A101,2026-11-21,Nurse,NSW,88000,,
A102,2026-11-22,Nurse,NSW,90000,,
A103,2026-11-23,Nurse,NSW,88000,96000,
A104,2026-11-24,Barista,VIC,29,,hour
A105,2026-11-25,Barista,VIC,30,,hour
A106,2026-11-26,Barista,VIC,31,,hour
A107,2026-11-27,Driller,WA,155000,,
A108,2026-11-01,Driller,WA,160000,,
A109,2026-11-02,Driller,WA,165000,,
A110,2026-11-03,Chef,TAS,68000,,
A111,2026-11-04,Chef,TAS,70000,,
A112,2026-11-05,Chef,NT,78000,,
