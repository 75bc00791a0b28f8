driver,event,date,ticket,code,occasion
Amara,licensed,2012-04-02,,,
Amara,offense,2024-03-10,A1,phone,depot-stop
Amara,offense,2024-03-10,A2,speeding,depot-stop
Amara,conviction,2024-06-01,A1,,
Amara,conviction,2024-06-01,A2,,
Amara,offense,2025-08-19,A3,red-light,
Amara,conviction,2025-11-03,A3,,
Ben,licensed,2026-02-16,,,
Ben,offense,2026-05-04,B1,speeding,
Ben,conviction,2026-07-20,B1,,
Ben,offense,2026-11-30,B2,speeding,
Carla,licensed,2009-09-14,,,
Carla,offense,2023-10-05,C1,phone,
Carla,offense,2024-01-22,C2,phone,
Carla,conviction,2024-03-11,C2,,
Carla,conviction,2024-08-30,C1,,
Carla,reinstatement,2025-03-03,,,
Carla,offense,2025-06-12,C3,phone,
Carla,conviction,2025-09-01,C3,,
Carla,offense,2026-04-07,C4,phone,
Carla,conviction,2026-10-15,C4,,
Carla,offense,2026-08-21,C5,speeding,
Carla,conviction,2026-12-02,C5,,
Dev,licensed,2024-05-20,,,
Dev,offense,2026-01-09,D1,phone,
Dev,conviction,2026-06-01,D1,,
Dev,reinstatement,2026-11-02,,,
Elif,licensed,2015-01-26,,,
Elif,offense,2025-02-14,E1,red-light,
Elif,conviction,2025-05-06,E1,,
Elif,course,2025-07-12,,,
