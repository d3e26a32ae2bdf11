date,reading,kind,new_meter,note
2025-01-01,41200,actual,,
2025-02-04,41829,actual,,
2025-02-27,42218,actual,,
2025-04-02,42701,actual,,
2025-04-29,42998,actual,,
2025-06-01,43420,estimated,,gate locked
2025-07-01,43770,estimated,,
2025-07-30,43712,actual,,
2025-08-28,43938,actual,,
2025-09-16,44112,replaced,12,smart meter fitted
2025-09-30,158,actual,,
2025-10-31,420,estimated,,
2025-11-30,700,estimated,,
2025-12-30,1583,actual,,
2026-02-28,2669,actual,,no visit in January
2026-03-31,3110,actual,,
2026-04-24,3400,estimated,,
