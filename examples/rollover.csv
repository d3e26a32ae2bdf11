date,reading,kind,new_meter
2025-01-01,9500,actual,
2025-02-01,9810,actual,
2025-03-01,0090,actual,
2025-04-01,0400,actual,
