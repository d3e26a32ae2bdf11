date,reading,kind
2025-01-01,0,actual
2026-01-01,10000,actual
