invoice,supplier,category,from,to,amount,description
25-0412,City Heat,Heating,2025-01-01,2025-04-30,2914.60,District heating
25-0977,City Heat,Heating,2025-05-01,2025-09-30,702.15,District heating
25-1630,City Heat,Heating,2025-10-01,2025-12-31,1988.41,District heating
W-7731,Waterworks,Water,2025-01-01,2025-12-31,2167.29,Water and sewage
P-2025,Harbor Mutual,Insurance,2025-01-01,2025-12-31,1840.00,Building insurance
311,Lund Plumbing,Repairs,2025-02-11,2025-02-11,386.50,Burst pipe in the cellar
C-118,Bright Stairs,Cleaning,2025-01-01,2025-06-30,910.00,Stairs and laundry room
C-164,Bright Stairs,Cleaning,2025-07-01,2025-12-31,910.00,Stairs and laundry room
26-0398,City Heat,Heating,2026-01-01,2026-04-30,3702.88,District heating at the new tariff
26-0455,City Heat,Heating,2026-02-02,2026-02-08,-120.00,Credit for a week without heat
26-1003,City Heat,Heating,2026-05-01,2026-09-30,841.37,District heating
26-1712,City Heat,Heating,2026-10-01,2026-12-31,2455.02,District heating
W-8206,Waterworks,Water,2026-01-01,2026-06-30,1139.74,Water and sewage
W-8619,Waterworks,Water,2026-07-01,2026-12-31,1081.10,Water and sewage
P-2026,Harbor Mutual,Insurance,2026-01-01,2026-12-31,1975.00,Building insurance
R-58,Top Roofing,Repairs,2026-04-13,2026-04-24,1460.00,Gutters after the storm
C-203,Bright Stairs,Cleaning,2026-01-01,2026-06-30,880.00,Stairs and laundry room
C-251,Bright Stairs,Cleaning,2026-07-01,2026-12-31,880.00,Stairs and laundry room
