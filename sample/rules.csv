category,shared_by,unit
Heating,area,
Water,water,m³
Insurance,area,
Repairs,area,
Cleaning,equal,
