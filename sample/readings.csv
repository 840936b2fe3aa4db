apartment,meter,date,reading
1A,water,2024-12-31,412.300
1B,water,2024-12-31,901.750
2A,water,2024-12-31,233.010
2B,water,2024-12-31,764.480
3A,water,2024-12-31,118.900
3B,water,2024-12-31,1502.120
1A,water,2025-12-31,450.820
1B,water,2025-12-31,1043.200
2A,water,2025-12-31,277.640
2B,water,2025-12-31,851.030
3A,water,2025-12-31,166.415
3B,water,2025-12-31,1671.900
2A,water,2026-03-31,288.700
2A,water,2026-05-31,289.150
3B,water,2026-07-31,1770.350
2B,water,2026-08-31,910.260
3B,water,2026-08-31,1771.020
1A,water,2026-12-31,488.105
1B,water,2026-12-31,1231.880
2A,water,2026-12-31,313.470
2B,water,2026-12-31,910.940
3A,water,2026-12-31,212.760
3B,water,2026-12-31,1803.550
