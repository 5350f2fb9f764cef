time,pressure_kpa,temperature_c,volume_m3
2026-06-01T00:00:00Z,6500,15,15
2026-06-01T00:10:00Z,5900,20.5,15
2026-06-01T00:20:00Z,5730,20,15
2026-06-01T00:30:00Z,5600,21,15
2026-06-01T00:40:00Z,1500,20,2
