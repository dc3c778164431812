 1080 ms  Ann took the floor
 3011 ms  Gus lost 25008 stale samples
 3057 ms  Gus lost 288 stale samples
 3060 ms  Gus lost 144 stale samples
 4580 ms  Bo took the floor
 5051 ms  Ann left the floor
 7088 ms  Cy took the floor
 7580 ms  Dee took the floor
 9320 ms  Bo left the floor
 9320 ms  Eli took the floor
11008 ms  Dee left the floor
11055 ms  Cy left the floor
13050 ms  Eli left the floor
Ann heard 672000 samples
Bo heard 672000 samples
Cy heard 672000 samples
Dee heard 672000 samples
Eli heard 672000 samples
Fay heard 672000 samples
Gus heard 672000 samples
Hal heard 672000 samples
Ida heard 672000 samples
Jo heard 672000 samples
Kim heard 672000 samples
Lee heard 672000 samples
