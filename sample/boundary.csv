temperature_c,pressure_kpa
-11,2573.9
-10,2648.6
-9,2724.8
-8,2802.6
-7,2882.0
-6,2963.0
-5,3045.8
-4,3130.1
-3,3216.2
-2,3304.1
-1,3393.7
0,3485.0
1,3578.2
2,3673.2
3,3770.0
4,3868.8
5,3969.4
6,4072.0
7,4176.5
8,4283.0
9,4391.6
10,4502.2
11,4614.9
12,4729.7
13,4846.7
14,4965.8
15,5087.2
16,5210.9
17,5336.9
18,5465.2
19,5596.0
20,5729.2
21,5864.9
22,6003.2
23,6144.2
24,6287.8
25,6434.3
26,6583.7
27,6736.1
28,6891.7
29,7050.8
30,7213.6
30.98,7377.3
