gauge,diameter
6,0.016
7,0.018
8,0.020
9,0.022
10,0.024
11,0.026
12,0.029
13,0.031
14,0.033
15,0.035
16,0.037
17,0.039
18,0.041
19,0.043
20,0.045
21,0.047
22,0.049
23,0.051
24,0.055
25,0.059
26,0.063
27,0.067
28,0.071
29,0.075
30,0.080
31,0.085
32,0.090
33,0.095
34,0.100
35,0.106
36,0.112
37,0.118
38,0.124
