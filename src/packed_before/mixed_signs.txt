−000    -039     −152    −00333    -576
-875    -1224    -1617   -2048     -2511
-3000   -3509    -4032   -4563     -5096
-5625   -6144    -6647   -7128     -7581
-8000   -8379    -8712   -8993     -9216 
-9375   -9464    -9477   -9408     -9251
-9000   -8649    -8192   -7623     -6936
-6125   -5184    -4107   -2888     -1521
0       1681     3528    5547      000000007744
10125   12696    15463   18432     21609
25000   28611    32448   36517     40824
45375   50176    55233   60552     66139
