-150
-147
-144
-141
-138
-135
-132
-129
-126
-123
-120
-117
-114
-111
-108
-105
-102
-099
-096
-093
-090
-087
-084
-081
-078
-075
-072
-069
-066
-063
-060
-057
-054
-051
-048
-045
-042
-039
-036
-033
-030
-027
-024
-021
-018
-015
-012
-009
-006
-003
0000
0003
0006
0009
0012
0015
0018
0021
0024
0027
0030
0033
0036
0039
0042
0045
0048
0051
0054
0057
0060
0063
0066
0069
0072
0075
0078
0081
0084
0087
0090
0093
0096
0099
0102
0105
0108
0111
0114
0117
0120
0123
0126
0129
0132
0135
0138
0141
0144
0147
