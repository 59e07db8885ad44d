0000004
0000005
0000071
0000542
0004433
0005888
0001057
0000349
0001949
0006777
0004938
0005496
0002858
0009428
0001655
0006374
0009478
0003628
0000621
0006978
0004400
0003539
0004331
0002126
0003826
0005888
0005601
0002136
0005319
0006422
0002762
0007083
0004390
0004414
0000359
0002211
0008701
0000750
0003503
0001250
0000249
0002986
0003129
0008749
0009348
0004079
0002608
0004932
0007961
0000045
0001915
0003803
0003828
0000981
0001291
0007859
0006590
0006784
0006728
0008082
0007049
0001997
0007371
0009528
0002944
0006290
0000477
0009914
0003642
0004643
0005237
0008397
0005842
0006390
0007245
0008155
0002206
0008781
0001265
0007828
0006139
0003348
0008638
0000535
0001431
0004825
0006626
0009751
0007807
0002310
