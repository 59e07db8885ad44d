       0
       1
       4
       9
      16
      25
      36
      49
      64
      81
     100
     121
     144
     169
     196
     225
     256
     289
     324
     361
       5
     441
     484
     529
     576
     625
     676
     729
     784
     841
     900
     961
    1024
    1089
    1156
    1225
    1296
    1369
    1444
    1521
     702
     520
     574
     391
     697
     702
     520
     574
     391
     697
     702
     520
     574
     391
     697
     702
     520
     574
     391
     697
     702
     520
     574
     391
     697
     702
     520
     574
     391
     697
     702
     520
     574
     391
     697
     702
     520
     574
     391
     697
  737066
  545717
  601993
  410337
  731044
  150546
   74496
  399700
  909275
  102179
       0
  725519
    1000
  998229
    2000
  517235
    3000
  604670
    4000
  887781
    5000
  656464
    6000
  585241
    7000
    4833
    8000
  300985
    9000
  150386
   10000
  761558
     993
  684362
    1993
  644523
    2993
  670889
    3993
  496900
    4993
  516274
    5993
   85994
    6993
  248409
    7993
  512803
    8993
  825287
    9993
  392206
     986
  172995
    1986
  740807
    2986
  742586
    3986
  865332
    4986
  740562
    5986
  971886
    6986
  468221
    7986
   24485
    8986
  385372
    9986
  917963
     979
  894062
    1979
  520059
    2979
  686938
    3979
  489070
    4979
  605905
    5979
  642941
    6979
  953705
    7979
  462368
    8979
       1
       1
       2
       5
      14
      42
     132
     429
    1430
    4862
   16796
   58786
  208012
  742900
  674434
  694818
  357565
  644403
  637269
  257889
  100728
  193622
  289194
  584476
  277624
  815659
  970261
  315978
  508880
  933741
  167133
  449694
  353373
  762895
  920792
  863028
  933776
  324498
  940376
  420438 −0999999999999999999999999999999