    0|       4| 720
    1|       5| 868
    4|      71| 629
    9|     542| 607
   16|    4433| 592
   25|   35909| 403
   36|  291260| 662
   49|  361995| 174
   64|  155290| 172
   81|  344973| 514
  100|  812412| 232
  121|  791617|  12
  144|  852991| 789
  169|   95451| 204
  196|  345052| 552
  225|  274414| 942
  256|   26351| 880
  289|  654177| 561
  324|  816386| 237
  361|  602262| 414
  400|  563275| 526
  441|  363256| 352
  484|  612246| 975
  529|  555005| 867
  576|  395222| 591
  625|  761578| 361
  676|  888020| 470
  729|   70303| 931
  784|  484277| 275
  841|   22654| 675
  900|  517059| 561
  961|  823290| 623
 1024|  416531| 980
 1089|  325297| 746
 1156|   25840|   5
 1225|  108544| 392
 1296|  992368| 802
 1369|  923451| 877
 1444|  395424| 840
 1521|   78994| 977
 1600
