-236
-39
-180
207
479
160
183
367
88
507
-86
-204
199
-271
614
555
99
143
322
480
485
-298
412
156
-28
438
521
-66
305
667
-196
623
25
-269
-278
-274
365
254
-291
661
602
90
402
-79
692
132
443
-271
240
-73
482
148
661
207
266
-62
53
-64
393
-76
479
170
675
-4
648
-278
126
557
638
269
644
357
-198
-110
344
441
580
3
-177
460
40
617
438
696
428
212
658
690
132
219
549
632
386
-106
10
-10
301
696
603
211
566
663
217
102
303
573
-265
191
-52
461
516
113
124
380
-123
75
261
603
419
494
390
455
83
-212
149
379
220
-190
497
-133
233
560
102
79
201
450
-270
180
-256
15