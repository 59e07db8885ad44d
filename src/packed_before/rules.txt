Answers:
-50, -49, -46, -41, -34, -25, -14, -1, 14, -10000000000000000000000000, 50, 71, 94, 119, 146, 175, 206, 239, 274, 311, 350, 391, 434, 479, 526, 575, 626, 679, 734, 791, 137, 582, 867, 821, 782, 137, 582, 867, 821, 782, 137, 582, 867, 821, 782, 137, 582, 867, 821, 782, 137, 582, 867, 821, 782, 137, 582, 867, 821, 782, 137, 582, 867, 821, 782, 137, 582, 867, 821, 782, 4, 5, 1000002, 999951, 999648, 997986, 989079, 941688, 690114, 355618, 278312, 747628, 728582, 371428, 42770, 956550, 310902, 567385, 173574, 108565, 197792, 407459, 72082, 837455, 213432, 956950, 777750, 831712, 822240, 270278, 491804, 10123, 644640, 421361, 147776, 242192, 365360, 377792, 356307, 94024, 0, 123456789, 987654312, 333333282, 901234447, 432098520, 666666242, 345678333, 209875527, 999998558, 456788139, 320985011, 333329901, 234563536, 765426650, 666659963, 679004209, 543200115, 999988415, 790109829, 654305091, 333314928, 567880074, 98741249, 666639194, 12314622, 876508281, 999960884, 123413158, 987605851, 1, 7, 5, 13, 35, 95, 259, 707, 1931, 5275, 14411, 39371, 107563, 293867, 802859, 2193451, 5992619, 16372139, 44729515, 122203307, 333865643, 912137899, 2492007083, 6808289963, 18600594091, 50817768107, 138836724395, 379308985003, 1036291418795, 2831200807595, 7734984452779, 21132370520747, 57734709947051, 157734160935595, 430937741765291, 1177343805401771, 3216563094334123, 8787813799471787, 24008753787611819, 65593135174167211, 0, 489593826195450539, 1337595208238017195, 3654378068866935467, 9983946554209905323, 27276649246153681579, 74521191600727173803, 203595681693761710763, 556233746588977769131, 1519658856565478959787, 1180591620717411303424, 1180591620717411303424, 1180591620717411303424, 1180591620717411303424, 1180591620717411303424, 1180591620717411303424, 1180591620717411303424, 1180591620717411303424, 1180591620717411303424, 1180591620717411303424
