terms 1 to 30: polynomial of degree 2, starting -50, -49, -46
  misprint: term 10 is -10000000000000000000000000, but the rule gives 31
terms 31 to 70: period 5, starting 137, 582, 867, 821, 782
terms 71 to 110: a(n) = 7 a(n-1) - 9 a(n-2) (mod 1000003), starting 4, 5
terms 111 to 140: polynomial of degree 3 (mod 1000000007), starting 0, 123456789, 987654312, 333333282
terms 141 to 142: plain numbers
terms 143 to 190: a(n) = 3 a(n-1) - 2 a(n-3), starting 5, 13, 35
  misprint: term 181 is 0, but the rule gives 179203777923558059
terms 191 to 200: constant, starting 1180591620717411303424
