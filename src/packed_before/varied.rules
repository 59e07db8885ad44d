terms 1 to 40: polynomial of degree 2, starting 0, 1, 4
  misprint: term 21 is 5, but the rule gives 400
terms 41 to 80: period 5, starting 702, 520, 574, 391, 697
terms 81 to 89: plain numbers
terms 90 to 168: 2 interleaved sequences
  terms 90 to 168 by 2: a(n) = 7 a(n-1) + 9 a(n-2) (mod 1000003), starting 102179, 725519
  terms 91 to 167 by 2: polynomial of degree 1 (mod 10007), starting 0, 1000
term 169: plain numbers
terms 170 to 210: (n + 1) a(n) = (4 n - 2) a(n-1) (mod 1000003), starting at n = 0 with 1
  misprint: term 210 is -999999999999999999999999999999, but the rule gives 351928
