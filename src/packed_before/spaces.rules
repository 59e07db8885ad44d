terms 1 to 121: 3 interleaved sequences
  terms 1 to 121 by 3: polynomial of degree 2, starting 0, 1, 4
  terms 2 to 119 by 3: a(n) = 7 a(n-1) + 9 a(n-2) (mod 1000003), starting 4, 5
  terms 3 to 120 by 3: plain numbers
