terms 1 to 90: a(n) = 7 a(n-1) + 9 a(n-2) (mod 10007), starting 4, 5
