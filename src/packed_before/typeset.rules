terms 1 to 60: a(n) = 2 a(n-1), starting 1
