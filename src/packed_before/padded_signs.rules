terms 1 to 17: polynomial of degree 1, starting -150, -147
terms 18 to 51: polynomial of degree 1, starting 99, 96
terms 52 to 100: polynomial of degree 1, starting 3, 6
