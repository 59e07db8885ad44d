terms 1 to 4: plain numbers
terms 5 to 60: polynomial of degree 3, starting -576, -875, -1224, -1617
