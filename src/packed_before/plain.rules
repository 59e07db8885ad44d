terms 1 to 140: plain numbers
