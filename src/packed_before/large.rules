terms 1 to 14: plain numbers
