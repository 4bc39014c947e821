
648870768 10684 23 2 5098
