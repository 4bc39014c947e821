
2232711601 9998 21 2 5817
