
206895830 2303 9 2 1819
