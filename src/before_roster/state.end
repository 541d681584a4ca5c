
1876644983 11531 56 2 3154
