
3830996777 4740 11 2 3806
