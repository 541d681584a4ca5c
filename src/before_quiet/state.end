
1439921480 5000 17 2 3719
