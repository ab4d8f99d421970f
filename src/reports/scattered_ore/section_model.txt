size 30 1 16
block 10 10 2
slope 60
slope 45 from 9
~ ~ ~ ~ ~ ~ -5 -5 -5 -5 -5 -5 -5 -5 -5 -5 -5 -5 -5 -5 X -5 9 -5 -5 -5 34 49 -5 -5
~ ~ ~ ~ -5 -5 -5 -5 -5 -5 -5 -5 -5 -5 -5 -5 -5 -5 -5 57 -5 -5 -5 -5 -5 -5 -5 -5 -5 -5
~ ~ -5 -5 -5 -5 -5 -5 -5 -5 -5 -5 58 -5 -5 -5 -5 -5 -5 52 -5 -5 -5 84 -5 -5 -5 -5 36 -5
-5 -5 -5 -5 -5 -5 -5 -5 -5 -5 -5 -5 -5 -5 -5 65 -5 -5 -5 -5 -5 -5 -5 -5 -5 -5 -5 -5 -5 -5
-5 -5 -5 -5 19 -5 -5 -5 -5 25 15 -5 -5 -5 -5 -5 -5 -5 -5 22 -5 -5 -5 -5 -5 -5 88 -5 -5 44
-5 -5 -5 -5 -5 -5 -5 -5 -5 -5 -5 -5 -5 44 -5 -5 22 -5 -5 -5 -5 -5 -5 -5 -5 -5 -5 -5 -5 -5
-5 -5 -5 -5 -5 -5 -5 -5 -5 -5 85 -5 -5 -5 -5 -5 -5 -5 -5 -5 -5 -5 -5 -5 -5 -5 -5 -5 -5 -5
39 -5 -5 -5 78 -5 -5 -5 -5 79 -5 -5 -5 -5 -5 21 -5 -5 -5 -5 -5 -5 -5 -5 -5 -5 -5 -5 85 -5
-5 -5 -5 22 66 -5 42 -5 -5 -5 -5 -5 -5 56 -5 -5 -5 -5 -5 -5 -5 -5 -5 -5 -5 -5 -5 -5 -5 -5
83 -5 -5 -5 20 -5 -5 -5 -5 -5 -5 -5 -5 -5 -5 -5 -5 -5 -5 -5 -5 -5 -5 -5 -5 -5 -5 -5 71 -5
-5 -5 -5 -5 -5 -5 -5 -5 -5 -5 -5 -5 -5 -5 -5 -5 24 -5 61 -5 -5 -5 -5 -5 -5 -5 -5 -5 29 -5
-5 -5 -5 -5 -5 -5 -5 -5 -5 -5 -5 -5 -5 -5 -5 -5 -5 -5 -5 76 -5 -5 -5 -5 -5 -5 -5 -5 -5 86
-5 -5 -5 -5 85 -5 -5 -5 -5 28 -5 -5 -5 -5 -5 -5 -5 -5 -5 -5 -5 -5 21 -5 -5 41 -5 -5 47 60
-5 -5 55 -5 -5 -5 -5 -5 -5 -5 -5 -5 -5 -5 -5 -5 -5 -5 -5 -5 -5 -5 -5 -5 -5 -5 -5 -5 -5 -5
18 -5 -5 -5 -5 -5 -5 -5 -5 -5 -5 -5 5 -5 -5 -5 67 -5 -5 -5 -5 -5 -5 -5 -5 -5 -5 -5 -5 -5
-5 -5 -5 -5 -5 69 -5 -5 -5 -5 -5 -5 -5 -5 -5 -5 -5 -5 63 -5 -5 -5 29 18 -5 57 -5 -5 41 -5
