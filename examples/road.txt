# Two ore bodies lie side by side, and a protected road crosses the surface near the second.
size 16 9 4  # columns, rows, levels
slope five

# Level 1
-100 -100 -100 -100 -100 -100 -100 -100 -100 -100 -100 -100 -100    X -100 -100
-100 -100 -100 -100 -100 -100 -100 -100 -100 -100 -100 -100 -100    X -100 -100
-100 -100 -100 -100 -100 -100 -100 -100 -100 -100 -100 -100 -100    X -100 -100
-100 -100 -100 -100 -100 -100 -100 -100 -100 -100 -100 -100 -100    X -100 -100
-100 -100 -100 -100 -100 -100 -100 -100 -100 -100 -100 -100 -100    X -100 -100
-100 -100 -100 -100 -100 -100 -100 -100 -100 -100 -100 -100 -100    X -100 -100
-100 -100 -100 -100 -100 -100 -100 -100 -100 -100 -100 -100 -100    X -100 -100
-100 -100 -100 -100 -100 -100 -100 -100 -100 -100 -100 -100 -100    X -100 -100
-100 -100 -100 -100 -100 -100 -100 -100 -100 -100 -100 -100 -100    X -100 -100

# Level 2
-125 -125 -125 -125 -125 -125 -125 -125 -125 -125 -125 -125 -125 -125 -125 -125
-125 -125 -125 -125 -125 -125 -125 -125 -125 -125 -125 -125 -125 -125 -125 -125
-125 -125  750 -125 -125 -125 -125 -125 -125 -125 -125 -125 -125 -125 -125 -125
-125 -125 -125 -125 -125 -125 -125 -125 -125 -125 -125 -125 -125 -125 -125 -125
-125 -125 -125 -125 -125 -125 -125 -125 -125 -125 -125 -125 -125 -125 -125 -125
-125 -125 -125 -125 -125 -125 -125 -125 -125 -125 -125 -125 -125 -125 -125 -125
-125 -125 -125 -125 -125 -125 -125 -125 -125 -125 -125 -125 -125 -125 -125 -125
-125 -125 -125 -125 -125 -125 -125 -125 -125 -125 -125 -125 -125 -125 -125 -125
-125 -125 -125 -125 -125 -125 -125 -125 -125 -125 -125 -125 -125 -125 -125 -125

# Level 3
-150 -150 -150 -150 -150 -150 -150 -150 -150 -150 -150 -150 -150 -150 -150 -150
-150 -150 -150 -150 -150 -150 -150 -150 -150 -150 -150 -150 -150 -150 -150 -150
-150 -150 -150 -150 -150 -150 -150 -150 -150 -150 -150 -150 -150 -150 -150 -150
-150 -150 -150 -150  420  420  420 -150  420  420  420  420 -150 -150 -150 -150
-150 -150 -150 -150  420  420  420 -150  420  420  420  420 -150 -150 -150 -150
-150 -150 -150 -150  420  420  420 -150  420  420  420  420 -150 -150 -150 -150
-150 -150 -150 -150 -150 -150 -150 -150 -150 -150 -150 -150 -150 -150 -150 -150
-150 -150 -150 -150 -150 -150 -150 -150 -150 -150 -150 -150 -150 -150 -150 -150
-150 -150 -150 -150 -150 -150 -150 -150 -150 -150 -150 -150 -150 -150 -150 -150

# Level 4
-175 -175 -175 -175 -175 -175 -175 -175 -175 -175 -175 -175 -175 -175 -175 -175
-175 -175 -175 -175 -175 -175 -175 -175 -175 -175 -175 -175 -175 -175 -175 -175
-175 -175 -175 -175 -175 -175 -175 -175 -175 -175 -175 -175 -175 -175 -175 -175
-175 -175 -175 -175  610  610  610 -175  610  610  610  610 -175 -175 -175 -175
-175 -175 -175 -175  610  610  610 -175  610  610  610  610 -175 -175 -175 -175
-175 -175 -175 -175  610  610  610 -175  610  610  610  610 -175 -175 -175 -175
-175 -175 -175 -175 -175 -175 -175 -175 -175 -175 -175 -175 -175 -175 -175 -175
-175 -175 -175 -175 -175 -175 -175 -175 -175 -175 -175 -175 -175 -175 -175 -175
-175 -175 -175 -175 -175 -175 -175 -175 -175 -175 -175 -175 -175 -175 -175 -175
