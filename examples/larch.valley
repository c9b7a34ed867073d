# A made-up glacier that grows in a cold century, and then retreats in three steps.
title Larch Valley

# The side profile, from the valley's head down to its foot.
#      distance (m)  height (m)
ground 0             2620
ground 200           2510
ground 550           2440
ground 1000          2410
ground 1350          2385
ground 1750          2295
ground 2200          2240
ground 2800          2190
ground 3400          2125
ground 4000          2080

# Snowfall is in meters of ice a year. Warmth is the summer's temperature at the foot, in °C.
#       year  snowfall  warmth
climate 1700  4.2       3.6
climate 1750  4.2       4.4
climate 1820  4.2       4.5
climate 1830  3.9       4.9
climate 1885  3.9       4.8
climate 1895  3.7       5.2
climate 1950  3.7       5.1
climate 1960  3.6       5.5
climate 2000  3.6       5.5
