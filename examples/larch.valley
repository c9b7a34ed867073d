# A made-up glacier that grows in a cold century, and then retreats in three steps.
title Larch Valley

# The side profile, from the valley's head down to its foot.
#      distance (m)  height (m)
ground 0             2620
ground 200           2510
ground 550           2440
ground 1000          2410
ground 1350          2385
ground 1750          2295
ground 2200          2240
ground 2800          2190
ground 3400          2125
ground 4000          2080

# Snowfall is in meters of ice a year. Warmth is the summer's temperature at the foot, in °C.
#       year  snowfall  warmth
climate 1500  5.0       4.9
climate 1600  5.0       4.85
climate 1620  5.0       5.1
climate 1660  5.0       5.2
climate 1710  5.0       5.1
climate 1720  4.4       5.9
climate 1740  4.4       5.9
climate 1750  5.0       5.15
climate 1775  4.8       5.35
climate 1820  4.8       5.4
climate 1830  4.2       6.1
climate 1850  4.2       6.1
climate 1860  4.8       5.2
climate 1890  4.6       5.55
climate 1935  4.6       5.55
climate 1945  4.2       5.9
climate 1970  4.2       5.9
climate 1980  4.6       5.55
climate 2000  4.6       5.55

# Stones fall from the cliffs along this stretch, evenly over the whole history.
#        from (m)  to (m)  stones
rockfall 150       1000    400

# Marked stones are colored, and their stories are told.
#     year  distance (m)  name
stone 1560  600           Ruby
stone 1650  450           Amber
stone 1780  400           Jade
