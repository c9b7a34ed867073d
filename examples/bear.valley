# A ranger's talk about a made-up glacier. Show it with --from 1850 --year 2025.
title Bear Glacier

#      distance (m)  height (m)
ground 0             3200
ground 1000          2850
ground 2500          2650
ground 3200          2300
ground 5000          2100
ground 8000          1800

# The centuries before 1850 aren't shown, but they grow the glacier and build its great ridge.
#       year  snowfall  warmth
climate 1400  2.5       7
climate 1850  2.5       7
climate 1900  2.4       7.6
climate 1930  2.4       7.5
climate 1950  2.3       8.2
climate 1985  2.4       8.0
climate 2025  2.2       9.8
climate 2100  2.0       11.5

# Places that visitors know.
#        distance (m)  name
landmark 4300          Old bridge
landmark 6500          Visitor center
landmark 1500          High hut
landmark 3500          Lookout

# Each note is up while the clock shows one of its years.
#    from  to    words
note 1850  1870  The ice has stood at its great ridge for 250 years.
note 1911  1911  Stone C comes out on top, after 91 years inside the ice.
note 1990  2025  Watch the stones: they still ride downhill as the front melts back.
