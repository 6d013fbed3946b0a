# The containers that the yard starts with, and the longest gap for each, in slots.
bing 3
rainier 4
lapins 9

at 5 arrive skeena 12
at 6 arrive chelan 3
at 10 leave skeena
at 11 arrive santina 5
at 30 leave bing
