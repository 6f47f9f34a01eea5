# A side addition to a tall, old house.
parcel "12-345" as of 2027-01-06
district = R1
no other overlays
corner_lot = no
lot_area = 6000 to 6200

existing.use = house
existing.height = 38
existing.side_setback = 12

proposed.use = unchanged
proposed.height = unchanged
proposed.footprint = 2000
proposed.front_setback = 22
proposed.side_setback = 6
proposed.units = 1
proposed.parking = 2
proposed.sprinklers = yes
