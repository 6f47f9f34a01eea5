# The zoning rules of an imaginary town. Lengths are in feet, and areas in square feet.
districts R1, C1
overlays highest first: floodplain, historic
grandfathering "§9.1"

parcel lot_area: number
parcel corner_lot: yes or no
building height: number
building footprint: number
building floor_area: number
building front_setback: number
building side_setback: number
building units: count
building parking: count
building sprinklers: yes or no
building use: one of house, duplex, shop, bar since use_began sized by floor_area

tolerance "§2.6" forgives height by 0.25

district R1 from 1960-01-01
  rule "§4.1" sets permitted_use: use is house, duplex
  rule "§4.2 (1960)" sets max_height: height <= 45
  rule "§4.3" sets coverage: footprint <= 35% of lot_area
  rule "§4.3(a)" sets coverage: footprint <= 45% of lot_area when lot_area < 4000
  rule "§4.4" sets front_yard: front_setback >= 20
  rule "§4.5" sets side_yard: side_setback >= 8
  rule "§4.5(a)" sets side_yard: side_setback >= 15 when corner_lot is yes

district R1 from 1987-06-01
  rule "§4.2" sets max_height: height <= 35
  rule "§4.6" sets parking: parking >= 1.5 per units

district C1 from 1960-01-01
  rule "§5.1" sets permitted_use: use is not house
  rule "§5.2" sets max_height: height <= 60
  rule "§5.3" sets coverage: footprint <= 80% of lot_area

overlay historic from 1995-03-01
  rule "§7.1" replaces max_height: height <= 30
  rule "§7.2" replaces front_yard: waived
  rule "§7.3" adds street_wall: front_setback <= 25

overlay floodplain from 2008-01-01
  rule "§8.1" replaces max_height: height <= 40
  rule "§8.2" adds runoff: footprint <= 25% of lot_area

variance "V-2026-14" for parcel "12-345" from 2026-09-01 expires 2028-09-01
  relaxes "§4.5" to side_setback >= 5
  provided sprinklers is yes
