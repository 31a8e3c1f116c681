title Kestrel Ridge mine, communications room

# The racks, from left to right as seen from the front.
rack A 24U 250kg
rack B 24U 180kg power right
rack C 12U 60kg depth 600mm gap 900mm

tray power 250mm
tray data 450mm

# What the supplier stocks.
stock iec  power 0.5m 1m 1.5m 2m 3m 5m 8m
stock dc48 power 1m 2m
stock cat6 data  0.5m 1m 1.5m 2m 3m 5m 7m 10m
stock om4  data  1m 2m 3m 5m 10m
stock dac  data  1m 2m 3m

# Each length of each type gets at least one spare.
spare iec  10%
spare dc48 10%
spare cat6 20%
spare om4  50%
spare dac  10%

# The wall sockets, measured from the left end of the tray.
outside mains left 2m iec 1..2

device ups-1 3U 52kg depth 700mm
  rear dc48 battery
  rear iec in out1..4
device battery-1 3U 68kg depth 700mm
  rear dc48 out
device ups-2 2U 31kg depth 650mm
  rear iec in out1..4
device pdu-1 1U 3kg depth full
  rear iec in 1..8
device pdu-2 1U 3kg depth full
  rear iec in 1..8

device dispatch 2U 27kg depth 750mm
  rear iec psu1..2
  rear om4 fc
  rear cat6 ipmi eth0..1
device historian 2U 27kg depth 750mm
  rear iec psu1..2
  rear om4 fc
  rear cat6 ipmi eth0..1
device storage 4U 46kg depth 800mm
  rear iec psu1..2
  rear om4 fc1..2
  rear cat6 mgmt
device cameras 2U 14kg depth 500mm
  rear iec psu _ _
  rear cat6 eth

device core 1U 6kg depth 400mm
  front cat6 1..24
  front dac sfp1
  front om4 sfp2..4
  rear iec psu1..2 _ _
device access 1U 5kg depth 350mm
  front cat6 1..24
  front dac sfp1
  rear iec psu _ _
device firewall 1U 4kg depth 300mm
  front cat6 _ _ wan lan
  rear iec psu _ _
device office-panel 1U 1kg
  front cat6 1..24

# These are already installed.
device pit-fiber 1U 2kg in A at 24
  front om4 1..12
device satellite 1U 5kg depth 450mm in C at 12
  rear iec psu
  rear cat6 lan
device radio 3U 16kg depth 450mm in C
  rear iec psu
  rear cat6 lan
device pdu-3 1U 3kg depth full in C
  rear iec in 1..4

slack 200mm
connect mains:1 ups-1:in label MAINS-A
connect mains:2 ups-2:in label MAINS-B
connect battery-1:out ups-1:battery
connect ups-1:out1 pdu-1:in
connect ups-2:out1 pdu-2:in
connect ups-2:out2 pdu-3:in
connect pdu-1:1 core:psu1
connect pdu-2:1 core:psu2
connect pdu-1:2 storage:psu1
connect pdu-2:2 storage:psu2
connect pdu-1:3 firewall:psu
connect pdu-2:3 access:psu
connect pdu-2:4 cameras:psu
connect pdu-3:1 satellite:psu
connect pdu-3:2 radio:psu

connect office-panel:1..12 access:1..12
connect access:sfp1 core:sfp1
connect core:sfp2..4 pit-fiber:1..3
connect satellite:lan firewall:wan
connect firewall:lan core:1
connect radio:lan core:2
connect cameras:eth access:13
connect storage:mgmt access:14

# The servers slide out on rails.
slack 600mm
connect pdu-1:5 dispatch:psu1
connect pdu-2:5 dispatch:psu2
connect pdu-1:6 historian:psu1
connect pdu-2:6 historian:psu2
connect dispatch:eth0..1 core:3..4
connect historian:eth0..1 core:5..6
connect dispatch:ipmi access:15
connect historian:ipmi access:16
connect dispatch:fc storage:fc1
connect historian:fc storage:fc2
