rack A 12U 150kg
stock iec power 1m 2m 3m
stock cat6 data 0.5m 1m 2m 3m

device ups 2U 30kg depth full
  rear iec out1..2
device server 2U 20kg depth full
  rear iec psu
  rear cat6 eth1..2
device switch 1U 4kg depth 300mm
  front cat6 1..8
  rear iec psu _ _

slack 300mm
connect ups:out1 server:psu
connect ups:out2 switch:psu
connect server:eth1..2 switch:1..2
