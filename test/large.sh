#!/bin/sh
# Runs the built program, $PROGRAM, on four full racks, and on the largest numbers that it reads.
set -e

{
  echo "stock iec power 1m 2m 3m 5m 10m 20m"
  echo "stock cat6 data 0.5m 1m 2m 3m 5m 10m 20m"
  echo "slack 300mm"
  for rack in 1 2 3 4; do
    echo "rack R$rack 42U 700kg"
    printf 'device switch%s 1U 6kg\nfront cat6 1..48\n' $rack
    printf 'device pdu%s 1U 5kg depth full\nrear iec 1..48\n' $rack
    for n in $(seq 1 20); do
      server=server$rack-$n
      ports=$((2 * n - 1))..$((2 * n))
      printf 'device %s 2U %skg depth full\nrear iec psu1..2\nrear cat6 eth1..2\n' $server $((10 + n))
      echo "connect $server:psu1..2 pdu$rack:$ports"
      echo "connect $server:eth1..2 switch$rack:$ports"
    done
  done
} > full.rack

"$PROGRAM" full.rack --out full > out
grep -q 'PACKING LIST: 320 cables' out

# Each group of servers fills a rack exactly, so the best plan has no cable in a tray.
if grep ' tray,' out; then exit 1; fi

cat > extreme.rack <<'END'
rack A 100U 100000kg width 1000m depth 1000m gap 10000m
rack B 100U 100000kg gap 1000m
tray data 1000m
stock cat6 data 10000m
device a 100U 100000kg
front cat6 0..9999
device b 1U 0kg depth full
rear cat6 0..9999
connect a:0..9999 b:0..9999 slack 1000m
END

"$PROGRAM" extreme.rack --favor weight --out extreme > out
grep -q 'PACKING LIST: 10,000 cables' out

cat > outside.rack <<'END'
rack A 100U 100000kg width 1000m depth 1000m gap 10000m
rack B 100U 100000kg gap 1000m
stock cat6 data 10000m
spare cat6 100%
device a 1U 0kg depth full
rear cat6 0..9999
outside town left 5000m cat6 0..9999
connect town:0..9999 a:0..9999 slack 1000m
END

"$PROGRAM" outside.rack --out outside > out
grep -qF 'PACKING LIST: 20,000 cables (10,000 spare)' out

sed '$s/$/ label TOWN0000..9999/' outside.rack > labeled.rack
"$PROGRAM" labeled.rack --out labeled > out
[ "$(grep -o 'TOWN[0-9]\{4\}' out | wc -l)" -eq 20000 ]
[ "$(grep -c "font-size='11'>TOWN[0-9]\{4\}<" labeled/rear.svg)" -eq 20000 ]
