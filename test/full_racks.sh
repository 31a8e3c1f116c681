#!/bin/sh
# Runs the built program, $PROGRAM, on two sites whose racks are full, and whose cables are too short
# to go between racks. Each has a plan, and every seed has to find one.
set -e
set -u

# Takes the racks' heights, each device as NUMBER:HEIGHT:WEIGHT, and each chain as FIRST:LAST.
write_site() {
  printf 'rack A %sU 500kg\nrack B %sU 500kg\nstock dac data 1m 2m\n' $1
  printf 'device d%s %sU %skg\n  front dac a b\n' $(echo "$2" | tr : ' ')
  echo "slack 100mm"
  for chain in $3; do
    for n in $(seq ${chain%:*} $((${chain#*:} - 1))); do echo "connect d$n:b d$((n + 1)):a"; done
  done
}

write_site "24 12" "
  18:1:7 4:1:5 16:4:5 9:1:9 1:4:3 2:2:16 3:2:4 5:4:20 6:2:22 7:1:9
  10:2:5 13:2:15 15:2:3 11:2:16 14:1:5 8:1:15 12:2:27 17:2:10
" "1:12 13:14 15:18" > first.rack

write_site "12 24" "
  6:1:2 8:1:10 5:1:13 2:1:9 11:4:44 19:1:7 9:1:15 10:1:14 3:1:12 15:4:12
  14:1:7 4:4:37 16:2:15 17:1:4 18:4:41 12:3:7 13:1:4 1:2:11 7:2:5
" "1:3 4:7 8:13 14:19" > second.rack

for seed in $(seq 1 10); do
  "$PROGRAM" first.rack --seed $seed | grep -F 'PACKING LIST: 15 cables'
  "$PROGRAM" second.rack --seed $seed | grep -F 'PACKING LIST: 15 cables'
done > out
