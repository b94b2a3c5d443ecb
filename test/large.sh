#!/bin/sh
# Runs the built program, $PROGRAM, on 200,000 appliances. Work that's quadratic wouldn't finish.
# Then runs its search on 20, with names so long that copying them for each list wouldn't either.
set -eu

# Writes a truck that needs exactly 300,000 W continuous and 400,000 W of surge, with the given
# limits. The compressors are listed first, and there the motors' starts would overload it. A third
# argument ends each motor's line, and a fourth each fridge's.
write_truck() {
  awk -v continuous="$1" -v surge="$2" -v mark="${3-}" -v stay="${4-}" 'BEGIN {
    print "Generator: continuous " continuous ", surge " surge
    for (i = 1; i <= 100000; i++) print "Fridge " i ": running 2, starting 3, compressor" stay
    for (i = 1; i <= 100000; i++) print "Motor " i ": running 1, starting " i ", no compressor" mark
  }' > truck.txt
}

expect_exit() {
  code=0
  "$PROGRAM" truck.txt > out || code=$?
  [ "$code" = "$1" ] || { echo "expected exit code $1, but got $code"; exit 1; }
}

expect_lines() {
  count=$(grep -cE -- "$2" out) || true
  [ "$count" = "$1" ] || { echo "expected $1 lines with '$2', but got $count"; exit 1; }
}

write_truck 300000 400000
expect_exit 0
expect_lines 200000 '^ *[0-9]+  (Fridge|Motor) '
expect_lines 1 'Rest of the day +0 W +0 W$'

# Motor 1 has no surge, so it's the last step. Switching it off frees 1 W, and each fridge frees 3 W.
expect_lines 99999 '^  Motor .* W  step'
expect_lines 1 '^  Motor 2 +1 W  step 200000$'
expect_lines 3 '^  Motor [345] .* W  steps 199999 to 200000$'
expect_lines 1 '^  Motor 100000 +99999 W  steps 166667 to 200000$'

write_truck 300000 399998
expect_exit 1
expect_lines 1 'surge limit of 399998 W is exceeded by 2 W'
expect_lines 100000 '^  Fridge '
expect_lines 0 '^  Motor '

write_truck 200000 400000
expect_exit 1
expect_lines 1 'continuous limit of 200000 W is exceeded by 100000 W'
expect_lines 50000 '^  Fridge '

# Marked, the motors need another 99,999 W of surge.
write_truck 300000 499999 ', restarted by hand'
expect_exit 0
expect_lines 1 'Rest of the day +0 W +0 W$'
expect_lines 0 'Switch off'

write_truck 300000 499997 ', restarted by hand'
expect_exit 1
expect_lines 1 '^when Motor 100000 starts again'
expect_lines 100000 '^  Fridge '
expect_lines 1 '^  Motor '

write_truck 300000 400000 ', restarted by hand'
expect_exit 1
expect_lines 33333 '^  Fridge '
expect_lines 0 '^  Motor '

# The fridges must stay on, and come after nearly every motor in the order.
write_truck 250000 400000 '' ', must stay on'
expect_exit 1
expect_lines 1 'just one of the others'
expect_lines 0 '^  Fridge '
expect_lines 50000 '^  Motor '
expect_lines 1 '^  Motor 50000 '

write_truck 300000 399999 '' ', must stay on'
expect_exit 1
expect_lines 1 'any ONE'
expect_lines 0 '^  Fridge '
expect_lines 100000 '^  Motor '

write_truck 199999 400000 '' ', must stay on'
expect_exit 1
expect_lines 1 '^By itself'
expect_lines 0 '^  '
expect_lines 1 '^With nothing else on'
expect_lines 1 'it exceeds the continuous limit by 1 W'

write_truck 199999 299998 '' ', must stay on'
expect_exit 1
expect_lines 2 '^With nothing else on'
expect_lines 1 'it exceeds the surge limit by 2 W'

# Half have to go, which leaves the most lists to choose from.
awk 'BEGIN {
  name = "x"
  while (length(name) < 250000) name = name name
  print "Generator: continuous 1000, surge 1000"
  for (i = 1; i <= 10; i++) print "Heater " i " " name ": running 100, starting 100, no compressor"
  for (i = 1; i <= 10; i++) print "Fridge " i " " name ": running 100, starting 100, compressor"
}' > truck.txt
expect_exit 1
expect_lines 10 '^  Heater '
expect_lines 0 '^  Fridge '

# Most lists are passed over once the heaters must stay on.
sed '/^Heater/s/$/, must stay on/' truck.txt > staying.txt
mv staying.txt truck.txt
expect_exit 1
expect_lines 0 '^  Heater '
expect_lines 10 '^  Fridge '
