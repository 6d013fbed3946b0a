#!/bin/sh
# Runs large yards through the built program, and checks every wait from the printed visits.
set -eu

# Writes $1 containers that need about two thirds of the slots, and then swaps $2 of them for new
# ones. Their gaps vary by a factor of 10.
make_yard() {
  awk -v count="$1" -v swaps="$2" '
    function gap() { return int(0.58 * count * 10 ^ rand()) }
    BEGIN {
      srand(1)
      for (i = 0; i < count; i++) print "c" i, gap()
      for (i = 0; i < swaps; i++) {
        print "at", 500 * i, "leave", "c" i
        print "at", 500 * i, "arrive", "c" (count + i), gap()
      }
    }'
}

# Checks $2 slots of visits on standard input against the yard $1, all of which was admitted. Each
# container's gap may be shortened once.
check_waits() {
  awk -v slots="$2" '
    function check(name, until) {
      late = name in changed && until - changed[name] >= new_gap[name] && until - since[name] >= new_gap[name]
      if (late || until - since[name] >= gap[name]) { print name, "waited too long by slot", until; exit 1 }
    }
    NR == FNR && NF == 2 { since[$1] = 0; gap[$1] = $2; next }
    NR == FNR && $3 == "arrive" { since[$4] = $2; gap[$4] = $5; next }
    NR == FNR && $3 == "gap" { changed[$4] = $2; new_gap[$4] = $5; next }
    NR == FNR && $3 == "break" { for (slot = $4; slot <= $5; slot++) resting[slot] = 1; next }
    NR == FNR { left[$4] = $2; next }
    $1 != seen++ { print "slot", $1, "is out of order"; exit 1 }
    ($1 in resting) != ($2 == "#break") { print "slot", $1, "has", $2; exit 1 }
    $2 == "-" || $2 == "#break" { next }
    $1 < since[$2] || ($2 in left && $1 >= left[$2]) { print $2, "is not here in slot", $1; exit 1 }
    { check($2, $1); since[$2] = $1 + 1 }
    END {
      if (seen != slots) { print "only", seen, "slots were checked"; exit 1 }
      for (name in gap) check(name, name in left ? left[name] : slots)
    }' "$1" -
}

make_yard 10000 2000 > busy
"$PROGRAM" plan busy > plan
[ "$(grep -c 'admitted, by rounding' plan)" -gt 1 ] || { echo "there was no changeover"; exit 1; }
"$PROGRAM" run busy --slots 1200000 > visits
check_waits busy 1200000 < visits

# The first 1,000 containers start to run warm, one after another.
make_yard 10000 0 | awk '
  { print; gap[NR - 1] = $2 }
  END { for (i = 0; i < 1000; i++) print "at", 500 * i, "gap", "c" i, int(0.7 * gap[i]) }' > warm
"$PROGRAM" plan warm > plan
for how in 'in the same slots' 'in spare slots' 'by rounding'; do
  grep -q "changed, $how" plan || { echo "no gap was changed $how"; exit 1; }
done
"$PROGRAM" run warm --slots 700000 > visits
check_waits warm 700000 < visits

make_yard 1000000 0 > huge
"$PROGRAM" plan huge > plan
grep -q '^slot 0: 1,000,000 tasks admitted' plan
"$PROGRAM" run huge --slots 1000000 > visits
[ "$(wc -l < visits)" -eq 1000000 ]

# This load is exactly 1, which takes big numbers to tell. One more task is too many.
awk 'BEGIN { for (i = 0; i < 100000; i++) print "c" i, 100000 }' > full
"$PROGRAM" plan full > plan
grep -q ': 0 of every 100000 slots spare' plan
echo 'at 7 arrive extra 999999999999999999' >> full
code=0
"$PROGRAM" plan full > plan || code=$?
[ "$code" -eq 1 ]
grep -q '^slot 7: extra .* impossible: the set needs more than all the slots' plan

# Every third container leaves, and a slow one stretches the rotation to 999,424 slots. Only all
# those spare slots together suit `quick`. A slower one stretches it further, and `quick` is swapped.
awk 'BEGIN {
  for (i = 0; i < 61; i++) print "c" i, 61
  for (i = 0; i < 61; i++) if (i % 3 == 1 || i % 60 == 0) print "at 61 leave c" i
  print "at 61 arrive slow 999424\nat 61 arrive quick 4\nat 62 arrive slower 999999999999999999"
  print "at 1500000 leave quick\nat 1500007 arrive next 4"
}' > sparse
"$PROGRAM" plan sparse --effort 0 > plan
[ "$(grep -c '(gap 4) admitted, in spare slots: every 999424 from slots' plan)" -eq 2 ]
"$PROGRAM" run sparse --effort 0 --slots 3000000 > visits
check_waits sparse 3000000 < visits

# A break may be as long, and as far off, as this.
make_yard 100000 0 > resting
printf 'at 9 break 15000 20009\nat 10 arrive late 6000\nat 30000 break 50000 50000\n' >> resting
"$PROGRAM" run resting --slots 700000 > visits
check_waits resting 700000 < visits

# The furthest break doesn't make anyone in a quiet yard be checked more often than they need.
awk 'BEGIN {
  print "at 0 break 19990 20000"
  for (i = 0; i < 1000; i++) print "at 0 arrive c" i, 19000
}' > quiet
"$PROGRAM" plan quiet > plan
[ "$(grep -c 'admitted, in spare slots: .*every 16384 from slot [0-9]*$' plan)" -eq 1000 ]
"$PROGRAM" run quiet --slots 100000 > visits
check_waits quiet 100000 < visits

# Makes the changes $2 to the yard $1 25,000 times, and expects the exit code $3. The table stays
# small, so that takes a fraction of a second. The limit is only there to tell that from minutes.
expect_quick_changes() {
  { printf "$1"; awk -v lines="$2" 'BEGIN { for (i = 0; i < 25000; i++) print lines }'; } > changing
  code=0
  timeout 10 "$PROGRAM" plan changing > plan || code=$?
  [ "$code" -eq "$3" ] || { printf 'exit code %s for %s after %s\n' "$code" "$2" "$1"; exit 1; }
  [ "$(grep -c '^slot 20: ' plan)" -eq 50000 ]
}

# However a yard came by its small table, no kind of change is slow. Here b's visits are spread over
# a long rotation, or b had 330,000 slots and has left, or it has been given a shorter gap.
for yard in \
  'a 990000\nat 0 break 10 10\nat 0 arrive b 330000\n' \
  'a 990000\nat 0 break 10 10\nat 0 arrive b 3\nat 15 leave b\n' \
  'a 990000\nb 990000\nat 0 break 10 10\nat 0 gap b 500000\n'
do
  expect_quick_changes "$yard" 'at 20 arrive d 4000000\nat 20 leave d' 0
  expect_quick_changes "$yard" 'at 20 gap a 990001\nat 20 gap a 990000' 0
  expect_quick_changes "$yard" 'at 20 break 30 30\nat 20 cancel 30 30' 0
  expect_quick_changes "c 990000\n$yard" 'at 20 arrive d 1\nat 20 gap c 1' 1
done
