#!/bin/sh
# Rolls notes far larger than any terrace's: 500 pots, each with ten years of history.
set -eu

awk 'BEGIN {
  print "# Rain"
  for (year = 2017; year < 2027; year++)
    for (month = 1; month <= 12; month++)
      for (day = 1; day <= 28; day += 3) printf "- %d-%02d-%02d 5 mm\n", year, month, day
  for (pot = 1; pot <= 500; pot++) {
    print "# Pot " pot
    print "- [x] Water every 2 days -- dry"
    print "- [ ] Feed every Mon, pause Jun-Sep, due 2017-01-02"
    print "- [x] Sow every 3 weeks"
    print "- [ ] Thin 10 days after sowing"
    print "- [x] Drain 1 day after rain"
    print "## History"
    for (year = 2017; year < 2027; year++)
      for (month = 1; month <= 12; month++)
        for (day = 1; day <= 28; day += 3) printf "- %d-%02d-%02d Water\n", year, month, day
  }
}' > notes.md

lines=$(wc -l < notes.md)
"$PROGRAM" notes.md --today 2027-01-07 > out
test "$(grep -c '^- \[ \]' notes.md)" -eq 2500
test "$(grep -c '^- 2027-01-07' notes.md)" -eq 1500
test "$(wc -l < notes.md)" -eq $((lines + 1500))

cp notes.md once.md
"$PROGRAM" notes.md --today 2027-01-07 > out
cmp notes.md once.md

# Each pot has its own need, and today's rain is enough for the first 200.
awk '/^# Pot/ { print $0 " (needs " $3 / 10 " mm)"; next } { print }' once.md > notes.md
printf '# Rain\n- 2027-01-09 2 cm\n' >> notes.md
"$PROGRAM" notes.md --today 2027-01-09 > out
test "$(grep -c 'Water: postponed' out)" -eq 200
test "$(grep -c 'Water (had 20 of' out)" -eq 300

# A round waters every pot, and a second on the same day changes nothing.
"$PROGRAM" notes.md --today 2027-01-09 --done water > out
test "$(grep -c '^- 2027-01-09 Water' notes.md)" -eq 500
cp notes.md once.md
"$PROGRAM" notes.md --today 2027-01-09 --done water > out
cmp notes.md once.md

# One pot lists 20,000 plants, all ticked. Only the first tick can roll, and no job is lost.
awk 'BEGIN {
  print "# Trough"
  for (plant = 1; plant <= 20000; plant++) print "- [x] Plant " plant "\n  - [ ] Feed weekly"
}' > notes.md

status=0
"$PROGRAM" notes.md --today 2027-01-07 > out 2> problems || status=$?
test "$status" -eq 1
test "$(grep -c '\] Feed' notes.md)" -eq 20000
test "$(grep -c '^- \[x\] Plant' notes.md)" -eq 19999

# Nor does --done tick any of the rest.
sed 's/\[x\] Plant.*/[ ] Stake/' notes.md > staked.md
status=0
"$PROGRAM" staked.md --today 2027-01-07 --done Stake > out 2> problems || status=$?
test "$status" -eq 1
test "$(grep -c '\] Feed' staked.md)" -eq 20000
test "$(grep -c "wasn't ticked" problems)" -eq 19999
