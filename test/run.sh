#!/bin/sh
# Runs the built program, $PROGRAM, on real files and the real clock. It starts in an empty folder.
set -eu

# Today is the local date. At any moment, these two zones are on different days.
for zone in AAA-14 BBB+12; do
  printf '# Tulsi\n- [x] Repot\n' > notes.md
  before=$(TZ=$zone date +%F)
  TZ=$zone "$PROGRAM" notes.md > out
  after=$(TZ=$zone date +%F)
  grep -qx -e "- $before Repot" -e "- $after Repot" notes.md
done

# A link stays a link, private notes stay private, and a second run doesn't touch the file.
mkdir synced
printf '# Tulsi\n- [x] Water daily\n' > synced/notes.md
chmod 600 synced/notes.md
ln -s synced/notes.md link.md
"$PROGRAM" link.md --today 2027-01-07 > out
test -L link.md
grep -qxF -- '- [ ] Water, daily, due 2027-01-08' synced/notes.md
ls -l synced/notes.md | grep -q '^-rw-------'
inode=$(ls -i synced/notes.md)
"$PROGRAM" link.md --today 2027-01-07 > out
test "$inode" = "$(ls -i synced/notes.md)"
test "$(ls -A synced)" = notes.md
