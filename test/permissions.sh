#!/bin/sh
# Real permissions. Root sets them up, and the program runs without root's privileges.
set -eu
. "$(dirname "$0")/helpers.sh"

unprivileged() { setpriv --bounding-set=-all --inh-caps=-all "$@"; }

touch probe
if ! chgrp 4321 probe || ! unprivileged true || unprivileged chgrp 4322 probe; then
  echo "this needs root, and setpriv to drop its privileges" > "$SKIP_FILE"
  exit 0
fi 2> err

snapshot() { stat -c '%n %a %g' keep/region.*; cksum keep/catalog keep/region.*; }

# The command has to exit with 3, name the room's file and leave the regions as they were.
expect_denial() {
  snapshot > before
  expect_exit 3 unprivileged "$PROGRAM" keep "$@"
  expect_text err '"keep/region.0.0.0"'
  snapshot | diff before -
}

"$PROGRAM" keep new
"$PROGRAM" keep room 0,0 4,2 > out
"$PROGRAM" keep paint x 1,1 > out

chgrp 4321 keep/region.0.0.0
for mode in 660 644; do
  chmod $mode keep/region.0.0.0
  expect_denial tidy
done

cp -al keep backup
expect_denial paint y 1,1
expect_denial undo
expect_denial block blank 0,0 9,9

rm -r backup
chgrp "$(id -g)" keep/region.0.0.0
chmod a-w keep/region.0.0.0
expect_denial paint y 1,1
expect_denial block blank 0,0 9,9
expect_denial undo 2
expect_denial tidy

# Whoever may keep the group does.
chgrp 4321 keep/region.0.0.0
chmod 660 keep/region.0.0.0
"$PROGRAM" keep tidy > out
[ "$(stat -c '%a %g' keep/region.0.0.1)" = '660 4321' ]
