#!/bin/sh
# Puts a backup in a map's place while a real stroke is being written.
set -eu
. "$(dirname "$0")/helpers.sh"

"$PROGRAM" keep new
"$PROGRAM" keep room 0,0 16383,16383 --floor blank > out
"$PROGRAM" keep room -9,-9 -5,-7 > out
cp -a keep backup
(cd backup && cksum -- *) > before
"$PROGRAM" keep paint x -8,-8 > out

"$PROGRAM" keep fill . 5,5 > out &
while [ ! -e keep/stroke.4 ] && kill -0 $!; do sleep 0.01; done
kill -STOP $!
mv keep old
mv backup keep
kill -CONT $!
code=0
wait $! || code=$?

expect_equal "$("$PROGRAM" keep show -9,-9 -5,-7)" "$(printf '#####\n#...#\n#####')"
(cd keep && cksum -- *) | diff before -
expect_equal "$code $(cat out)" '0 stroke 4: 262,144 patches in 1,024 regions'
expect_equal "$("$PROGRAM" old show 16382,16382 16383,16382)" '.#'
