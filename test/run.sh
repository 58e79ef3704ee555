#!/bin/sh
# Tests the output and exit codes of the built program, $PROGRAM. It runs in an empty folder.
set -eu
. "$(dirname "$0")/helpers.sh"

expect_exit 0 "$PROGRAM" keep new
expect_exit 0 "$PROGRAM" keep room -2,-1 2,1
expect_text out 'stroke 1: 4 patches in 4 regions'
expect_exit 0 "$PROGRAM" keep fill '~' 0,0
expect_exit 0 "$PROGRAM" "$PWD/keep/" show -2,-1 2,1
printf '#####\n#~~~#\n#####\n' | diff - out

cp -al keep backup
cksum backup/* > before
for tile in x y z; do
  expect_exit 0 "$PROGRAM" keep paint $tile 0,0
  expect_text out ': 1 patch in 1 region'
done
expect_exit 0 "$PROGRAM" keep undo 4
expect_text out 'undid stroke 2: 2 patches in 2 regions'
expect_exit 0 "$PROGRAM" keep tidy
cksum backup/* | diff before -

expect_exit 1 "$PROGRAM" keep fill '~' 9,9
expect_text err "isn't enclosed"

expect_exit 1 "$PROGRAM" missing show 0,0 1,1
expect_text err 'no map'

expect_exit 2 "$PROGRAM" keep paint x 3
expect_text err 'must be X,Y'

expect_exit 0 "$PROGRAM" --help
expect_text out usage

ln -s keep shortcut
expect_exit 0 "$PROGRAM" shortcut paint x 9999,0
ln -sf ../backup/region.0.0.0 keep/region.19.0.0
expect_exit 3 "$PROGRAM" keep paint x 0,0
expect_text err "\"keep/region.19.0.0\": it's a symbolic link"
