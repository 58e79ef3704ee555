#!/bin/sh
# The largest strokes that may land, and how soon larger ones are refused.
set -eu
. "$(dirname "$0")/helpers.sh"

# It gets a second of processor time, which a busy machine doesn't use up.
expect_too_large() {
  code=0
  (ulimit -t 1; exec "$PROGRAM" map "$@") 2> err || code=$?
  expect_equal "$code $(cat err)" \
    '1 campaign: that stroke is too large: it may paint in at most 4,096 regions'
}

"$PROGRAM" map new
expect_equal "$("$PROGRAM" map paint x 0,3 2097151,3)" 'stroke 1: 65,536 patches in 4,096 regions'

# On a map that large, a one-cell stroke takes under 50 ms of processor time.
cp -a map wide
seq 20 | awk '{ print "paint " $1 % 10 " 0,0" }' > script
(ulimit -t 1; exec "$PROGRAM" wide play) < script > played
expect_equal "$(grep -c ': 1 patch in 1 region' played)" 20

low=-9223372036854775808
high=9223372036854775807
back_and_forth=$(seq 0 9999 | awk '{ print $1 % 2 * 2097151 "," $1 % 511 }')
expect_too_large paint x $low,$high $high,0
expect_too_large paint x $back_and_forth 2097151,512
expect_too_large paint x $back_and_forth 0,100000000000
expect_too_large block x $low,$low $high,$high
expect_too_large room $low,$low $high,$high --floor blank

expect_equal "$("$PROGRAM" map block x 0,0 32767,32767)" \
  'stroke 2: 1,048,576 patches in 4,096 regions'
expect_equal "$("$PROGRAM" map block blank $low,$low $high,$high)" \
  'stroke 3: 1,113,088 patches in 8,128 regions'

# Undo has no limit.
expect_equal "$("$PROGRAM" map undo)" 'undid stroke 3: 1,113,088 patches in 8,128 regions'
expect_equal "$("$PROGRAM" map show 32767,32767 32768,32767)" 'x '
expect_equal "$("$PROGRAM" map show 2097151,3 2097152,3)" 'x '

# Forgetting those strokes takes under a second of processor time, and tidying frees their files.
"$PROGRAM" map redo > redone
(ulimit -t 1; exec "$PROGRAM" map forget 3) > forgotten
expect_equal "$(tail -n 1 forgotten)" 'forgot stroke 3: block at 0,0 2097151,32767'
"$PROGRAM" map tidy > tidied
expect_equal "$(ls -A map)" catalog
expect_equal "$("$PROGRAM" map info)" '3 strokes, 0 regions'
