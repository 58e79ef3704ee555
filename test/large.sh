#!/bin/sh
# A map of 400 million cells in 1,600 regions, which is more than the program may have files open.
set -eu
. "$(dirname "$0")/helpers.sh"
ulimit -n 256

world='-10000,-10000 9999,9999'
"$PROGRAM" map new
expect_equal "$("$PROGRAM" map room $world)" 'stroke 1: 391,876 patches in 1,600 regions'
expect_equal "$("$PROGRAM" map fill o 0,0)" 'stroke 2: 391,876 patches in 1,600 regions'
expect_equal "$("$PROGRAM" map show $world | tr -cd o | wc -c)" $((19998 * 19998))

# A small stroke touches one region's file and the catalog, and adds a file of its own.
cksum map/* > before
expect_equal "$("$PROGRAM" map paint x 0,0)" 'stroke 3: 1 patch in 1 region'
expect_equal "$(cksum map/* | grep -cvxFf before)" 3

cells=$("$PROGRAM" map show $world | cksum)
"$PROGRAM" map tidy > tidied
expect_equal "$(wc -l < tidied)" 1600
awk '{ print $6 }' tidied | sort -c -n -r
expect_equal "$("$PROGRAM" map info | grep -c ' 0 wasted')" 1600
expect_equal "$("$PROGRAM" map show $world | cksum)" "$cells"

# One undo may have a file open for each of 100 strokes.
seq 97 | awk '{ print "paint " $1 % 10 " 1,1" }' | "$PROGRAM" map play > painted
expect_equal "$("$PROGRAM" map undo 100 | tail -n 1)" \
  'undid stroke 1: 391,876 patches in 1,600 regions'
expect_equal "$("$PROGRAM" map info)" '100 strokes, 0 regions'
"$PROGRAM" map tidy > tidied
expect_equal "$("$PROGRAM" map redo 3 | tail -n 1)" 'redid stroke 3: 1 patch in 1 region'
expect_equal "$("$PROGRAM" map show $world | cksum)" "$cells"
