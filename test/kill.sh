#!/bin/sh
# Kills real sessions with SIGKILL. Each stroke covers an area in 12 regions with the last digit of
# its own number, so a torn or a lost stroke shows as a wrong digit.
set -eu

area='-600,-40 600,600'
cells=$((1201 * 641))

fail() {
  echo "round $round: $1"
  exit 1
}

# Prints far more strokes than a session has time for, starting after stroke $1.
strokes_after() {
  awk -v last="$1" -v area="$area" 'BEGIN {
    for (n = last + 1; n < last + 10000; n++) {
      print (n % 2 ? "block " n % 10 " " area : "fill " n % 10 " 0,0")
      if (n % 3 == 0) print "tidy"
    }
  }'
}

"$PROGRAM" map new
"$PROGRAM" map block 1 $area > reported
landed=1

for round in $(seq 10 69); do
  strokes_after "$landed" > script
  : > reported
  "$PROGRAM" map play < script >> reported &
  sleep "0.0$round"
  kill -KILL $!
  wait $! 2> /dev/null || [ $? = 137 ] || fail "the session ended before it was killed"

  promised=$((landed + $(awk '/^stroke/ { n++ } END { print n + 0 }' reported)))
  landed=$("$PROGRAM" map info | awk 'NR == 1 { gsub(",", ""); print $1 }')
  [ "$landed" = "$promised" ] || [ "$landed" = $((promised + 1)) ] ||
    fail "$promised strokes were reported, but the map has $landed"

  found=$("$PROGRAM" map show $area | tr -cd $((landed % 10)) | wc -c)
  [ "$found" -eq "$cells" ] || fail "stroke $landed is in $found of $cells cells"
done

# Now kill sessions that undo and redo two strokes at a time, and tidy in between.
for n in 1 2; do "$PROGRAM" map block $(((landed + n) % 10)) $area > reported; done
landed=$((landed + 2))
awk 'BEGIN { for (n = 0; n < 10000; n++) print "undo 2\ntidy\nredo 2" }' > script

for round in $(seq 70 99); do
  "$PROGRAM" map play < script > reported &
  sleep "0.0$round"
  kill -KILL $!
  wait $! 2> /dev/null || [ $? = 137 ] || fail "the session ended before it was killed"

  undone=$("$PROGRAM" map history | awk '/undone/ { n++ } END { print n + 0 }')
  [ "$undone" = 0 ] || [ "$undone" = 2 ] || fail "$undone strokes are undone"
  found=$("$PROGRAM" map show $area | tr -cd $(((landed - undone) % 10)) | wc -c)
  [ "$found" -eq "$cells" ] || fail "the latest standing stroke is in $found of $cells cells"
  [ "$undone" = 0 ] || "$PROGRAM" map redo 2 > reported
done

"$PROGRAM" map paint x 0,0 > reported
"$PROGRAM" map tidy > reported
kept=$("$PROGRAM" map history | wc -l)
[ "$(ls -A map | wc -l)" -eq $((13 + kept)) ] || fail "files were left behind: $(ls -A map)"
