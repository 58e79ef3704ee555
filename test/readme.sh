#!/bin/sh
# Runs the examples in README.md, in order, and compares what they print with what it shows.
set -eu

# An example is an indented block that starts with a prompt.
awk '/^    \$ / { on = 1 } !/^    / { on = 0 } on { print substr($0, 5) }' \
  "$(dirname "$0")/../README.md" > shown
grep -q '^\$ campaign keep new$' shown

campaign() { "$PROGRAM" "$@"; }

# The page leaves out the spaces at the ends of a map's rows.
sed -n 's/^\$ //p' shown | while IFS= read -r command; do
  printf '$ %s\n' "$command"
  eval "$command" < /dev/null 2>&1 || true
done | sed 's/ *$//' | diff shown -
