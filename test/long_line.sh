#!/bin/sh
# Gives the messages demo logs with very long lines, as when a program dumps its data there. They
# only finish in time if similar lines don't cost the square of their length, and short lines don't
# cost the length of a long one.
set -eu

work=$(mktemp -d)
trap 'rm -rf "$work"' EXIT

stet build demo/messages.stet -o "$work/messages"

# Takes the number of seconds to allow.
summarize() { timeout "$1" "$work/messages" > "$work/printed.txt"; }

{ seq -s ' ' 200000; cat demo/sample.log; } | summarize 20
grep -q '^        1  1 2 3 .* 200000$' "$work/printed.txt"
grep -q '^Every message is within 4 words' "$work/printed.txt"

# A line is repeated, and then has a word added, removed or replaced at its start, middle or end.
# The last line is changed in all three places, so it alone is too far from the first.
edited() { seq 50000 | sed "$1" | paste -s -d ' ' -; }
{
  edited ''
  edited ''
  for at in 1 25000 50000; do
    for change in 's/$/ new/' 'd' 's/.*/new/'; do edited "$at$change"; done
  done
  edited '1s/.*/other/; 25000s/.*/other/; 50000s/.*/other/'
} | summarize 20

grep -q '^       11  1 2 3 ' "$work/printed.txt"
grep -q '^        1  other 2 3 ' "$work/printed.txt"
grep -q '^Every message is within 1 word ' "$work/printed.txt"

# A million short lines follow one long one.
sample_log_50000_times() { yes "$(cat demo/sample.log)" | head -n 1000000; }
counts() { sed -n 's/^ *\([0-9,][0-9,]*\)  .*/\1/p' "$work/printed.txt" | paste -s -d ' ' -; }

{ seq -s ' ' 10000; sample_log_50000_times; } | summarize 10
test "$(counts)" = "1 300,000 400,000 200,000 50,000 50,000"
grep -q '^Every message is within 4 words' "$work/printed.txt"
