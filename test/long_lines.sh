#!/bin/sh
# Times the messages demo on logs with very long lines, as when a program dumps its data there.
set -eu

work=$(mktemp -d)
trap 'rm -rf "$work"' EXIT

stet build demo/messages.stet -o "$work/messages"

# Takes the number of seconds to allow.
summarize() { timeout "$1" "$work/messages" > "$work/printed.txt"; }

# Takes the number of lines to print.
short_lines() { yes "$(cat demo/sample.log)" | head -n "$1"; }

echo "A long line is a landmark of its own."
{ seq -s ' ' 200000; cat demo/sample.log; } | summarize 20
grep -q '^        1  1 2 3 .* 200000$' "$work/printed.txt"
grep -q '^Every message is within 4 words' "$work/printed.txt"

# A line is repeated, and then has a word added, removed or replaced at its start, middle or end.
# The last line is changed in all three places, so it alone is too far from the first.
echo "Similar long lines don't cost the square of their length."
edited() { seq 50000 | sed "$1" | paste -s -d ' ' -; }
{
  edited ''
  edited ''
  for at in 1 25000 50000; do
    for change in 's/$/ new/' 'd' 's/.*/new/'; do edited "$at$change"; done
  done
  edited '1s/.*/other/; 25000s/.*/other/; 50000s/.*/other/'
} | summarize 20

grep -q '^       11  1 2 3 ' "$work/printed.txt"
grep -q '^        1  other 2 3 ' "$work/printed.txt"
grep -q '^Every message is within 1 word ' "$work/printed.txt"

echo "A million short lines after a long one are counted rightly, and in time."
counts() { sed -n 's/^ *\([0-9,][0-9,]*\)  .*/\1/p' "$work/printed.txt" | paste -s -d ' ' -; }
{ seq -s ' ' 10000; short_lines 1000000; } | summarize 10
test "$(counts)" = "1 300,000 400,000 200,000 50,000 50,000"
grep -q '^Every message is within 4 words' "$work/printed.txt"

# These are so long that the time runs out if the demo so much as reads one again for each short
# line.
echo "No kind of long line slows the short lines after it."
megabytes_of() { head -c 5000000 /dev/zero | LC_ALL=C tr '\0' "$1"; }

different_words() { seq -s ' ' 200000; }
the_same_word() { yes in | head -n 300000 | paste -s -d ' ' -; }
the_logs_own_words() { short_lines 30000 | paste -s -d ' ' -; }
one_word() { megabytes_of x; echo; }
mostly_spaces() { megabytes_of ' '; seq -s ' ' 20; }
invalid_bytes() { megabytes_of '\374'; seq -s ' ' 20; }

status=0
for kind in different_words the_same_word the_logs_own_words one_word mostly_spaces invalid_bytes; do
  { $kind; short_lines 300000; } > "$work/input.log"
  if ! summarize 10 < "$work/input.log"; then
    echo "failed, or was too slow, after a line of $kind"
    status=1
  fi
done

exit $status
