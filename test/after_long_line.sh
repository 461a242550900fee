#!/bin/sh
# Whatever a long line is made of, it mustn't slow the short lines after it. These are so long that
# the time runs out if the messages demo so much as reads one again for each short line.
set -eu

work=$(mktemp -d)
trap 'rm -rf "$work"' EXIT

stet build demo/messages.stet -o "$work/messages"
yes "$(cat demo/sample.log)" | head -n 300000 > "$work/short.log"

megabytes_of() { head -c 5000000 /dev/zero | LC_ALL=C tr '\0' "$1"; }

different_words() { seq -s ' ' 200000; }
the_same_word() { yes in | head -n 300000 | paste -s -d ' ' -; }
the_logs_own_words() { head -n 30000 "$work/short.log" | paste -s -d ' ' -; }
one_word() { megabytes_of x; echo; }
mostly_spaces() { megabytes_of ' '; seq -s ' ' 20; }
invalid_bytes() { megabytes_of '\374'; seq -s ' ' 20; }

status=0
for kind in different_words the_same_word the_logs_own_words one_word mostly_spaces invalid_bytes; do
  { $kind; cat "$work/short.log"; } > "$work/input.log"
  if ! timeout 10 "$work/messages" < "$work/input.log" > "$work/printed.txt"; then
    echo "failed, or was too slow, after a line of $kind"
    status=1
  fi
done

exit $status
