#!/bin/sh
# Gives the messages demo a log with one very long line, as when a program dumps its data there.
set -eu

work=$(mktemp -d)
trap 'rm -rf "$work"' EXIT

stet build demo/messages.stet -o "$work/messages"
{ seq -s ' ' 200000; cat demo/sample.log; } > "$work/log.txt"
timeout 20 "$work/messages" < "$work/log.txt" > "$work/printed.txt"

grep -q '^        1  1 2 3 .* 200000$' "$work/printed.txt"
grep -q '^Every message is within 4 words' "$work/printed.txt"
