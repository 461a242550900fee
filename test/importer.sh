#!/bin/sh
# Adds the package to a new program, as a user would, and releases the README's examples there.
set -eu

package=$PWD
work=$(mktemp -d)
trap 'rm -rf "$work"' EXIT

# Takes a heading of the README and a language, and prints that section's block in that language.
block_under() {
  awk -v heading="$1" -v fence="\`\`\`$2" '
    /^#+ / { section = $0; sub(/^#+ /, "", section) }
    /^```/ { is_wanted = section == heading && $0 == fence; next }
    is_wanted
  ' "$package/README.md"
}

# Releases the example under this heading, which has to print what the README shows.
checked=0
check_example() {
  echo "The example under \"$1\":"
  block_under "$1" stet > src/main.stet
  stet release > released.txt 2>&1 || { cat released.txt; exit 1; }

  # The user's release doesn't have to prove the package's claims, which takes many seconds.
  if grep 'claims which prove a guard' released.txt; then exit 1; fi

  out/main > printed.txt
  block_under "$1" text | diff - printed.txt
  checked=$((checked + 1))
}

cd "$work"
stet new app tool empty
cd app
stet add "$package" acme/landmarks > added.txt 2>&1
cat added.txt

# The user is told of the one panic that the README mentions, and of no guards.
grep -q 'has 1 call of `panic`\.' added.txt
if grep -q 'unproved guard' added.txt; then exit 1; fi

check_example "Getting started"
check_example "Float lengths"
check_example "Keeping a label or a total"
check_example "Merging two landmarks yourself"

# A new example needs a line above.
test "$checked" = "$(grep -c '^```stet' "$package/README.md")"
