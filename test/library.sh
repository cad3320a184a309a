#!/bin/sh
# Follows README.md's steps for using the library in another project, as they're written there.
set -eu
NAMES=$(cd "$(dirname "$0")/.." && pwd)
export NAMES

# Prints README.md's block of code in this language.
block() { sed -n "/^\`\`\`$1\$/,/^\`\`\`\$/p" "$NAMES/README.md" | sed '1d;$d'; }

stet new game tool empty > /dev/null
cd game
block sh | sh -eu
block stet > src/main.stet

stet run < "$NAMES"/examples/two-worlds.json > out
diff - out <<'TEXT'
Storm is now Storm
St0rrn is now Tempest
Adm1n is now Night Watch
STORM is now STORM2
Willow is now Willow
TEXT

# The library refuses what the command does.
expect_refusal() {
  code=0
  echo "{\"date\": \"2027-01-08\", \"claimants\": [], $2}" | stet run > out 2> err || code=$?
  [ "$code" = 1 ] && grep -qF "$1" err || { echo "expected '$1', but got $code: $(cat err)"; exit 1; }
}

expect_refusal 'plain spelling' '"look_alikes": [["B", "ß"]]'
expect_refusal 'more than 64' "\"look_alikes\": [[\"o\", \"$(printf '%065d' 0)\"]]"
expect_refusal min_length '"policy": {"formats": {"guild": {"min_length": 256, "max_length": 256}}}'
