#!/bin/sh
# Follows README.md's steps for using the library in another project, as they're written there.
set -eu
NAMES=$(cd "$(dirname "$0")/.." && pwd)
export NAMES

# Prints README.md's first block of code in this language, or the one with this number.
block() {
  awk -v start='```'"$1" -v wanted="${2:-1}" '
    $0 == "```" { inside = 0 }
    inside { print }
    $0 == start && ++seen == wanted { inside = 1 }
  ' "$NAMES/README.md"
}

stet new game tool empty > /dev/null
cd game
block sh | sh -eu
block stet > src/main.stet

stet run < "$NAMES"/examples/two-worlds.json > out
diff - out <<'TEXT'
Storm is now Storm
St0rrn is now Tempest
Adm1n is now Night Watch
STORM is now STORM2
Willow is now Willow
TEXT

# The library refuses what the command does.
expect_refusal() {
  code=0
  echo "{\"date\": \"2027-01-08\", \"claimants\": [], $2}" | stet run > out 2> err || code=$?
  [ "$code" = 1 ] && grep -qF "$1" err || { echo "expected '$1', but got $code: $(cat err)"; exit 1; }
}

expect_refusal 'plain spelling' '"look_alikes": [["B", "ß"]]'
expect_refusal 'more than 64' "\"look_alikes\": [[\"o\", \"$(printf '%065d' 0)\"]]"
expect_refusal min_length '"policy": {"formats": {"guild": {"min_length": 256, "max_length": 256}}}'

# Requests can be put one at a time.
block stet 2 > src/main.stet
stet run < "$NAMES"/examples/two-worlds.json > out
diff - out <<'TEXT'
"Gale" is now yours.
cho is Gale
TEXT
