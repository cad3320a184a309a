#!/bin/sh
# Tests the output and exit codes of the built program, $PROGRAM. It runs in an empty folder.
set -eu

# Runs a command, saves what it prints in the files out and err, and checks its exit code.
expect_exit() {
  expected_code=$1
  shift
  code=0
  "$@" > out 2> err || code=$?
  if [ "$code" != "$expected_code" ]; then
    echo "$*: expected exit code $expected_code, but got $code: $(cat err)"
    exit 1
  fi
}

expect_text() {
  grep -qF -- "$2" "$1" || { echo "expected '$2' in $1, but got: $(cat "$1")"; exit 1; }
}

cat > merge.json <<'JSON'
{"date": "2027-01-08", "look_alikes": [["o", "0"]], "claimants": [
  {"world": "north", "id": "1", "player": "ann", "name": "Bob", "created": "2026-12-01"},
  {"world": "south", "id": "1", "player": "ben", "name": "B0b", "created": "2020-01-01",
   "alternatives": ["Rob"]}
]}
JSON

cat > expected <<'JSON'
{"outcomes":[
  {"claimant":{"kind":"character","world":"north","id":"1"},"player":"ann",
   "old_name":"Bob","name":"Bob","status":"kept"},
  {"claimant":{"kind":"character","world":"south","id":"1"},"player":"ben",
   "old_name":"B0b","name":"B0b2","status":"temporary",
   "held":{"name":"Rob","until":"2027-07-07"},
   "compensation":{"credits":100,"free_renames":1}}],
 "conflicts":[
  {"name":"Bob","keeper":{"kind":"character","world":"north","id":"1"},
   "losers":[{"kind":"character","world":"south","id":"1"}]}]}
JSON

# The explanation is checked below, and the comma before it goes with it.
expect_exit 0 "$PROGRAM" merge.json
actual=$(grep -v '"explanation"' out | tr -d ' \n' | sed 's/,}/}/')
[ "$actual" = "$(tr -d ' \n' < expected)" ] || { echo "unexpected settlement: $(cat out)"; exit 1; }

expect_exit 0 "$PROGRAM" merge.json --player ben
expect_text out '"Rob" is held for you through 2027-07-07'

cat > requests.json <<'JSON'
[{"number": 1, "date": "2027-01-09", "action": "rename", "world": "north", "id": "1", "name": "Al"}]
JSON

cat > expected <<'JSON'
{"answers":[{"number":1,"granted":false,"message":"You have no free rename left."}],
 "names":[
  {"claimant":{"kind":"character","world":"north","id":"1"},"player":"ann",
   "name":"Bob","temporary":false,"free_renames":0},
  {"claimant":{"kind":"character","world":"south","id":"1"},"player":"ben",
   "name":"B0b2","temporary":true,"free_renames":1,"held":{"name":"Rob","until":"2027-07-07"}}]}
JSON

expect_exit 0 "$PROGRAM" merge.json --requests requests.json
[ "$(tr -d ' \n' < out)" = "$(tr -d ' \n' < expected)" ] || { echo "unexpected: $(cat out)"; exit 1; }

expect_exit 2 "$PROGRAM" merge.json --requests missing
expect_text err 'no such file or folder'

echo '{}' > empty.json
expect_exit 1 "$PROGRAM" empty.json
expect_text err 'bad input'

expect_exit 2 "$PROGRAM" missing
expect_text err 'no such file or folder'

expect_exit 0 "$PROGRAM" --help
expect_text out usage
