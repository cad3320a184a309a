#!/bin/sh
# Settles a large merge with the built program, $PROGRAM, and checks that no two names match. A
# third of the claimants have one name, and a third have long names that differ only at the end, so
# their temporary names collide. Then it answers as many requests, and as many extensions. An
# argument sets the number of claimants.
set -eu
count=${1:-150000}

awk -v count="$count" 'BEGIN {
  print "{\"date\":\"2027-01-08\",\"look_alikes\":[[\"o\",\"0\"],[\"l\",\"1\"],[\"m\",\"rn\"]],"
  print "\"claimants\":["
  for (i = 0; i < count; i++) {
    if (i % 3 == 0) name = i % 2 ? "Storm" : "St0rrn"
    else if (i % 3 == 1) name = sprintf("Shadowwalk%06d", i / 6)
    else name = "Hero" i
    played = ""
    for (day = 1; day <= i % 23; day++)
      played = played sprintf("%s\"%d-12-%02d\"", day > 1 ? "," : "", 2025 + (i % 5 > 0), day)
    printf "%s{\"world\":\"w%d\",\"id\":\"%d\",\"player\":\"p%d\",", i ? "," : "", i % 7, i, i
    printf "\"name\":\"%s\",\"created\":\"2020-01-01\",\"played\":[%s],", name, played
    printf "\"alternatives\":[\"Hero%d\",\"Gale%d\"]}\n", 3 * (i % 100) + 2, i % 5000
  }
  print "]}"
}' > merge.json

"$PROGRAM" merge.json > out

# Final and held names, which come before the list of conflicts.
sed '/"conflicts"/,$d' out > outcomes
sed -n 's/^ *"name": "\(.*\)",$/\1/p' outcomes | tr 'A-Z01' 'a-zol' | sed 's/m/rn/g' > keys
held=$(grep -c '"held"' outcomes || true)

[ "$(wc -l < keys)" -eq $((count + held)) ] || { echo "not every claimant has a name"; exit 1; }
[ -z "$(sort keys | uniq -d)" ] || { echo "two names match"; exit 1; }
[ -z "$(grep '"name": "[^"]\{17,\}"' outcomes)" ] || { echo "a name is too long"; exit 1; }
[ "$(grep -c '"name": "Hero' outcomes)" -eq $((count / 3)) ] || { echo "a Hero is lost"; exit 1; }

# One request for each claimant, the highest number first. The Storms return, the Shadowwalks rename
# and the Heroes' players create, and pairs of them ask for names that match.
awk -v count="$count" 'BEGIN {
  print "["
  for (i = count - 1; i >= 0; i--) {
    printf "{\"number\":%d,\"date\":\"2027-%02d-15\",", i + 1, 1 + int(12 * i / count)
    printf "\"world\":\"%s\",\"id\":\"%d\",", i % 3 == 2 ? "new" : "w" i % 7, i
    if (i % 3 == 0) printf "\"action\":\"return\""
    else if (i % 3 == 1) printf "\"action\":\"rename\",\"paid\":true,\"name\":\"Fog%d\"", i / 3
    else printf "\"action\":\"create\",\"player\":\"p%d\",\"name\":\"F0G%d\"", i, i % 2 ? i / 3 : count + i
    print i ? "}," : "}"
  }
  print "]"
}' > requests.json

"$PROGRAM" merge.json --requests requests.json > out

sed -n 's/^ *"name": "\(.*\)",$/\1/p' out | tr 'A-Z01' 'a-zol' | sed 's/m/rn/g' > keys
created=$(((count + 3) / 6))

[ "$(grep -c '"granted"' out)" -eq "$count" ] || { echo "not every request is answered"; exit 1; }
[ "$(grep -c '"name": "Fog' out)" -eq $(((count + 1) / 3)) ] || { echo "a rename is lost"; exit 1; }
[ "$(wc -l < keys)" -eq $((count + created)) ] || { echo "the wrong number of names"; exit 1; }
[ -z "$(sort keys | uniq -d)" ] || { echo "two names match after the requests"; exit 1; }

# Everyone asks for more time, after the holds have run out. Just those who had one get it.
awk -v count="$count" 'BEGIN {
  print "["
  for (i = 0; i < count; i++) {
    printf "%s{\"number\":%d,\"date\":\"2027-08-01\",\"action\":\"extend\",", i ? "," : "", i + 1
    printf "\"world\":\"w%d\",\"id\":\"%d\",\"until\":\"9999-12-31\"}\n", i % 7, i
  }
  print "]"
}' > requests.json

"$PROGRAM" merge.json --requests requests.json > out

[ "$(grep -c '"granted": true' out)" -eq "$held" ] || { echo "the wrong number of grants"; exit 1; }
[ "$(grep -c '"until": "9999-12-31"' out)" -eq "$held" ] || { echo "a hold isn't extended"; exit 1; }
