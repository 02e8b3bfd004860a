#!/bin/sh
# Converts a long serial with the built program, $PROGRAM: 1,500 episodes are recut into 1,200, for
# 3,000 readers who made over two million purchases.
set -e
. "$(dirname "$0")/serial.sh"

long_map '"price": 10' > map.json
echo '{"effective_at": "2027-02-01T00:00:00Z"}' > policy.json
long_purchases | "$PROGRAM" map.json policy.json > statements

# A reader is granted the new episodes that end within what they bought, and gets back a quarter of
# each old episode that lost a passage.
awk 'BEGIN {
  for (r = 0; r < 3000; r++) {
    bought = int(r / 2) + 1
    granted = int(bought * 4 / 5)
    print r, granted, 1200 - granted, int((bought + 9) / 10)
  }
}' > expected
awk '{
  split(substr($0, 1, 30), start, "\"")
  print start[4], gsub(/"granted"/, "&"), gsub(/"quoted"/, "&"), gsub(/"paid":2,"promotional":1}/, "&")
}' statements > actual
diff expected actual

# Nobody rents, so the brief statements are the full ones without each quote for no owned words.
long_purchases | "$PROGRAM" map.json policy.json --brief > brief
unowned='{"episode":"[0-9]*","words":[0-9]*,"owned_words":0,"outcome":{"quoted":{[^}]*}}}'
LC_ALL=C sed "s/,$unowned//g" statements | cmp - brief
