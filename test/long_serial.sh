#!/bin/sh
# Converts a long serial with the built program, $PROGRAM: 1,500 episodes are recut into 1,200, for
# 3,000 readers who made over two million purchases.
set -e

# Each old episode has 4 passages, and each new one 5. Every tenth old episode loses its first.
awk 'BEGIN {
  printf "{\"passages\": ["
  for (p = 0; p < 6000; p++) {
    fate = p % 40 == 0 ? "\"withdrawn\"" : "{\"moved_to\": \"" int(p / 5) "\"}"
    printf "%s{\"id\": \"%d\", \"words\": 500, \"from\": \"%d\", \"fate\": %s}\n",
      p ? "," : "", p, int(p / 4), fate
  }
  printf "], \"episodes\": ["
  for (e = 0; e < 1200; e++) printf "%s{\"id\": \"%d\", \"price\": 10}\n", e ? "," : "", e
  print "]}"
}' > map.json
echo '{"effective_at": "2027-02-01T00:00:00Z"}' > policy.json

# Two readers stopped after each old episode. The records are in the order of the episodes.
purchases() {
  awk 'BEGIN {
    for (e = 0; e < 1500; e++) for (r = 2 * e; r < 3000; r++) {
      printf "{\"id\":\"%d-%d\",\"reader\":\"%d\",\"episode\":\"%d\",", r, e, r, e
      print "\"tenure\":\"owned\",\"spent\":{\"paid\":8,\"promotional\":4}}"
    }
  }'
}
purchases | "$PROGRAM" map.json policy.json > statements

# A reader is granted the new episodes that end within what they bought, and gets back a quarter of
# each old episode that lost a passage.
awk 'BEGIN {
  for (r = 0; r < 3000; r++) {
    bought = int(r / 2) + 1
    granted = int(bought * 4 / 5)
    print r, granted, 1200 - granted, int((bought + 9) / 10)
  }
}' > expected
awk '{
  split(substr($0, 1, 30), start, "\"")
  print start[4], gsub(/"granted"/, "&"), gsub(/"quoted"/, "&"), gsub(/"paid":2,"promotional":1}/, "&")
}' statements > actual
diff expected actual

# Nobody rents, so the brief statements are the full ones without each quote for no owned words.
purchases | "$PROGRAM" map.json policy.json --brief > brief
unowned='{"episode":"[0-9]*","words":[0-9]*,"owned_words":0,"outcome":{"quoted":{[^}]*}}}'
LC_ALL=C sed "s/,$unowned//g" statements | cmp - brief
