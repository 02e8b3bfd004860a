#!/bin/sh
# Converts the serial of long_serial.sh with the built program, $PROGRAM, after its readers have
# bought or rented a million new episodes.
set -e
. "$(dirname "$0")/serial.sh"

long_map '"price": 10, "rental_price": 5' > map.json
echo '{"effective_at": "2027-02-01T00:00:00Z"}' > policy.json

# Half of the sales are spread over 1,000 readers, who each buy the last 500 episodes. The rest are
# one new reader's rentals, so that a search of her earlier sales for each one would take too long.
awk 'BEGIN {
  sale = "{\"id\":\"s%d\",\"reader\":\"%s\",\"new_episode\":\"%d\",\"tenure\":%s,"
  sale = sale "\"spent\":{\"paid\":8,\"promotional\":4}}\n"
  for (s = 0; s < 500000; s++) {
    printf sale, 2 * s, s % 1000, 700 + int(s / 1000), "\"owned\""
    printf sale, 2 * s + 1, "cy", s % 1200, "{\"rented_until\":\"2027-02-10T00:00:00Z\"}"
  }
}' > sales.jsonl

long_purchases | "$PROGRAM" map.json policy.json --sales sales.jsonl > statements

# Each reader's episodes that are bought and rented, and sales at the list price, at the rental
# price and with nothing due. None of the 1,000 owns any of the text that they bought, and only Cy's
# first rental of each episode adds anything.
awk 'BEGIN {
  for (r = 0; r < 3000; r++) print r, r < 1000 ? "500 0 500 0 0" : "0 0 0 0 0"
  print "cy 0 1200 0 1200 498800"
}' > expected
awk '{
  split(substr($0, 1, 30), start, "\"")
  print start[4], gsub(/"bought"/, "&"), gsub(/"rented_until"/, "&"),
    gsub(/"due":10,"overpaid":."paid":0,"promotional":2}/, "&"),
    gsub(/"due":5,"overpaid":."paid":3,"promotional":4}/, "&"),
    gsub(/"due":0,"overpaid":."paid":8,"promotional":4}/, "&")
}' statements > actual
diff expected actual
