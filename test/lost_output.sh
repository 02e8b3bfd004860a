#!/bin/sh
# A store that got only some of the statements has to be able to tell from the exit code of the
# built program, $PROGRAM.

if [ ! -c /dev/full ]; then
  echo "there's no /dev/full to stand for a full disk" > "$SKIP_FILE"
  exit 0
fi

echo '{"passages": [{"id": "storm", "words": 600, "from": "1", "fate": {"moved_to": "A"}}],
  "episodes": [{"id": "A", "price": 6}]}' > map.json
echo '{"effective_at": "2027-02-01T00:00:00Z"}' > policy.json

# Writes a purchase for each of that many readers.
write_purchases() {
  awk -v readers="$1" 'BEGIN {
    for (r = 0; r < readers; r++) {
      printf "{\"id\":\"%d\",\"reader\":\"%d\",\"episode\":\"1\",", r, r
      print "\"tenure\":\"owned\",\"spent\":{\"paid\":8,\"promotional\":4}}"
    }
  }' > purchases.jsonl
}

convert() {
  "$PROGRAM" map.json policy.json purchases.jsonl 2> message
  echo $? > code
}

# Takes the name of the case, and the exit code and the message that the last run should have had.
expect() {
  if [ "$(cat code)" != "$2" ] || [ "$(cat message)" != "$3" ]; then
    echo "$1: expected $2 and '$3', but got $(cat code) and '$(cat message)'"
    exit 1
  fi
}

incomplete='recut: the output is incomplete: "standard output":'

# One statement stays in the buffer until the end, and 50,000 overflow it, and any pipe.
for readers in 1 50000; do
  write_purchases $readers
  convert > statements
  expect "$readers to a file" 0 ""
  convert > /dev/full
  expect "$readers to a full disk" 3 "$incomplete the disk is full"
  convert >&-
  expect "$readers with no standard output" 3 "$incomplete the system reported an error"
done

# As with other commands, a pipe that its reader has closed ends the run quietly.
convert | head -n 1 > statements
expect "a closed pipe" 141 ""
