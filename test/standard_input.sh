#!/bin/sh
# Gives the built program, $PROGRAM, a file on standard input that it has to read as it does a pipe.
set -e
cp "$(dirname "$0")"/../example/*.json* .

# The shell has taken the first purchase, which leaves Bo's p2 and Ann's p3.
{ read -r _; "$PROGRAM" map.json policy.json; } < purchases.jsonl > statements
sed 1d purchases.jsonl > rest.jsonl
"$PROGRAM" map.json policy.json rest.jsonl | diff - statements
[ "$(cut -d '"' -f 4 statements | tr '\n' ' ')" = "bo ann " ]

# The file is open for writing too.
"$PROGRAM" map.json policy.json <> purchases.jsonl > statements
diff statements.jsonl statements
