# The long serial that several scripts share. They read this file with `.`, so it has no #! line.

# Prints a map that recuts 1,500 old episodes into 1,200 new ones, which each have the prices that
# are given, as JSON fields. Each old episode has 4 passages, and each new one 5. Every tenth old
# episode loses its first.
long_map() {
  awk -v prices="$1" 'BEGIN {
    printf "{\"passages\": ["
    for (p = 0; p < 6000; p++) {
      fate = p % 40 == 0 ? "\"withdrawn\"" : "{\"moved_to\": \"" int(p / 5) "\"}"
      printf "%s{\"id\": \"%d\", \"words\": 500, \"from\": \"%d\", \"fate\": %s}\n",
        p ? "," : "", p, int(p / 4), fate
    }
    printf "], \"episodes\": ["
    for (e = 0; e < 1200; e++) printf "%s{\"id\": \"%d\", %s}\n", e ? "," : "", e, prices
    print "]}"
  }'
}

# Prints 2.25 million purchases by 3,000 readers, in the order of the 1,500 old episodes. Two
# readers stopped after each episode.
long_purchases() {
  awk 'BEGIN {
    for (e = 0; e < 1500; e++) for (r = 2 * e; r < 3000; r++) {
      printf "{\"id\":\"%d-%d\",\"reader\":\"%d\",\"episode\":\"%d\",", r, e, r, e
      print "\"tenure\":\"owned\",\"spent\":{\"paid\":8,\"promotional\":4}}"
    }
  }'
}
