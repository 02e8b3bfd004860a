#!/bin/sh
# Changes a file of a million records once the built program, $PROGRAM, has read about half of it.

if [ ! -r /proc/$$/io ]; then
  echo "there's no /proc to show how much has been read" > "$SKIP_FILE"
  exit 0
fi

echo '{"passages": [{"id": "sail", "words": 750, "from": "3", "fate": {"moved_to": "B"}}],
  "episodes": [{"id": "B", "price": 14}]}' > map.json
echo '{"effective_at": "2027-02-01T00:00:00Z"}' > policy.json
seq 1000000 1999999 | sed 's/^/r/' > old_readers

# Prints a record of one length for each number from the first argument to the second.
records() {
  seq "$1" "$2" | awk -v episode="$episode" '{
    printf "{\"id\":\"p%s\",\"reader\":\"r%s\",%s,", $1, $1, episode
    print "\"tenure\":\"owned\",\"spent\":{\"paid\":8,\"promotional\":4}}"
  }'
}

overwrite() { dd if=new of=live bs=1048576 conv=notrunc 2> /dev/null; }
append() { records 2000000 2000000 >> live; }
rename() { ln new renamed && mv renamed live; }
delete() { rm live; }

# Runs the command on `live`, which is given as $input says, and makes a change while it's stopped.
convert_during() {
  rm -f live message
  cp old live
  half=$(($(wc -c < live) / 2))
  case $input in
    purchases) "$PROGRAM" map.json policy.json live > statements 2> message & ;;
    redirected) "$PROGRAM" map.json policy.json < live > statements 2> message & ;;
    sales) "$PROGRAM" map.json policy.json /dev/null --sales live > statements 2> message & ;;
  esac

  pid=$!
  while read -r _ bytes_read < /proc/$pid/io && [ "$bytes_read" -lt $half ]; do
    [ -s message ] && break
  done
  kill -STOP $pid
  "$1"
  kill -CONT $pid
  wait $pid
  code=$?
}

complain() {
  echo "$input, $1: exit code $code, $(wc -l < statements) statements and '$(cat message)'"
  exit 1
}

for input in purchases redirected sales; do
  case $input in
    sales) name=sales episode='"new_episode":"B"' ;;
    *) name=purchases episode='"episode":"3"' ;;
  esac

  records 1000000 1999999 > old
  records 1000001 2000001 > new

  convert_during overwrite
  [ $code = 2 ] && [ ! -s statements ] || complain overwrite
  [ "$(cat message)" = "recut: the $name changed while being read" ] || complain overwrite

  for change in append rename delete; do
    convert_during $change
    [ $code = 0 ] && cut -d '"' -f 4 statements | cmp -s old_readers - || complain $change
  done
done
