#!/bin/sh
# Runs the built program, $PROGRAM, on one attempt with very many events, among as many ordinary
# attempts. That's slow if any step reads the crowded attempt's events again for each of the others.
# It tries each type of event that an attempt can have many of, with the attempt's record first,
# last or missing, and with the others apart from it or in one order.
set -eu

# Each run takes about half a second of processor time, or some 15 if it has that fault.
ulimit -t 6

write_events='
  function event(type, attempt, second, rest) {
    printf "{\"type\":\"%s\",\"attempt\":\"%s\",\"at\":\"2027-01-05T12:00:%02d-03:00\"%s}\n",
      type, attempt, second, rest
  }
  function start(attempt, second, terminal) {
    event("attempt", attempt, second, ",\"merchant\":\"m\",\"terminal\":\"" terminal "\"" \
      ",\"method\":\"pix\",\"amount\":1001,\"bill\":1001" (others == "joined" ? ",\"order\":\"7\"" : ""))
  }
  BEGIN {
    if (record != "missing") start("crowded", record == "first" ? 0 : 59, "crowded")
    for (i = 1; i <= 60000; i++) {
      start("a" i, 30, i)
      event("approval", "a" i, 31, ",\"charge\":\"c" i "\",\"amount\":1001")
      rest["approval"] = ",\"charge\":\"extra" i "\",\"amount\":1001"
      rest["refund"] = ",\"charge\":\"c" i "\",\"refund\":\"r\",\"amount\":1"
      rest["receipt"] = ",\"says\":\"reversed\",\"amount\":" i
      rest["same_customer"] = ",\"other\":\"a" i "\",\"staff\":\"ana\""
      rest["new_customer"] = ",\"staff\":\"s" i "\""
      if (type == "attempt") start("crowded", 1, i)
      else event(type, "crowded", 1, rest[type])
    }
  }
'

# Takes the type of the crowded attempt's events, where its record is, and where the others are.
try_shape() {
  awk -v type="$1" -v record="$2" -v others="$3" "$write_events" > events
  "$PROGRAM" events > report || { echo "too slow, or failed: $*"; exit 1; }
  [ "$(grep -c '^  2027-01-05 ' report)" -eq "$(wc -l < events)" ] || {
    echo "the stories don't have every event: $*"
    exit 1
  }
}

for others in apart joined; do
  for type in approval refund receipt same_customer new_customer; do
    for record in first last missing; do try_shape "$type" "$record" "$others"; done
  done

  try_shape attempt last "$others"
done
