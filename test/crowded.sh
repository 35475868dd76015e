#!/bin/sh
# Runs the built program, $PROGRAM, on one attempt with very many events, among as many ordinary
# attempts. That's slow if any step reads the crowded attempt's events again for each of the others.
# It tries each type of event that an attempt can have many of, with the attempt's record first,
# last or missing, and with the others apart from it or in one order.
set -eu

# Each run takes about half a second of processor time, or some 15 if it has that fault.
ulimit -t 6

writers=$(cat "$(dirname "$0")/events.awk")
shape='
  BEGIN {
    noon = 12 * 3600
    order = others == "joined" ? 7 : ""
    if (record != "missing") {
      start("crowded", noon + (record == "first" ? 0 : 59), "crowded", 1001, order)
    }
    for (i = 1; i <= 60000; i++) {
      start("a" i, noon + 30, i, 1001, order)
      approve("a" i, noon + 31, "c" i)
      if (type == "attempt") start("crowded", noon + 1, i, 1001, order)
      if (type == "approval") approve("crowded", noon + 1, "extra" i)
      if (type == "refund") refund("crowded", noon + 1, "c" i, 1)
      if (type == "receipt") receipt("crowded", noon + 1, "reversed", i)
      if (type == "same_customer") rule_same("crowded", noon + 1, "a" i)
      if (type == "new_customer") rule_new("crowded", noon + 1, "s" i)
    }
  }
'

# Takes the type of the crowded attempt's events, where its record is, and where the others are.
try_shape() {
  awk -v type="$1" -v record="$2" -v others="$3" "$writers $shape" > events
  "$PROGRAM" events > report || { echo "too slow, or failed: $*"; exit 1; }
  [ "$(grep -c '^  2027-01-05 ' report)" -eq "$(wc -l < events)" ] || {
    echo "the stories don't have every event: $*"
    exit 1
  }
}

for others in apart joined; do
  for type in approval refund receipt same_customer new_customer; do
    for record in first last missing; do try_shape "$type" "$record" "$others"; done
  done

  try_shape attempt last "$others"
done
