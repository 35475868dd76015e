#!/bin/sh
# Runs the built program, $PROGRAM, on about a million events, and on shapes that would be slow if
# any step compared every attempt or notice with every other.
set -eu

writers='
  function event(type, attempt, second, rest) {
    printf "{\"type\":\"%s\",\"attempt\":\"%s\",\"at\":\"2027-01-05T%02d:%02d:%02d-03:00\"%s}\n",
      type, attempt, second / 3600, second / 60 % 60, second % 60, rest
  }
  function start(attempt, second, terminal) {
    event("attempt", attempt, second, ",\"merchant\":\"m\",\"terminal\":\"" terminal "\"" \
      ",\"method\":\"pix\",\"amount\":1001,\"bill\":1001")
  }
  function approve(attempt, second, charge) {
    event("approval", attempt, second, ",\"charge\":\"" charge "\",\"amount\":1001")
  }
'

# Takes the awk statements that write the events, and the first three lines of the report.
expect_summary() {
  awk "$writers BEGIN { $1 }" | "$PROGRAM" > report
  printf '%s\n' "$2" "$3" "$4" > expected
  head -n 3 report | diff expected -
}

# A busy day at 1,000 terminals, where every customer is charged twice.
expect_summary '
  for (i = 0; i < 150000; i++) {
    second = int(i / 1000) * 120
    start("a" i, second, i % 1000)
    event("timeout", "a" i, second + 30, "")
    start("b" i, second + 40, i % 1000)
    approve("b" i, second + 42, "d" i)
    event("receipt", "b" i, second + 43, ",\"says\":\"approved\",\"amount\":1001")
    approve("a" i, second + 900, "c" i)
    approve("a" i, second + 1800, "c" i)
  }' \
  '150,000 checkouts' '  150,000 charged twice' \
  'Known to be charged R$ 3.003.000,00, with R$ 1.501.500,00 of it to refund.'

# A terminal whose clock is stuck, and which retries without end.
expect_summary '
  for (i = 0; i < 50000; i++) {
    start("a" i, 0, 1)
    event("timeout", "a" i, 0, "")
    approve("a" i, 0, "c" i)
  }' \
  '1 checkout' '  1 charged twice' \
  'Known to be charged R$ 500.500,00, with R$ 500.489,99 of it to refund.'

# One order with very many cards that timed out, and then a discount that's paid hours later.
expect_summary '
  order = ",\"merchant\":\"m\",\"terminal\":\"1\",\"order\":\"7\",\"method\":\"pix\",\"amount\":1001"
  for (i = 0; i < 50000; i++) {
    event("attempt", "a" i, 0, order ",\"bill\":1100")
    event("timeout", "a" i, 30, "")
    approve("a" i, 900, "c" i)
  }
  event("attempt", "b", 9000, order ",\"bill\":1001")
  approve("b", 9002, "d")' \
  '1 checkout' '  1 charged twice' \
  'Known to be charged R$ 500.510,01, with R$ 500.500,00 of it to refund.'

# One attempt with very many charges and receipts.
expect_summary '
  for (i = 1; i <= 50000; i++) {
    approve("a", 0, "c" i)
    event("receipt", "a", 0, ",\"says\":\"approved\",\"amount\":" i)
  }
  start("a", 1, 1)' \
  '1 checkout' '  1 charged twice' \
  'Known to be charged R$ 500.500,00, with R$ 500.489,99 of it to refund.'
