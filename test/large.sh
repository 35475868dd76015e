#!/bin/sh
# Runs the built program, $PROGRAM, on about a million events, and on shapes that would be slow if
# any step compared every attempt or notice with every other.
set -eu

# No shape takes more than a few seconds of processor time, however busy the machine is.
ulimit -t 30

writers=$(cat "$(dirname "$0")/events.awk")

# Takes the awk statements that write the events, and the first three lines of the report.
expect_summary() {
  awk "$writers BEGIN { $1 }" | "$PROGRAM" > report
  printf '%s\n' "$2" "$3" "$4" > expected
  head -n 3 report | diff expected -
}

# A busy day at 1,000 terminals, where every customer is charged twice.
expect_summary '
  for (i = 0; i < 150000; i++) {
    second = int(i / 1000) * 120
    start("a" i, second, i % 1000)
    event("timeout", "a" i, second + 30, "")
    start("b" i, second + 40, i % 1000)
    approve("b" i, second + 42, "d" i)
    receipt("b" i, second + 43, "approved", 1001)
    approve("a" i, second + 900, "c" i)
    approve("a" i, second + 1800, "c" i)
  }' \
  '150,000 checkouts' '  150,000 charged twice' \
  'Known to be charged R$ 3.003.000,00, with R$ 1.501.500,00 of it to refund.'

# A terminal whose clock is stuck, and which retries without end.
expect_summary '
  for (i = 0; i < 50000; i++) {
    start("a" i, 0, 1)
    event("timeout", "a" i, 0, "")
    approve("a" i, 0, "c" i)
  }' \
  '1 checkout' '  1 charged twice' \
  'Known to be charged R$ 500.500,00, with R$ 500.489,99 of it to refund.'

# One order with very many cards that timed out, and then a discount that's paid hours later.
expect_summary '
  for (i = 0; i < 50000; i++) {
    start("a" i, 0, 1, 1100, 7)
    event("timeout", "a" i, 30, "")
    approve("a" i, 900, "c" i)
  }
  start("b", 9000, 1, 1001, 7)
  approve("b", 9002, "d")' \
  '1 checkout' '  1 charged twice' \
  'Known to be charged R$ 500.510,01, with R$ 500.500,00 of it to refund.'

# One attempt with very many charges and receipts.
expect_summary '
  for (i = 1; i <= 50000; i++) {
    approve("a", 0, "c" i)
    receipt("a", 0, "approved", i)
  }
  start("a", 1, 1)' \
  '1 checkout' '  1 charged twice' \
  'Known to be charged R$ 500.500,00, with R$ 500.489,99 of it to refund.'

# One merchant's busiest half hour. 125,000 customers time out and are charged, and then as many pay
# at other terminals, with 200 different bills that are nearly all within a tenth of each other.
expect_summary '
  for (i = 0; i < 250000; i++) {
    second = int(i / 250)
    start("a" i, second, i, 1002 + i % 200)
    approve("a" i, second + 2, "c" i)
    approve("a" i, second + 900, "c" i)
    if (i < 125000) event("timeout", "a" i, second + 30, "")
    receipt("a" i, second + 31, "reversed", 1)
  }' \
  '250,000 checkouts' '  250,000 charged less than the bill' \
  'Known to be charged R$ 2.502.500,00, with R$ 0,00 of it to refund.'
[ "$(grep -c ': may have been retried as ' report)" = 375000 ]

# Every attempt is cut from the one before it, and is then ruled into one checkout, both by a chain
# and by the first attempt's own rulings.
expect_summary '
  for (i = 0; i < 50000; i++) {
    start("a" i, 0, 1)
    event("timeout", "a" i, 0, "")
    approve("a" i, 0, "c" i)
    rule_new("a" i, 80000, "ana")
    if (i > 0) { rule_same("a" i, 80000, "a" (i - 1)); rule_same("a0", 80000, "a" i) }
  }' \
  '1 checkout' '  1 charged twice' \
  'Known to be charged R$ 500.500,00, with R$ 500.489,99 of it to refund.'

# Very many rulings that are dated before the record of the attempt that they all name.
expect_summary '
  start("hub", 86000, "hub")
  for (i = 0; i < 100000; i++) {
    start("a" i, 0, i)
    approve("a" i, 0, "c" i)
    rule_same("hub", 80000, "a" i)
  }' \
  '1 checkout' '  1 charged twice' \
  'Known to be charged R$ 1.001.000,00, with R$ 1.000.989,99 of it to refund.'

# One checkout is the possible retry of very many, and as many events are dated before its record.
expect_summary '
  start("hub", 60, "hub")
  approve("hub", 62, "c")
  for (i = 0; i < 100000; i++) {
    start("a" i, 0, i)
    event("timeout", "a" i, 30, "")
    receipt("hub", 0, "approved", i + 1)
  }' \
  '100,001 checkouts' '  100,000 unresolved' '  1 charged once'
[ "$(grep -c ': may have been retried as checkout hub' report)" = 100000 ]

# A busy day where every card is canceled for a Pix, and one card in three is charged all the same.
expect_summary '
  for (i = 0; i < 150000; i++) {
    second = int(i / 1000) * 120
    start("a" i, second, i % 1000)
    event("cancel", "a" i, second + 15, "")
    receipt("a" i, second + 16, "declined", 1001)
    start("b" i, second + 40, i % 1000)
    approve("b" i, second + 42, "d" i)
    receipt("b" i, second + 43, "approved", 1001)
    if (i % 3 == 0) approve("a" i, second + 900, "c" i)
  }' \
  '150,000 checkouts' '  50,000 charged twice' '  100,000 charged once'

# One canceled attempt with very many receipts.
expect_summary '
  start("a", 0, 1)
  for (i = 1; i <= 100000; i++) receipt("a", 1, "declined", i)
  event("cancel", "a", 2, "")' \
  '1 checkout' '  1 never charged' \
  'Known to be charged R$ 0,00, with R$ 0,00 of it to refund.'

# Ordinary sales, where a feed put a tenth of the approvals under one id that no terminal reports.
expect_summary '
  for (i = 0; i < 333333; i++) {
    second = int(i / 4)
    start("a" i, second, i)
    approve(i % 10 == 0 ? "UNKNOWN" : "a" i, second, "c" i)
    receipt("a" i, second, "approved", 1001)
  }' \
  '333,334 checkouts' '  33,335 unresolved' '  299,999 charged once'

# The last attempt is ruled the same customer as every other, before any of their records.
expect_summary '
  for (i = 0; i < 299999; i++) {
    start("a" i, 80001, i)
    rule_same("last", 80000, "a" i)
  }
  start("last", 86000, "last")' \
  '1 checkout' '  1 unresolved' \
  'Known to be charged R$ 0,00, with R$ 0,00 of it to refund.'

# One order with very many halves that were reversed on their receipts, and one with no answer.
expect_summary '
  for (i = 0; i < 250000; i++) {
    start("a" i, 0, 1, 2002, 7)
    if (i > 0) approve("a" i, 2, "c" i)
    receipt("a" i, 3, "approved", 1001)
    if (i > 2) receipt("a" i, 30, "reversed", 1001)
  }' \
  '1 checkout' '  1 charged twice' \
  'Known to be charged R$ 2.502.489,99, with R$ 2.502.469,97 of it to refund.'
