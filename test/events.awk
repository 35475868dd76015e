# Writes events for the scripts beside it. A time is in seconds after midnight in Brasília.

# `rest` is the event's other fields, each with a comma before it.
function event(type, attempt, second, rest) {
  printf "{\"type\":\"%s\",\"attempt\":\"%s\",\"at\":\"2027-01-05T%02d:%02d:%02d-03:00\"%s}\n",
    type, attempt, second / 3600, second / 60 % 60, second % 60, rest
}

# Each attempt is for R$ 10,01. That's also its bill, and it has no order, unless those are given.
function start(attempt, second, terminal, bill, order) {
  event("attempt", attempt, second, ",\"merchant\":\"m\",\"terminal\":\"" terminal "\"" \
    (order ? ",\"order\":\"" order "\"" : "") \
    ",\"method\":\"pix\",\"amount\":1001,\"bill\":" (bill ? bill : 1001))
}

function approve(attempt, second, charge) {
  event("approval", attempt, second, ",\"charge\":\"" charge "\",\"amount\":1001")
}

function refund(attempt, second, charge, amount) {
  event("refund", attempt, second, ",\"charge\":\"" charge "\",\"refund\":\"r\",\"amount\":" amount)
}

function receipt(attempt, second, says, amount) {
  event("receipt", attempt, second, ",\"says\":\"" says "\",\"amount\":" amount)
}

function rule_same(attempt, second, other) {
  event("same_customer", attempt, second, ",\"other\":\"" other "\",\"staff\":\"ana\"")
}

function rule_new(attempt, second, staff) {
  event("new_customer", attempt, second, ",\"staff\":\"" staff "\"")
}
