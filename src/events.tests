import time

fn line(fields: Str) -> Text {
  `{"at":"2027-01-05T12:00:00-03:00","attempt":"a",` + fields + "}"
}

fn detail(fields: Str) -> Detail { parse(line(fields)).detail }

fn problem(text: Str) -> Text {
  _ = parse(text) catch e { return explain(e) }
  "no problem"
}

test "every type of event is read" {
  start = `"type":"attempt","merchant":"m","terminal":"t","method":"pix","amount":60,"bill":100`
  expected = Start { merchant: "m", terminal: "t", method: :pix, amount: 60, bill: 100 }
  expect detail(start) == :attempt(expected)
  expect detail(start + `,"order":"nº 7"`) == :attempt(Start { ..expected, order: "nº 7" })
  expect detail(`"type":"timeout"`) == :timeout
  expect detail(`"type":"cancel"`) == :cancel
  expect detail(`"type":"decline"`) == :decline
  expect detail(`"type":"reversal"`) == :reversal
  expect detail(`"type":"approval","charge":"c","amount":5`)
    == :approval(Approval { charge: "c", amount: 5 })
  expect detail(`"type":"refund","charge":"c","refund":"r","amount":5`)
    == :refund(Refund { charge: "c", refund: "r", amount: 5 })
  expect detail(`"type":"receipt","says":"declined","amount":5`)
    == :receipt(Receipt { says: :declined, amount: 5 })
  expect detail(`"type":"same_customer","other":"b","staff":"ana"`)
    == :same_customer(SameCustomer { other: "b", staff: "ana" })
  expect detail(`"type":"new_customer","staff":"ana"`)
    == :new_customer(NewCustomer { staff: "ana" })
}

test "a ruling needs all its fields, and they're ids" {
  (fields, wrong) = each(
    (`"type":"same_customer","staff":"ana"`, "other"),
    (`"type":"same_customer","other":"b"`, "staff"),
    (`"type":"same_customer","other":" ","staff":"ana"`, "other"),
    (`"type":"same_customer","other":"b","staff":"a\nb"`, "staff"),
    (`"type":"new_customer"`, "staff"),
    (`"type":"new_customer","staff":""`, "staff"),
  )

  expect problem(line(fields)).starts_with("\"{wrong}\": ")
}

test "a ruling can't tie an attempt to itself" {
  expect problem(line(`"type":"same_customer","other":"a","staff":"ana"`))
    == "a ruling's other attempt can't be its own"
}

test "a time is read with its offset, and needs one" {
  expect time.parse("2027-01-05T15:00:00Z") == parse(line(`"type":"timeout"`)).at
  expect parse(`{"type":"timeout","attempt":"a","at":"2027-01-05T12:00:00"}`) fails json.Error {
    path: "at",
    ..,
  }
}

test "an amount is a whole, positive number of centavos" {
  amount = each("0", "-5", "12.50", "12.00", "1e2", `"12"`, "9223372036854775808")
  expect detail(`"type":"approval","charge":"c","amount":` + amount) fails json.Error {
    path: "amount",
    ..,
  }
}

test "an id that's blank or could disturb a terminal is refused" {
  id = each("", " ", `a\nb`, `\u001b[2J`)
  expect problem(line(`"type":"approval","amount":1,"charge":"` + id + `"`))
    == `"charge": can't be blank or hold control characters`
}

test "a field that doesn't belong is refused" {
  expect detail(`"type":"reversal","amount":5`) fails json.Error { path: "amount", .. }
  expect detail(`"type":"approval","charge":"c","amount":5,"amount":6`) fails json.Error { .. }
  expect detail(`"type":"new_customer","other":"b","staff":"ana"`) fails json.Error {
    path: "other",
    ..,
  }

  expect detail(`"type":"chargeback"`) fails json.Error { path: "type", .. }
}

expect problem(line(`"type":"approval","charge":"c","amout":5`))
  == `"amout": isn't allowed here. Did you mean amount?`
