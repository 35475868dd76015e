// Takes charges toward a bill of 100, as in "60 40? 100", where ? marks one that looked failed, and
// ! one that receipts promised back. Returns what's refunded from each, in the same order.
fn refunded(written: Str) -> Text {
  var charged = List<Charge>()
  for word in written.words() {
    amount = word.trim_suffix("?").trim_suffix("!").to_int() else panic("that's a number")
    id = "{charged.size}"
    charged.push(Charge {
      id,
      attempt: id,
      looked_failed: word.ends_with("?") or word.ends_with("!"),
      is_promised_back: word.ends_with("!"),
      amount,
      returned: 0,
    })
  }

  proposals = propose(charged, 100)
  charged
    .map(charge => "{proposals.sum(each => if each.charge == charge { each.amount } else { 0 })}")
    .join(" ")
}

test refunded {
  "60? 40"          => "0 0"
  "60 30"           => "0 0"
  "100? 100"        => "100 0"
  "100 100"         => "0 100"
  "100? 100? 100"   => "100 100 0"
  "50? 50 50"       => "50 0 0"
  "100 60? 40"      => "0 60 40"
  "100 60 40"       => "100 0 0"
  "60? 40 100? 100" => "60 40 100 0"
  "20? 80 30"       => "20 0 10"
  "20? 80? 30"      => "0 0 30"
  "30? 20? 100"     => "30 20 0"
  "60? 60"          => "20 0"
  "110"             => "10"
  "110 60?"         => "10 60"
  "110 95?"         => "10 95"
  "120 110?"        => "20 110"
  "110? 100 100"    => "110 0 100"
  "50? 50? 100"     => "50 50 0"
  "70? 40? 100"     => "70 40 0"
  "50? 50? 99"      => "0 0 99"
  "50? 100 60 40"   => "50 100 0 0"
  "50! 50"          => "0 0"
  "50! 50 50"       => "50 0 0"
  "100! 100?"       => "100 0"
  "100! 30"         => "30 0"
  "60! 30 40?"      => "30 0 0"
  "20! 100? 30"     => "20 0 30"
  "30! 60! 40?"     => "30 0 0"
  "100! 100!"       => "0 100"
}

test "what was already returned isn't refunded again" {
  first = Charge { id: "1", attempt: "a", looked_failed: true, amount: 100, returned: 30 }
  second = Charge { id: "2", attempt: "b", looked_failed: false, amount: 100, returned: 0 }
  expect propose([first, second], 100) == [Proposal { charge: first, amount: 70 }]
}

test "a charge that's partly refunded counts as a part of the bill" {
  part = Charge { id: "1", attempt: "a", looked_failed: false, amount: 100, returned: 40 }
  rest = Charge { id: "2", attempt: "b", looked_failed: false, amount: 40, returned: 0 }
  whole = Charge { id: "3", attempt: "c", looked_failed: false, amount: 100, returned: 0 }
  last = Charge { ..rest, id: "4", amount: 10 }
  expect propose([part, rest, whole, last], 100)
      .map(proposal => "{proposal.charge.id} {proposal.amount}")
    == ["3 100", "4 10"]
  expect propose([Charge { ..part, looked_failed: true }, rest, whole, last], 100)
      .map(proposal => "{proposal.charge.id} {proposal.amount}")
    == ["1 60", "4 10", "2 40"]
}
