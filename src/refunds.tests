import ./looks

fn look_of(word: Str) -> looks.Look {
  if word.ends_with("!") { return :reversed_on_receipts }
  if word.ends_with("?") { :left_in_trouble } else { :went_through }
}

// Takes charges toward a bill of 100, as in "60 40? 100", where ? marks one that was left in
// trouble, and ! one that was reversed on its receipts. Returns what's refunded from each, in the
// same order.
fn refunded(written: Str) -> Text {
  var charged = List<Charge>()
  for word in written.words() {
    amount = word.trim_suffix("?").trim_suffix("!").to_int() else panic("that's a number")
    id = "{charged.size}"
    charged.push(Charge { id, attempt: id, look: look_of(word), amount, returned: 0 })
  }

  proposals = propose(charged, 100)
  charged
    .map(charge => "{proposals.sum(each => if each.charge == charge { each.amount } else { 0 })}")
    .join(" ")
}

test refunded {
  "60? 40"          => "0 0"
  "60 30"           => "0 0"
  "100? 100"        => "100 0"
  "100 100"         => "0 100"
  "100? 100? 100"   => "100 100 0"
  "50? 50 50"       => "50 0 0"
  "100 60? 40"      => "0 60 40"
  "100 60 40"       => "100 0 0"
  "60? 40 100? 100" => "60 40 100 0"
  "20? 80 30"       => "20 0 10"
  "20? 80? 30"      => "0 0 30"
  "30? 20? 100"     => "30 20 0"
  "60? 60"          => "20 0"
  "110"             => "10"
  "110 60?"         => "10 60"
  "110 95?"         => "10 95"
  "120 110?"        => "20 110"
  "110? 100 100"    => "110 0 100"
  "50? 50? 100"     => "50 50 0"
  "70? 40? 100"     => "70 40 0"
  "50? 50? 99"      => "0 0 99"
  "50? 100 60 40"   => "50 100 0 0"
  "50! 50"          => "0 0"
  "50! 50 50"       => "50 0 0"
  "100! 100?"       => "100 0"
  "100! 30"         => "30 0"
  "60! 30 40?"      => "30 0 0"
  "20! 100? 30"     => "20 0 30"
  "30! 60! 40?"     => "30 0 0"
  "100! 100!"       => "0 100"
}

test "what was already returned isn't refunded again" {
  first = Charge { id: "1", attempt: "a", look: :left_in_trouble, amount: 100, returned: 30 }
  second = Charge { id: "2", attempt: "b", look: :went_through, amount: 100, returned: 0 }
  expect propose([first, second], 100) == [Proposal { charge: first, amount: 70 }]
}

test "a charge that's partly refunded counts as a part of the bill" {
  part = Charge { id: "1", attempt: "a", look: :went_through, amount: 100, returned: 40 }
  rest = Charge { id: "2", attempt: "b", look: :went_through, amount: 40, returned: 0 }
  whole = Charge { id: "3", attempt: "c", look: :went_through, amount: 100, returned: 0 }
  last = Charge { ..rest, id: "4", amount: 10 }
  expect propose([part, rest, whole, last], 100)
      .map(proposal => "{proposal.charge.id} {proposal.amount}")
    == ["3 100", "4 10"]
  expect propose([Charge { ..part, look: :left_in_trouble }, rest, whole, last], 100)
      .map(proposal => "{proposal.charge.id} {proposal.amount}")
    == ["1 60", "4 10", "2 40"]
}
