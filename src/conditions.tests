import ./intervals { Interval }

const unknown: Condition = :unknown(Unknown { line: 1, source: "is_open()", reason: "a call" })

fn span(low: Bound, high: Bound) -> Region { Region { sides: [Interval { low, high }] } }
fn whole() -> Region { span(including(0.0), including(9.0)) }

test "the limit goes to the side that includes it" {
  expect Condition.under(0, 5.0).split([whole()]) == Split {
    yes: [span(including(0.0), excluding(5.0))],
    no: [span(including(5.0), including(9.0))],
  }

  expect Condition.at_most(0, 5.0).split([whole()]) == Split {
    yes: [span(including(0.0), including(5.0))],
    no: [span(excluding(5.0), including(9.0))],
  }
}

test "an unknown part matters only where the rest doesn't settle the condition" {
  low = span(including(0.0), excluding(5.0))
  high = span(including(5.0), including(9.0))
  expect Condition.both(unknown, :under(0, 5.0)).split([whole()])
    == Split { maybe: [low], no: [high] }
  expect Condition.either(unknown, :under(0, 5.0)).split([whole()])
    == Split { yes: [low], maybe: [high] }
}

test "a region isn't cut by a condition that never holds in it" {
  impossible = Condition.both(:under(0, 3.0), :opposite(:under(0, 6.0)))
  expect impossible.split([whole()]) == Split { no: [whole()] }
}

test "an unknown part is listed even if it can't affect the answer" {
  expect Condition.either(:constant(true), :opposite(unknown)).unknowns().size == 1
}
