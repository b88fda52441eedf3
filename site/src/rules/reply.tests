import ./helpers { slides }

// The arms are on A and B of a corridor, and the crab is at C.
fn is_allowed(pairs: Str) -> Bool {
  is_answer(Cave("AB BC CD"), ledges.ledges_named("AB"), 2, slides(pairs))
}

test "one arm answers, and another may follow it" {
  expect is_allowed("BC") and is_allowed("BC AB")
  expect after(ledges.ledges_named("AB"), slides("BC AB")).letters() == "B C"
  expect notation(ledges.ledges_named("AB"), slides("BC AB DC")) == "A→B, B→C"
}

test "an arm can't jump, share a ledge or ignore the crab" {
  expect not is_allowed("AC")
  expect not is_allowed("")
  expect not is_answer(Cave("AB BC"), ledges.ledges_named("AC"), 1, slides("AB CB"))
}
