fn outcome_of(bids: [Amounts]) -> Outcome {
  of(["ALD", "SEM"], bids.map(amounts => Bidder { name: "A group", amounts }))
}

fn explanations(bids: [Amounts]) -> List<Text> {
  result = outcome_of(bids)
  result.parts.map(part => result.explain(part))
}

test "a tie is explained" {
  expect outcome_of([[40, 0], [0, 40]]).margin_text()
    == "It tied with SEM, and won as the first listed."
  expect explanations([[0, 1], [5, 0], [0, 5]]) == [
    "The others tie, and ALD wins as the first listed. Breaking a tie is free.",
    "SEM still wins.",
    "ALD wins instead.",
  ]
}

test "a lone bidder isn't said to have broken a tie" {
  expect explanations([[0, 9], [0, 0]]) == [
    "No other group bid, so its choice cost nobody anything.",
    "It bid nothing, so nothing changes.",
  ]
}

test "a struck candidate is left out, and the last one left costs nothing" {
  bidders = [Bidder { name: "Etch", amounts: [9, 0] }, Bidder { name: "Optics", amounts: [0, 5] }]
  result = of(["ALD", "SEM"], bidders, struck: [0])
  expect result.summary() == "SEM has 5. It's the only candidate left." and result.letter(0) == "B"
  expect result.parts.map(part => result.explain(part)) == [
    "It bid nothing on what's left, so nothing changes.",
    "No other group bid on what's left, so its choice cost nobody anything.",
  ]
}
