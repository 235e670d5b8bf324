fn charges(bids: [Amounts]) -> List<Int> {
  List.filled_by(bids.size, group => rerun(bids, bids[0].size, group).charge)
}

test "only the groups that tipped the result pay" {
  bids: List<Amounts> = [[500, 100, 0], [0, 420, 150], [300, 0, 250], [50, 200, 100]]
  expect choose(bids, 3) == Choice { totals: [850, 720, 500], winner: 0 }
  expect rerun(bids, 3, 0).without == Choice { totals: [350, 620, 500], winner: 1 }
  expect charges(bids) == [270, 0, 170, 0]
}

test "the others' favorite needn't be the runner-up" {
  bids: List<Amounts> = [[100, 90, 0], [0, 5, 60]]
  expect rerun(bids, 3, 0)
    == Rerun { without: Choice { totals: [0, 5, 60], winner: 2 }, charge: 60 }
}

expect charges([[10, 0], [10, 0], [10, 0], [0, 15]]) == [0, 0, 0, 0]  // Nobody is needed alone.
expect charges([[0, 70]]) == [0]  // A lone bidder costs nobody anything.
expect charges([[40, 0], [0, 40]]) == [40, 0]  // The winner of a tie pays its whole bid.
expect charges([[0, 1], [5, 0], [0, 5]]) == [0, 0, 4]  // The first group only breaks a tie.
expect charges([[1_000_000_000, 0], [0, 999_999_999]]) == [999_999_999, 0]
expect choose([], 2) == Choice { totals: [0, 0], winner: 0 }

// Small amounts make ties common.
type Few = Int where 0 <= it <= 6

test "a rerun is what happens if the group really stays away" (rows: List<(Few, Few, Few)>) {
  bids: List<Amounts> = rows.map(((a, b, c)) => [a, b, c])
  winner = choose(bids, 3).winner
  for group in 0..bids.size {
    var others = copy bids
    _ = others.remove(group)
    absent = choose(others, 3)
    charge = (absent.totals.max() else 0) - others.sum(amounts => amounts[winner])
    expect rerun(bids, 3, group) == Rerun { without: absent, charge }
  }
}
