// How a round is decided again once its winner is struck. The page uses this too, to show a
// director what a strike would do.
import ./credits { Amounts }
import ./decisions { Line, Result }
import ./tally

// Returns the positions of the candidates that haven't been struck.
pub fn candidates_left(candidate_count: Size, struck: [Size]) -> List<Size> {
  List.filled_by(candidate_count, i => Size(i)).filter(i => not struck.has(i))
}

// Returns each group's bid as if only these candidates had been listed.
pub fn bids_on(lines: [Line], candidates: [Size]) -> List<Amounts> {
  lines.map(line => candidates.map(i => line.amounts[i]))
}

// Returns none if no candidate is left with a bid above 0. Only the server knows what the groups
// have by now, so `credits_before` is left as it was.
pub fn decide_again(was: Result, candidate_count: Size) -> Result? {
  struck = was.struck + [was.winner]
  left = candidates_left(candidate_count, struck)
  bids = bids_on(was.lines, left)
  if bids.all(amounts => amounts.all(amount => amount == 0)) { return none }
  lines = List.filled_by(bids.size, group => Line {
    ..was.lines[group],
    charge: tally.rerun(bids, left.size, group).charge,
  })

  Result { winner: left[tally.choose(bids, left.size).winner], lines, struck }
}
