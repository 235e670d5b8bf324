// How a round is decided again once its winner is struck. The page uses this too, to show a
// director what a strike would do.
import ./credits { Amounts }
import ./decisions { Line, Result }
import ./tally

// Returns the positions of the candidates that haven't been struck.
pub fn candidates_left(candidate_count: Size, struck: [Size]) -> List<Size> {
  // The rules and the code both call this and the next, so each claims what it finds.
  claim every i: Size { result.has(i) == (i < candidate_count and not struck.has(i)) }
  claim every j in 0..result.size {
    every i in 0..j { result[i] < result[j] }
  }

  claim result.size <= candidate_count

  List.filled_by(candidate_count, i => Size(i)).filter(i => not struck.has(i))
}

// Returns each group's bid as if only these candidates had been listed.
pub fn bids_on(lines: [Line], candidates: [Size]) -> List<Amounts> {
  require lines.all(line => candidates.all(i => i < line.amounts.size))

  claim never panics
  claim result.size == lines.size and every group, amounts in result {
    amounts.size == candidates.size
      and every i, position in candidates { amounts[i] == lines[group].amounts[position] }
  }

  lines.map(line => candidates.map(i => line.amounts[i]))
}

// Returns none if no candidate is left with a bid above 0. Only the server knows what the groups
// have by now, so `credits_before` is left as it was.
pub fn decide_again(was: Result, candidate_count: Size) -> Result? {
  require tally.is_complete(decisions.bids_in(was.lines), candidate_count)

  // What was struck never wins, and nobody pays more than they bid for what does.
  claim if result is some(next) {
    next.winner < candidate_count
      and next.winner != was.winner
      and not was.struck.has(next.winner)
      and every group, line in next.lines { line.charge <= was.lines[group].amounts[next.winner] }
  }

  // The round is only given up if nobody wanted anything that's left.
  claim (result is none) == every line in was.lines {
    every i in 0..candidate_count { i == was.winner or was.struck.has(i) or line.amounts[i] == 0 }
  }

  struck = was.struck + [was.winner]
  left = candidates_left(candidate_count, struck)
  bids = bids_on(was.lines, left)
  if bids.all(amounts => amounts.all(amount => amount == 0)) { return none }
  lines = List.filled_by(bids.size, group => Line {
    ..was.lines[group],
    charge: tally.rerun(bids, left.size, group).charge,
  })

  Result { winner: left[tally.choose(bids, left.size).winner], lines, struck }
}
