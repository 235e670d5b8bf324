// How a round is decided: the highest total wins, and a group pays for what its bid cost the
// others. Economists call this the Clarke pivot rule. Groups and candidates are known by their
// positions.
import ./credits { Amounts, Credits }

// More than a table can list, and few enough that no total overflows.
pub const max_groups = 1 << 32

pub data Choice { totals: List<Int>, winner: Size }

// What would have happened without one group, and what that group pays.
pub data Rerun { without: Choice, charge: Credits }

// Whether there's something to choose from, and each group has an amount for each candidate.
pub fn is_complete(bids: [Amounts], candidate_count: Int) -> Bool {
  candidate_count > 0
    and bids.size <= max_groups
    and bids.all(amounts => amounts.size == candidate_count)
}

spec fn total(bids: [Amounts], candidate: Int) -> Int {
  bids.sum(amounts => amounts.get(candidate) else 0)
}

spec fn others_total(bids: [Amounts], group: Int, candidate: Int) -> Int {
  require 0 <= group < bids.size

  total(bids[..group], candidate) + total(bids[group + 1..], candidate)
}

pub fn choose(bids: [Amounts], candidate_count: Size) -> Choice {
  require is_complete(bids, candidate_count)

  claim never panics
  claim result.totals.size == candidate_count and result.winner < candidate_count
  claim every i in 0..candidate_count { result.totals[i] == total(bids, i) }

  // The highest total wins, and a tie goes to the candidate that's listed first.
  claim every i in 0..candidate_count { total(bids, i) <= total(bids, result.winner) }
  claim every i in 0..result.winner { total(bids, i) < total(bids, result.winner) }

  highest_of(List.filled_by(candidate_count, i => bids.sum(amounts => amounts[i])))
}

pub fn rerun(bids: [Amounts], candidate_count: Size, group: Size) -> Rerun {
  require is_complete(bids, candidate_count) and group < bids.size

  spec winner = choose(bids, candidate_count).winner
  spec others_choice = result.without.winner

  claim never panics

  // The rerun is the same choice, made from the other groups' bids.
  claim result.without.totals.size == candidate_count and others_choice < candidate_count
  claim every i in 0..candidate_count { result.without.totals[i] == others_total(bids, group, i) }
  claim every i in 0..candidate_count {
    others_total(bids, group, i) <= others_total(bids, group, others_choice)
  }

  claim every i in 0..others_choice {
    others_total(bids, group, i) < others_total(bids, group, others_choice)
  }

  // A group pays the others' highest total, minus their total for the winner.
  claim result.charge
    == others_total(bids, group, others_choice) - others_total(bids, group, winner)

  // It never pays more than it bid for the winner, and pays nothing unless it changed the outcome.
  claim result.charge <= bids[group][winner]
  claim if others_choice == winner { result.charge == 0 }

  // Nor does it pay more than the gap between its own bids, which the bid form relies on.
  claim result.charge <= bids[group][winner] - bids[group][others_choice]

  choice = choose(bids, candidate_count)
  without = highest_of(List.filled_by(candidate_count, i => choice.totals[i] - bids[group][i]))
  charge = without.totals[without.winner] - without.totals[choice.winner]
  Rerun { without, charge }
}

fn highest_of(take totals: List<Int>) -> Choice {
  require not totals.is_empty()

  var winner: Size = 0
  for i, total_so_far in totals {
    if total_so_far > totals[winner] { winner = i }
  }

  Choice { totals, winner }
}

// Whatever the others bid, a group can't do better than to bid what each candidate is worth to it.
// How well it does is the winner's worth, less what it pays.
pub proof fn honesty_is_best(honest: [Amounts], shaded: [Amounts], count: Size, group: Size) {
  require is_complete(honest, count) and is_complete(shaded, count)
  require group < honest.size and shaded.size == honest.size
  require shaded[..group] == honest[..group] and shaded[group + 1..] == honest[group + 1..]

  spec worth = honest[group]
  claim if rerun(honest, count, group) returns fair and rerun(shaded, count, group) returns other {
    worth[choose(honest, count).winner] - fair.charge
      >= worth[choose(shaded, count).winner] - other.charge
  }
}
