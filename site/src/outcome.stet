// Works out all that's shown about a set of bids, for a real round or a practice one.
import ../../share/credits { Amounts }
import ../../share/decisions { Line }
import ../../share/plans
import ../../share/strikes
import ../../share/tally { Choice }

pub data Bidder { name: Text, amounts: Amounts }

pub fn bidders_in(lines: [Line]) -> List<Bidder> {
  lines.map(line => Bidder { name: line.group_name, amounts: line.amounts })
}

// What a group's bid did.
pub type Effect =
  | no_bid
  | alone  // No other group bid anything.
  | no_change
  | broke_tie  // The others were tied, so it changed the winner at no cost to them.
  | tipped

// A group, and the rerun without it.
pub data Part { name: Text, amounts: Amounts, without: Choice, charge: Int, effect: Effect }

// This only has the candidates that weren't struck. `positions` say where each was first listed.
pub data Outcome {
  candidates: List<Text>,
  positions: List<Size>,
  has_struck: Bool,
  choice: Choice,
  parts: List<Part>,
}

pub fn of(names: [Text], bidders: [Bidder], struck: List<Size> = []) -> Outcome {
  positions = strikes.candidates_left(names.size, struck)
  candidates = positions.map(i => copy names[i])
  bids: List<Amounts> = bidders.map(bidder => positions.map(i => bidder.amounts[i]))
  choice = tally.choose(bids, candidates.size)
  parts = List.filled_by(bidders.size, group => {
    (name, amounts) = (bidders[group].name, bids[group])
    rerun = tally.rerun(bids, candidates.size, group)
    effect = effect_of(amounts, rerun, choice.winner)
    Part { name, amounts, without: rerun.without, charge: rerun.charge, effect }
  })

  Outcome { candidates, positions, has_struck: not struck.is_empty(), choice, parts }
}

fn effect_of(amounts: Amounts, rerun: tally.Rerun, winner: Size) -> Effect {
  if rerun.charge > 0 { return :tipped }
  if amounts.sum() == 0 { return :no_bid }
  if rerun.without.totals.sum() == 0 { return :alone }
  if rerun.without.winner == winner { :no_change } else { :broke_tie }
}

// A candidate keeps its letter when another is struck.
pub fn Outcome.letter(self, candidate: Size) -> Text { plans.letter(@positions[candidate]) }

fn Outcome.winner_name(self) -> Text { @candidates[@choice.winner] }
pub fn Outcome.highest_total(self) -> Int { @choice.totals[@choice.winner] }

pub fn Outcome.summary(self) -> Text {
  "{@winner_name()} has {@highest_total().with_commas()}. {@margin_text()}"
}

// Says how the winner compares with the runner-up.
fn Outcome.margin_text(self) -> Text {
  others = List.filled_by(@candidates.size, i => i).filter(i => i != @choice.winner)
  second = others.min_by(i => (-@choice.totals[i], i)) else return "It's the only candidate left."
  lead = @highest_total() - @choice.totals[second]
  if lead == 0 {
    return "It tied with {@candidates[second]}, and won as the first listed."
  }

  "That's {lead.with_commas()} more than {@candidates[second]}."
}

// Says why a group pays what it does.
pub fn Outcome.explain(self, part: Part) -> Text {
  other = @candidates[part.without.winner]
  scope = if @has_struck { " on what's left" } else { "" }
  match part.effect {
    :no_bid => "It bid nothing{scope}, so nothing changes."
    :alone => "No other group bid{scope}, so its choice cost nobody anything."
    :no_change => "{@winner_name()} still wins."
    :broke_tie => "The others tie, and {other} wins as the first listed. Breaking a tie is free."
    :tipped => "{other} wins instead."
  }
}
