// The public record of a round that chose an instrument, and of what became of that choice.
import fields
import ./credits { Amounts, Credits }
import ./plans { Won }

pub type Explanation = Text
  where not it.is_blank() and it.char_count() <= 200, "Give a reason, in up to 200 characters."

// One group's part in a result. The names are those at the close, and a group that didn't bid has
// no `bidder` and amounts of 0.
pub data Line {
  key group_id: Text,
  group_name: Text,
  bidder: Text?,
  amounts: Amounts,
  credits_before: Credits,
  charge: Credits,
}

// `struck` are the earlier winners. Candidates go by their positions in the plan, and the lines
// keep their amounts for all of them. After a strike, `credits_before` includes the group's refund.
pub data Result { winner: Size, lines: List<Line>, struck: List<Size> = [] }

pub type Action = purchase(Won) | strike(Explanation) | set_aside(Explanation)

// Something that a director did about the winner, and the result that was left standing. There's
// none once the round is set aside.
pub data Step { action: Action, at: Moment, director_name: Text, standing: Result? }

// `winner` and `lines` are the first result, which may no longer stand. The steps are oldest first.
pub data Decision {
  at: Moment,
  was_early: Bool,
  winner: Size,
  lines: List<Line>,
  steps: List<Step> = [],
}

pub fn Decision.first_result(self) -> Result { Result { winner: @winner, lines: @lines } }

pub fn Decision.standing(self) -> Result? {
  if @steps.last() is some(step) { step.standing } else { @first_result() }
}

// Returns the result that a step was taken on.
pub fn Decision.standing_before(self, step: Size) -> Result {
  if step == 0 { return @first_result() }
  @steps[step - 1].standing else panic("no step follows a setting aside")
}

// Returns the positions of the candidates that have been struck, in that order.
pub fn Decision.struck(self) -> List<Size> {
  var winners = List<Size>()
  for i, step in @steps {
    if step.action is :strike(_) { winners.push(@standing_before(i).winner) }
  }

  winners
}

// What one group gets back and pays as a result stops standing.
pub data Transfer { key group_id: Text, group_name: Text, refund: Credits, charge: Credits }

pub Transfer is fields.Fields

pub fn transfers(was: Result, next: Result?) -> List<Transfer> {
  List.filled_by(was.lines.size, i => Transfer {
    group_id: was.lines[i].group_id,
    group_name: was.lines[i].group_name,
    refund: was.lines[i].charge,
    charge: if next is some(chosen) { chosen.lines[i].charge } else { 0 },
  })
}

pub type Status = awaiting_purchase | bought(Won) | set_aside

pub fn Decision.status(self) -> Status {
  step = @steps.last() else return :awaiting_purchase
  match step.action {
    :purchase(price) => :bought(price)
    :strike(_) if step.standing is not none => :awaiting_purchase
    :strike(_) | :set_aside(_) => :set_aside
  }
}

pub fn bids_in(lines: [Line]) -> List<Amounts> {
  claim result.size == lines.size and every i, line in lines { identical(result[i], line.amounts) }

  lines.map(line => line.amounts)
}
