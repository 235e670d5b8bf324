// What the leaders' mail says. Each public function returns the news for the subject, and the
// details for the body.
import ../share/decisions { Decision, Result }
import ../share/korean_time
import ../share/plans { Plan }
import ./state { LeaderChange, Round }

pub fn of_round(round: Round, group_id: Str) -> (Text, Text) {
  match round.stage {
    :draft => panic("a round never goes back to being a draft")
    :open(period) =>
      ("bidding is open until {korean_time.text(period.closes_at)}", invitation(round.plan))
    :decided(decision) => (
      "the instrument has been chosen",
      result_for(round.plan, decision, group_id) + later_news(round.plan, decision, steps_told: 0),
    )
    :lapsed(_) => ("nothing was chosen", "The round closed with no bid above 0.")
    :canceled(cancellation) => ("the round was canceled", cancellation.explanation)
  }
}

fn invitation(plan: Plan) -> Text {
  names = plan.candidates.map(candidate => "- {candidate.name}").join("\n")
  "Bid what each of these is worth to your group. You pay only if you tip the result.\n\n{names}"
}

fn result_for(plan: Plan, decision: Decision, group_id: Str) -> Text {
  winner = "The lab chose {plan.candidates[decision.winner].name}."
  line = decision.lines.first_where(it => it.group_id == group_id) else return winner
  left = (line.credits_before - line.charge).with_commas()
  "{winner} {line.group_name} paid {line.charge.with_noun("credit", "credits")}, which left {left}."
}

// Anyone can take any name, so names stay out of the subject.
pub fn of_change(round: Round, change: LeaderChange, user_id: Str) -> (Text, Text) {
  opening = "On {korean_time.text(change.at)}, {change.director.name}"
  if change.new_leader?.id != user_id {
    deed = match change.new_leader {
      some(successor) => "replaced you with {successor.name}"
      none => "removed you"
    }

    return (
      "your group's leader was changed",
      "{opening} {deed} as the leader of {change.group_name}.",
    )
  }

  var details = "{opening} made you the leader of {change.group_name}"
  details.add(
    if change.old_leader is some(previous) { ", in place of {previous.name}." } else { "." }
  )
  if round.stage is :open(period) {
    details.add("\n\nBidding is open until {korean_time.text(period.closes_at)}.")
  }

  ("you were made a group's leader", details)
}

pub fn of_step(round: Round, position: Size, group_id: Str, group_name: Str) -> (Text, Text) {
  :decided(decision) = round.stage else panic("a round that has steps stays decided")
  (step, was) = (decision.steps[position], decision.standing_before(position))
  winner = round.plan.candidates[was.winner].name
  (news, deed): (Text, Text) = match step.action {
    :purchase(price) => (
      "the instrument has been bought",
      "recorded the purchase of {winner}, for {plans.price_text(price)}.",
    )
    :strike(why) => ("the winner was struck", "struck {winner}: “{why}”")
    :set_aside(why) => ("the round was set aside", "set the round aside: “{why}”")
  }

  sequel = if step.action is :purchase(_) {
    "No credits moved."
  } else {
    "{choice_text(round.plan, step.standing)} {transfer_text(was, step.standing, group_id, group_name)}"
  }

  later = later_news(round.plan, decision, steps_told: position + 1)
  (news, "On {korean_time.text(step.at)}, {step.director_name} {deed}\n\n{sequel}{later}")
}

fn choice_text(plan: Plan, standing: Result?) -> Text {
  chosen = standing else return "Nothing is chosen, and the round is set aside."
  "The lab's choice is now {plan.candidates[chosen.winner].name}."
}

// A group that was added since the close has no part in the round.
fn transfer_text(was: Result, next: Result?, group_id: Str, group_name: Str) -> Text {
  own = decisions.transfers(was, next).first_where(it => it.group_id == group_id)
  (refund, charge) = (own?.refund else 0, own?.charge else 0)
  got = if refund > 0 {
    "got back {refund.with_noun("credit", "credits")}"
  } else {
    "had no refund"
  }

  paid = if charge > 0 {
    "paid {charge.with_noun("credit", "credits")}"
  } else {
    "has no new charge"
  }

  "{group_name} {got}, and {paid}."
}

// Mail can be held up and arrive in any order, and mustn't pass off a struck winner as the choice.
fn later_news(plan: Plan, decision: Decision, steps_told: Int = 0) -> Text {
  if decision.steps[steps_told..].all(step => step.action is :purchase(_)) { return "" }
  "\n\nThat has changed since. {choice_text(plan, decision.standing())}"
}
