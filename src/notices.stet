// Mail that tells the leaders when a round opens, is extended, ends or takes a step, or when one of
// them is changed during it.
import error
import json { Json }
import smtp
import system
import server/backend { Tx }
import server/jobs
import server/mail
import ../share/decisions { Decision, Result }
import ../share/korean_time
import ../share/plans { Plan }
import ../share/terms
import ./mail_settings { Mailer }
import ./state { database, LeaderChange, Round, State }

// The words are chosen as the mail is sent, so a late one never invites bids on a round that's
// over.
data Notice { round_id: Text, group_id: Text }

Notice is Json { is_saved = true }

data Notices {}

Notices is jobs.Queue {
  name = "notices"
  Value = Notice

  // At a limit, the deadline's job would be refused, and its round would stay open. These jobs add
  // no more jobs, so they can't multiply.
  max_backlog_from_jobs = system.no_limit
}

pub fn tell_leaders(db: State, edit tx: Tx, round_id: Str) {
  for group_id in db.active_group_ids() {
    Notices {}.add(edit tx, round_id, Notice { round_id, group_id })
  }
}

// This names the person and not the group, which may have another leader by the time it's sent.
data ChangeNotice { round_id: Text, change_id: Text, user_id: Text }

ChangeNotice is Json { is_saved = true }

data ChangeNotices {}

ChangeNotices is jobs.Queue {
  name = "change_notices"
  Value = ChangeNotice
}

// Tells someone of a line in a round's record.
pub fn tell_of_change(edit tx: Tx, round_id: Str, change_id: Str, user_id: Str) {
  ChangeNotices {}.add(edit tx, round_id, ChangeNotice { round_id, change_id, user_id })
}

// This names the person too, so that each leader gets their own group's figures just once.
data StepNotice { round_id: Text, step: Size, group_id: Text, user_id: Text }

StepNotice is Json { is_saved = true }

data StepNotices {}

StepNotices is jobs.Queue {
  name = "step_notices"
  Value = StepNotice
}

// `step` is its position among the round's steps.
pub fn tell_of_step(db: State, edit tx: Tx, round_id: Str, step: Size) {
  for group_id in db.active_group_ids() {
    user_id = db.groups.get(group_id)?.leader_id else continue
    StepNotices {}.add(edit tx, round_id, StepNotice { round_id, step, group_id, user_id })
  }
}

// These send the notices until the server stops. `account_mail` logs what's wrong with the
// settings.
pub fn send_queued() {
  (mailer, site_url) = (mail_settings.mailer(), mail_settings.site_url()) catch _ { return }
  Notices {}.run_calls(database, :one_peer, job => send_news(mailer, site_url, job.value))
}

pub fn send_queued_changes() {
  (mailer, site_url) = (mail_settings.mailer(), mail_settings.site_url()) catch _ { return }
  ChangeNotices {}.run_calls(database, :one_peer, job => send_change(mailer, site_url, job.value))
}

pub fn send_queued_steps() {
  (mailer, site_url) = (mail_settings.mailer(), mail_settings.site_url()) catch _ { return }
  StepNotices {}.run_calls(database, :one_peer, job => send_step(mailer, site_url, job.value))
}

fn send_news(mailer: Mailer, site_url: Href, notice: Notice) {
  leader_id = database.state().groups.get(notice.group_id)?.leader_id else return
  send(mailer, site_url, leader_id, notice.round_id, round => wording(round, notice.group_id))
}

fn send_change(mailer: Mailer, site_url: Href, notice: ChangeNotice) {
  ChangeNotice { round_id, change_id, user_id } = notice
  change = database.state().leader_changes.get((round_id, change_id))
    else panic("a round's record is never altered")

  send(mailer, site_url, user_id, round_id, round => change_wording(round, change, user_id))
}

fn send_step(mailer: Mailer, site_url: Href, notice: StepNotice) {
  group = database.state().groups.get(notice.group_id) else panic("no group is ever deleted")
  send(
    mailer,
    site_url,
    notice.user_id,
    notice.round_id,
    round => step_wording(round, notice, group.name),
  )
}

// `words` returns the news for the subject, and the details.
fn send(
  mailer: Mailer,
  site_url: Href,
  user_id: Str,
  round_id: Str,
  words: fn(Round) -> (Text, Text),
) {
  leader = database.members().get(user_id) else return
  if leader.disabled { return }
  address = smtp.Address.parse_international(leader.name)
    else fail jobs.give_up(error.other("a leader's address isn't valid"))

  round = database.state().rounds.get(round_id) else panic("only a draft is ever deleted")
  (news, details) = words(round)
  link: Href = "{site_url}/rounds/{round_id}"
  message = smtp.Mail {
    sender: smtp.Mailbox { name: "", address: mailer.sender },
    to: [smtp.Mailbox { name: "", address }],
    subject: "{terms.name(round.plan.term)}: {news}",
    text: "{details}\n\n{link}\n",
  }

  with mail.Transport = mailer.relay { jobs.require_sent(mail.try_send("", message)) }
}

fn wording(round: Round, group_id: Str) -> (Text, Text) {
  match round.stage {
    :draft => panic("a round never goes back to being a draft")
    :open(period) =>
      ("bidding is open until {korean_time.text(period.closes_at)}", invitation(round.plan))
    :decided(decision) => (
      "the instrument has been chosen",
      result_for(round.plan, decision, group_id) + later_news(round.plan, decision, steps_told: 0),
    )
    :lapsed(_) => ("nothing was chosen", "The round closed with no bid above 0.")
    :canceled(cancellation) => ("the round was canceled", cancellation.explanation)
  }
}

fn invitation(plan: Plan) -> Text {
  names = plan.candidates.map(candidate => "- {candidate.name}").join("\n")
  "Bid what each of these is worth to your group. You pay only if you tip the result.\n\n{names}"
}

fn result_for(plan: Plan, decision: Decision, group_id: Str) -> Text {
  winner = "The lab chose {plan.candidates[decision.winner].name}."
  line = decision.lines.first_where(it => it.group_id == group_id) else return winner
  left = (line.credits_before - line.charge).with_commas()
  "{winner} {line.group_name} paid {line.charge.with_noun("credit", "credits")}, which left {left}."
}

// Anyone can take any name, so names stay out of the subject.
fn change_wording(round: Round, change: LeaderChange, user_id: Str) -> (Text, Text) {
  opening = "On {korean_time.text(change.at)}, {change.director.name}"
  if change.new_leader?.id != user_id {
    deed = match change.new_leader {
      some(successor) => "replaced you with {successor.name}"
      none => "removed you"
    }

    return (
      "your group's leader was changed",
      "{opening} {deed} as the leader of {change.group_name}.",
    )
  }

  var details = "{opening} made you the leader of {change.group_name}"
  details.add(
    if change.old_leader is some(previous) { ", in place of {previous.name}." } else { "." }
  )
  if round.stage is :open(period) {
    details.add("\n\nBidding is open until {korean_time.text(period.closes_at)}.")
  }

  ("you were made a group's leader", details)
}

fn step_wording(round: Round, notice: StepNotice, group_name: Str) -> (Text, Text) {
  :decided(decision) = round.stage else panic("a round that has steps stays decided")
  (step, was) = (decision.steps[notice.step], decision.standing_before(notice.step))
  winner = round.plan.candidates[was.winner].name
  (news, deed): (Text, Text) = match step.action {
    :purchase(price) => (
      "the instrument has been bought",
      "recorded the purchase of {winner}, for {plans.price_text(price)}.",
    )
    :strike(why) => ("the winner was struck", "struck {winner}: “{why}”")
    :set_aside(why) => ("the round was set aside", "set the round aside: “{why}”")
  }

  sequel = if step.action is :purchase(_) {
    "No credits moved."
  } else {
    "{choice_text(round.plan, step.standing)} {transfer_text(was, step.standing, notice.group_id, group_name)}"
  }

  later = later_news(round.plan, decision, steps_told: notice.step + 1)
  (news, "On {korean_time.text(step.at)}, {step.director_name} {deed}\n\n{sequel}{later}")
}

fn choice_text(plan: Plan, standing: Result?) -> Text {
  chosen = standing else return "Nothing is chosen, and the round is set aside."
  "The lab's choice is now {plan.candidates[chosen.winner].name}."
}

// A group that was added since the close has no part in the round.
fn transfer_text(was: Result, next: Result?, group_id: Str, group_name: Str) -> Text {
  own = decisions.transfers(was, next).first_where(it => it.group_id == group_id)
  (refund, charge) = (own?.refund else 0, own?.charge else 0)
  got = if refund > 0 {
    "got back {refund.with_noun("credit", "credits")}"
  } else {
    "had no refund"
  }

  paid = if charge > 0 {
    "paid {charge.with_noun("credit", "credits")}"
  } else {
    "has no new charge"
  }

  "{group_name} {got}, and {paid}."
}

// Mail can be held up and arrive in any order, and mustn't pass off a struck winner as the choice.
fn later_news(plan: Plan, decision: Decision, steps_told: Int = 0) -> Text {
  if decision.steps[steps_told..].all(step => step.action is :purchase(_)) { return "" }
  "\n\nThat has changed since. {choice_text(plan, decision.standing())}"
}
