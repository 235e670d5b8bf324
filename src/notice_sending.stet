// Sends the mail that notices.stet has queued. A mail that fails is tried again for three days.
import error
import smtp
import server/backend
import server/jobs
import server/mail
import ../share/terms
import ./mail_settings { Mailer }
import ./notice_wording
import ./notices { ChangeNotice, ChangeNotices, RoundNotice, RoundNotices, StepNotice, StepNotices }
import ./state { database, Round }

// Sends each kind of notice until the server stops.
pub fn start(edit router: backend.Router) {
  router.background(() => run_queue(RoundNotices {}, send_round_notice))
  router.background(() => run_queue(ChangeNotices {}, send_change_notice))
  router.background(() => run_queue(StepNotices {}, send_step_notice))
}

data Outbox { mailer: Mailer, site_url: Href }

fn run_queue<Q: jobs.Queue>(queue: Q, send_one: concurrent fn(Outbox, Q.Value) fails error.Error) {
  // `account_mail` logs what's wrong with the settings.
  (mailer, site_url) = (mail_settings.mailer(), mail_settings.site_url()) catch _ { return }
  outbox = Outbox { mailer, site_url }
  queue.run_calls(database, :one_peer, job => send_one(outbox, job.value))
}

fn send_round_notice(outbox: Outbox, notice: RoundNotice) {
  RoundNotice { round_id, group_id } = notice
  leader_id = database.state().groups.get(group_id)?.leader_id else return
  outbox.send(leader_id, round_id, round => notice_wording.of_round(round, group_id))
}

fn send_change_notice(outbox: Outbox, notice: ChangeNotice) {
  ChangeNotice { round_id, change_id, user_id } = notice
  change = database.state().leader_changes.get((round_id, change_id))
    else panic("a round's record is never altered")

  outbox.send(user_id, round_id, round => notice_wording.of_change(round, change, user_id))
}

fn send_step_notice(outbox: Outbox, notice: StepNotice) {
  StepNotice { round_id, step, group_id, user_id } = notice
  group = database.state().groups.get(group_id) else panic("no group is ever deleted")
  outbox.send(user_id, round_id, round => notice_wording.of_step(round, step, group_id, group.name))
}

// `words` returns the news for the subject, and the details.
fn Outbox.send(self, user_id: Str, round_id: Str, words: fn(Round) -> (Text, Text)) {
  leader = database.members().get(user_id) else return
  if leader.disabled { return }
  address = smtp.Address.parse_international(leader.name)
    else fail jobs.give_up(error.other("a leader's address isn't valid"))

  round = database.state().rounds.get(round_id) else panic("only a draft is ever deleted")
  (news, details) = words(round)
  link: Href = "{@site_url}/rounds/{round_id}"
  message = smtp.Mail {
    sender: smtp.Mailbox { name: "", address: @mailer.sender },
    to: [smtp.Mailbox { name: "", address }],
    subject: "{terms.name(round.plan.term)}: {news}",
    text: "{details}\n\n{link}\n",
  }

  with mail.Transport = @mailer.relay { jobs.require_sent(mail.try_send("", message)) }
}
