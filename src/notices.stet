// Queues the mail that tells the leaders about a round, in the same change as what it tells of.
// notice_sending.stet sends it, in the words of notice_wording.stet.
//
// A queue's `name` is saved with its jobs, so changing one would leave its waiting mail unsent.
import json { Json }
import system
import server/backend { Tx }
import server/jobs
import ./state { State }

// ## A round has opened, been extended or ended

// The words are chosen as the mail is sent, so a late one never invites bids on a round that's
// over.
pub data RoundNotice { round_id: Text, group_id: Text }

pub RoundNotice is Json { is_saved = true }

pub data RoundNotices {}

pub RoundNotices is jobs.Queue {
  name = "notices"
  Value = RoundNotice

  // At a limit, the deadline's job would be refused, and its round would stay open. These jobs add
  // no more jobs, so they can't multiply.
  max_backlog_from_jobs = system.no_limit
}

pub fn tell_of_round(db: State, edit tx: Tx, round_id: Str) {
  for group_id in db.active_group_ids() {
    RoundNotices {}.add(edit tx, round_id, RoundNotice { round_id, group_id })
  }
}

// ## A group's leader was changed during a round

// This names the person and not the group, which may have another leader by the time it's sent.
pub data ChangeNotice { round_id: Text, change_id: Text, user_id: Text }

pub ChangeNotice is Json { is_saved = true }

pub data ChangeNotices {}

pub ChangeNotices is jobs.Queue {
  name = "change_notices"
  Value = ChangeNotice
}

// Tells someone of a line in a round's record.
pub fn tell_of_change(edit tx: Tx, round_id: Str, change_id: Str, user_id: Str) {
  ChangeNotices {}.add(edit tx, round_id, ChangeNotice { round_id, change_id, user_id })
}

// ## A director took a step

// This names the person too, so that each leader gets their own group's figures just once.
pub data StepNotice { round_id: Text, step: Size, group_id: Text, user_id: Text }

pub StepNotice is Json { is_saved = true }

pub data StepNotices {}

pub StepNotices is jobs.Queue {
  name = "step_notices"
  Value = StepNotice
}

// `step` is its position among the round's steps.
pub fn tell_of_step(db: State, edit tx: Tx, round_id: Str, step: Size) {
  for group_id in db.active_group_ids() {
    user_id = db.groups.get(group_id)?.leader_id else continue
    StepNotices {}.add(edit tx, round_id, StepNotice { round_id, step, group_id, user_id })
  }
}
