// What the server saves. Rows are held in memory, and each change is synced to a log on disk before
// the reply is sent. The rules that every change has to follow are at the end.
import unicode
import server/members
import server/private_rows { Private }
import server/saved_state
import server/store
import ../share/credits { Amounts, Credits }
import ../share/decisions { Decision, Explanation }
import ../share/plans { Plan }
import ../share/terms { Term }
import ./closable
import ./guarantees
import ./roles { Role }
import ./rules

// A form shows the message that follows each `where`.
pub type UserName = Text
  where not it.is_blank() and it.char_count() <= 100, "Enter a name of up to 100 characters."

pub type GroupName = Text
  where not it.is_blank() and it.char_count() <= 40, "Enter a name of up to 40 characters."

pub data Group { name: GroupName, leader_id: Text?, is_retired: Bool = false }
  where not is_retired or leader_id is none

pub data GroupIndexes { name: store.Index<Text>, leader: store.Index<Text> }

pub GroupIndexes is store.Indexes<Text, Group> {
  fn add_keys(edit self, _id: Text, group: Group) {
    @name.add_unique(unicode.name_key(group.name))
    if group.leader_id is some(leader_id) { @leader.add_unique(leader_id) }
  }
}

// With a `carry_limit`, whatever an active group held above it expired as the allowance was given.
pub data Allowance { amount: Credits, carry_limit: Credits? = none }

// Earlier releases saved just the amount.
pub Allowance is store.Row {
  version = 2
  fn upgrade(take amount: Credits) -> Allowance { Allowance { amount } }
}

pub data Charge { round_id: Text, instrument: Text }
pub data Expiry { term: Term, carry_limit: Credits }

pub type Reason =
  | allowance(Term)
  | adjustment(Explanation)
  | charge(Charge)
  | refund(Charge)
  | expiry(Expiry)

// A line of a group's statement.
pub data Entry { group_id: Text, change: Int, reason: Reason, at: Moment }

pub data EntryIndexes { group: store.Index<Text> }

pub EntryIndexes is store.Indexes<Text, Entry> {
  fn add_keys(edit self, _id: Text, entry: Entry) { @group.add(entry.group_id) }
}

pub data Period { opened_at: Moment, closes_at: Moment }
pub data Cancellation { at: Moment, explanation: Explanation }

pub type Stage =
  | draft
  | open(Period)
  | decided(Decision)
  | lapsed(Moment)  // It closed, but nobody had bid more than 0.
  | canceled(Cancellation)

pub data Round { plan: Plan, stage: Stage }

pub fn Round.uses_term(self) -> Bool {
  match @stage {
    :open(_) => true
    :decided(decision) => decision.status() is not :set_aside
    else => false
  }
}

pub data RoundIndexes {
  open: store.Index<Int>,  // The round that's open has the key 1.
  term: store.Index<Int>,  // Only a round that uses up its term has this.
  deadline: store.Due,
}

pub RoundIndexes is store.Indexes<Text, Round> {
  fn add_keys(edit self, _id: Text, round: Round) {
    if round.uses_term() { @term.add(round.plan.term) }
    if round.stage is :open(period) {
      @open.add(1)
      @deadline.add(period.closes_at)
    }
  }
}

// The amounts belong to the person who placed them, and not to the group. Otherwise a director
// could read them by making a second account its leader.
pub data Bid { placed_at: Moment, amounts: Private<Amounts> }

// A person, with the name that they had at the time.
pub data Named { id: Text, name: Text }

// A line of a round's record. If the same edit renamed the group, this has the new name.
pub data LeaderChange {
  group_id: Text,
  group_name: Text,
  old_leader: Named?,
  new_leader: Named?,
  director: Named,
  at: Moment,
}

pub type State {
  // By user id. Show these to others, and not email addresses.
  pub names: store.Table<Text, UserName> = store.Table(),
  pub groups: store.Table<Text, Group, store.InMemory, GroupIndexes> = store.Table(),
  pub balances: store.Table<Text, Credits> = store.Table(),  // by group id
  pub entries: store.Table<Text, Entry, store.InMemory, EntryIndexes> = store.Table(),
  pub allowances: store.Table<Term, Allowance> = store.Table(),
  pub rounds: store.Table<Text, Round, store.InMemory, RoundIndexes> = store.Table(),
  pub bids: store.Table<(Text, Text), Bid> = store.Table(),  // by round id and group id

  // By round id, and then an id that keeps them in order.
  pub leader_changes: store.Table<(Text, Text), LeaderChange> = store.Table(),
}

pub State is store.Tables

pub fn State.credits_of(self, group_id: Str) -> Credits {
  // The rules and the code both call this, so only this claim would notice a mistake in it.
  claim result == (@balances.row(group_id) else 0)

  @balances.get(group_id) else 0
}

pub fn State.has_open_round(self) -> Bool { @rounds.count_by(it => it.open, 1) > 0 }

// Whether a group has a sealed bid, of any amounts. Only the open round has those.
pub fn State.has_bid(self, group_id: Str) -> Bool {
  // The rules and the code both call this and the next, so each claims what it finds.
  claim result == any key: (Text, Text) { @bids.row(key) is not none and key.1 == group_id }

  @bids.all().keys().any(key => key.1 == group_id)
}

// Whether a person has placed a sealed bid, for any group but the one that's left out.
pub fn State.is_bidder(self, user_id: Str, except_for: Text? = none) -> Bool {
  claim result == any key: (Text, Text) {
    @bids.row(key)?.amounts.owner == user_id and key.1 != except_for
  }

  @bids.all().keys().any(key => @bids.get(key)?.amounts.owner == user_id and key.1 != except_for)
}

pub fn State.open_round_id(self) -> Text? {
  copy (try @rounds.all_with_key(it => it.open, 1).keys().first())
}

pub fn State.is_used(self, term: Term) -> Bool { @rounds.count_by(it => it.term, term) > 0 }

pub fn State.active_group_ids(self) -> List<Text> {
  // The rules and the code both call this too. It has each group that isn't retired, just once.
  claim every id: Text { result.has(id) == (@groups.row(id)?.is_retired == false) }
  claim result.all_distinct(id => id) and result.size < 1 << 32

  @groups.all().keys().filter(id => @groups.get(id)?.is_retired == false)
}

pub const database = saved_state.Database<State>.new()

// Users sign in with an email address that they've shown is theirs. Their session is in a cookie.
pub const store_options: saved_state.Options = saved_state.Options {
  members: members.Options {
    token_transport: :cookie,
    names: :confirmed_emails,
    top_role: Role.director.rank(),  // So that a director who leaves can be removed by the next.
  },
}

pub State is saved_state.Stored {
  keeps_members = true
  keeps_jobs = true
  staff_role = Role.director.rank()

  // This runs after every change, whichever mutation or job made it. If a rule is broken, nothing
  // is saved. `proved require` has the prover show that no mutation or job can break that rule.
  // Each has the name of the function in rules.stet that defines it, and is in the same order.
  fn rules(before: State, after: State, edit tx: saved_state.Tx) {
    // A panic here would stop a close too. The exceptions are the store's checks on itself.
    claim never panics except [
      store.RawIndexes.check_has_all_entries,
      store.panic_index_is_not_built,
      store.panic_key_has_wrong_type,
      store.panic_row_holds_nan,
      store.panic_rule_is_inconsistent,
      store.panic_too_many_rows,
    ]

    // A new table won't compile until it's listed here, as a reminder to give it a rule.
    State {
      names: _,
      groups: _,
      balances: _,
      entries: _,
      allowances: _,
      rounds: _,
      bids: _,
      leader_changes: _,
    } = after

    // ## People and groups

    names_are_own =
      tx.keeps_rule("only a director names someone else", rules.names_are_own(before, after, tx))
    proved require names_are_own

    director_runs_groups = tx.keeps_rule(
      "only a director changes a group, and nobody deletes one",
      rules.director_runs_groups(before, after, tx),
    )
    proved require director_runs_groups

    groups_stay_while_open = tx.keeps_rule(
      "no group is retired while a round is open",
      rules.groups_stay_while_open(before, after),
    )
    proved require groups_stay_while_open

    // ## Credits

    director_runs_credits = tx.keeps_rule(
      "only a director gives credits or takes them back",
      rules.director_runs_credits(before, after, tx),
    )
    proved require director_runs_credits

    statements_are_final = tx.keeps_rule(
      "no line of a statement is changed or removed",
      rules.statements_are_final(before, after),
    )
    proved require statements_are_final

    allowance_is_given_once = tx.keeps_rule(
      "a term's allowance is given once, at one amount",
      rules.allowance_is_given_once(before, after),
    )
    proved require allowance_is_given_once

    allowance_reaches_each_group_once = tx.keeps_rule(
      "every active group gets an allowance, just once",
      rules.allowance_reaches_each_group_once(before, after),
    )
    proved require allowance_reaches_each_group_once

    expiries_come_with_a_limit = tx.keeps_rule(
      "credits only expire as an allowance is given, by what's held above its limit",
      rules.expiries_come_with_a_limit(before, after),
    )
    proved require expiries_come_with_a_limit

    credits_stay_while_open = tx.keeps_rule(
      "no credits are taken away while a round is open",
      rules.credits_stay_while_open(before, after),
    )
    proved require credits_stay_while_open

    // ## Rounds

    director_runs_rounds = tx.keeps_rule(
      "only a director runs a round, though it closes by itself",
      rules.director_runs_rounds(before, after, tx),
    )
    proved require director_runs_rounds

    rounds_move_forward = tx.keeps_rule(
      "an open round keeps its candidates, and one that has ended only gains a step",
      rules.rounds_move_forward(before, after, tx),
    )
    proved require rounds_move_forward

    early_close_has_every_bid = tx.keeps_rule(
      "no round closes early while an active group hasn't bid",
      rules.early_close_has_every_bid(before, after, tx),
    )
    proved require early_close_has_every_bid

    // ## Bids

    leaders_bid_in_time = tx.keeps_rule(
      "only a group's leader bids for it, and only before the deadline",
      rules.leaders_bid_in_time(before, after, tx),
    )
    proved require leaders_bid_in_time

    leaders_stay_once_they_bid = tx.keeps_rule(
      "a group that has bid keeps its leader",
      rules.leaders_stay_once_they_bid(before, after),
    )
    proved require leaders_stay_once_they_bid

    bids_keep_their_bidders = tx.keeps_rule(
      "only whoever placed a bid changes it, and they bid for no other group",
      rules.bids_keep_their_bidders(before, after),
    )
    proved require bids_keep_their_bidders

    bids_are_affordable = tx.keeps_rule(
      "no bid is more than its group's credits",
      rules.bids_are_affordable(before, after),
    )
    proved require bids_are_affordable

    // ## A round's record

    leader_changes_are_recorded = tx.keeps_rule(
      "every change of leader during a round is on its record",
      rules.leader_changes_are_recorded(before, after),
    )
    proved require leader_changes_are_recorded

    records_are_true_and_final = tx.keeps_rule(
      "a round's record has only what happened in it, and is never altered",
      rules.records_are_true_and_final(before, after, tx),
    )
    proved require records_are_true_and_final

    // ## Results

    charges_come_with_a_decision = tx.keeps_rule(
      "a group is only charged or refunded as a round is decided or takes a step",
      rules.charges_come_with_a_decision(before, after),
    )
    proved require charges_come_with_a_decision

    results_follow_from_bids = tx.keeps_rule(
      "a round's result and charges follow from its sealed bids",
      rules.results_follow_from_bids(before, after),
    )
    proved require results_follow_from_bids

    // ## Steps

    steps_follow_from_results = tx.keeps_rule(
      "a step's result, refunds and charges follow from the result before it",
      rules.steps_follow_from_results(before, after, tx),
    )
    proved require steps_follow_from_results

    // ## What the rules add up to

    // So every saved state is one in which an open round can close. Only a test that breaks a rule
    // on purpose skips its proof.
    if not tx.skips_proof {
      proved require if closable.is_valid(before) { closable.is_valid(after) }

      // A new server starts out with these too, so they always hold.
      proved require if guarantees.payments_match_results(before) {
        guarantees.payments_match_results(after)
      }

      proved require if guarantees.no_term_has_two_rounds(before) {
        guarantees.no_term_has_two_rounds(after)
      }

      proved require guarantees.each_group_gets_one_share(before, after)
    }
  }

  // These are also tested on all the saved rows, when a new release starts.
  fn invariants(before: State, after: State, edit checks: saved_state.Checks) {
    claim never panics except [
      store.RawIndexes.check_has_all_entries,
      store.panic_index_is_not_built,
      store.panic_key_has_wrong_type,
      store.panic_row_holds_nan,
      store.panic_rule_is_inconsistent,
      store.panic_too_many_rows,
    ]

    statements_add_up = checks.keeps_rule(
      "a group's credits are the sum of its statement",
      rules.statements_add_up(before, after),
    )
    proved require statements_add_up

    one_round_is_open =
      checks.keeps_rule("only one round is open at a time", rules.one_round_is_open(before, after))
    proved require one_round_is_open

    one_instrument_each_term = checks.keeps_rule(
      "a term has at most one round that's open, awaiting purchase or bought",
      rules.one_instrument_each_term(before, after),
    )
    proved require one_instrument_each_term

    // No change can break this (see the end of `rules`), but a release may find older rows that do.
    can_close = closable.open_round_can_close(after)
    checks.guard_rule("an open round can always close", can_close)

    // The proof for a release's start needs this step.
    prove if can_close { closable.is_valid(after) }
    proved require if closable.is_valid(before) and checks.have_passed() {
      closable.is_valid(after)
    }
  }
}
