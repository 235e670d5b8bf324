// Every round, past and planned.
import fields
import extra/data_table
import ../../share/terms { Term }
import ../../src/account
import ../../src/rounds { Round }
import ./layout { Shell }

table Status | label: Str | tone: Literal {
  draft      | "Draft"    | "warning"
  open       | "Open"     | "success"
  decided    | "Decided"  | "primary"
  lapsed     | "No bids"  | ""
  canceled   | "Canceled" | ""
}

data Summary { id: Text, term: Term, status: Status, subject: Text }

Summary is fields.Fields

view RoundsScreen() at "/rounds" in Shell {
  live me = await Server.account.profile()
  live all_rounds = await Server.rounds.list()
  live columns = [
    data_table.column("term", "Term", width: 160, has_data: false),
    data_table.column("status", "Status", width: 140),
    data_table.column("subject", "Instrument", cell_class: "wrap"),
  ]
  live summaries = @all_rounds.map(round => summary_of(round))
  live table = data_table.table(@summaries, row => row.id, @columns, is_paged: false)

  <title>"Rounds"</title>
  <header>
    <hgroup><h1>"Rounds"</h1><p>"The lab chooses one instrument each term."</p></hgroup>
    if @me.is_director {
      <a class="button primary" href="/new-round">"Prepare a round"</a>
    }
  </header>
  <data_table.Table table={@table} label="Rounds" empty="There are no rounds yet.">
    view cell(row, field) {
      match field {
        "term" => <a class="row-link" href="/rounds/{row.id}">{terms.name(row.term)}</a>
        "status" => <span class="badge {row.status.tone}">{row.status.label}</span>
        else => "{row.subject}"
      }
    }
  </data_table.Table>
}

fn summary_of(round: Round) -> Summary {
  candidates = round.plan.candidates.size.with_noun("candidate", "candidates")
  (status, subject): (Status, Text) = match round.stage {
    :draft => (:draft, candidates)
    :open(_) => (:open, candidates)
    :decided(decision) => (:decided, round.plan.candidates[decision.winner].name)
    :lapsed(_) => (:lapsed, "None")
    :canceled(_) => (:canceled, "None")
  }

  Summary { id: round.id, term: round.plan.term, status, subject }
}
