// Every round, past and planned.
import fields
import extra/data_table
import ../../share/plans { Won }
import ../../share/terms { Term }
import ../../src/account
import ../../src/rounds { Round }
import ./layout { Shell }
import ./statuses { Status, StatusBadge }

data Summary { id: Text, term: Term, status: Status, subject: Text, price: Won? }

Summary is fields.Fields

view RoundsScreen() at "/rounds" in Shell {
  live me = await Server.account.profile()
  live all_rounds = await Server.rounds.list()
  live columns = [
    data_table.column("term", "Term", width: 160, has_data: false),
    data_table.column("status", "Status", width: 180),
    data_table.column("subject", "Instrument", cell_class: "wrap"),
    data_table.column("price", "Price paid", width: 190),
  ]
  live summaries = @all_rounds.map(round => summary_of(round))
  live table = data_table.table(@summaries, row => row.id, @columns, is_paged: false)

  <title>"Rounds"</title>
  <header>
    <hgroup><h1>"Rounds"</h1><p>"The lab chooses one instrument each term."</p></hgroup>
    if @me.is_director {
      <a class="button primary" href="/new-round">"Prepare a round"</a>
    }
  </header>
  <data_table.Table table={@table} label="Rounds" empty="There are no rounds yet.">
    view cell(row, field) {
      match field {
        "term" => <a class="row-link" href="/rounds/{row.id}">{terms.name(row.term)}</a>
        "status" => <StatusBadge status={row.status}/>
        "price" => "{row.price.map(price => plans.price_text(price)) else "—"}"
        else => "{row.subject}"
      }
    }
  </data_table.Table>
}

fn summary_of(round: Round) -> Summary {
  Summary {
    id: round.id,
    term: round.plan.term,
    status: statuses.of(round.stage),
    subject: subject_of(round),
    price: if round.stage is :decided(decision) and decision.status() is :bought(price) {
      price
    } else {
      none
    },
  }
}

fn subject_of(round: Round) -> Text {
  match round.stage {
    :draft | :open(_) => round.plan.candidates.size.with_noun("candidate", "candidates")
    :decided(decision) if decision.standing() is some(standing) =>
      round.plan.candidates[standing.winner].name
    else => "None"
  }
}
