// The reasoning behind one result of a round, and the credits that it left.
import fields
import extra/data_table
import ../../share/decisions { Line, Result }
import ../../share/plans
import ./outcome
import ./reasoning { Reruns, TotalsChart }

// `names` has one for each of the round's candidates.
pub view ExplainedResult(result: Result, names: List<Text>) {
  live worked = outcome.of(names, outcome.bidders_in(result.lines), struck: result.struck)

  <section>
    <hgroup>
      <h2>"1. The highest total wins"</h2>
      <p class="margin">{@worked.summary()}</p>
    </hgroup>
    <TotalsChart outcome={@worked}/>
  </section>
  <section>
    <hgroup>
      <h2>"2. The choice is rerun without each group"</h2>
      <p>
        "If the winner changes, that group pays what the others gave up. The outlines show the bids that were taken out."
      </p>
    </hgroup>
    <Reruns outcome={@worked}/>
  </section>
  <section>
    <hgroup>
      <h2>"3. Every bid, and the credits that were left"</h2>
      if not result.struck.is_empty() {
        <p>"These are as the strike left them. What a group had includes its refund."</p>
      }
    </hgroup>
    <BidTable result={result} positions={@worked.positions}/>
  </section>
}

data BidRow { position: Int, name: Text, before: Int, paid: Int, left: Int }

BidRow is fields.Fields

view BidTable(result: Result, positions: List<Size>) {
  live letters = plans.letters(positions)
  live columns = [data_table.column("name", "Group")]
    + @letters.map(
      letter => data_table.column(
        letter,
        "Bid on {letter}",
        numeric: true,
        cell_class: "bid",
        has_data: false,
      )
    )
    + [
      data_table.column("before", "Had", cell_class: "before"),
      data_table.column("paid", "Paid", cell_class: "paid"),
      data_table.column("left", "Left", cell_class: "left"),
    ]
  live rows = List.filled_by(result.lines.size, i => row_of(i, result.lines[i]))
  live table = data_table.table(@rows, row => "{row.position}", @columns, is_paged: false)

  <data_table.Table table={@table} label="Bids and credits">
    view cell(row, field) {
      line = result.lines[row.position]
      match field {
        "name" => <div class="bidder">
          <a href="/groups/{line.group_id}">{line.group_name}</a>
          <small class="muted">{line.bidder else "Didn't bid"}</small>
        </div>
        "before" => "{row.before.with_commas()}"
        "paid" => if row.paid > 0 { <mark>{row.paid.with_commas()}</mark> } else { "0" }
        "left" => <strong>{row.left.with_commas()}</strong>
        else => if @letters.find(field) is some(i) {
          <span class.muted={positions[i] != result.winner}>
            {line.amounts[positions[i]].with_commas()}
          </span>
        }
      }
    }
  </data_table.Table>
}

fn row_of(position: Int, line: Line) -> BidRow {
  (before, paid) = (line.credits_before, line.charge)
  BidRow { position, name: line.group_name, before, paid, left: before - paid }
}
