// Bids that anyone can change, with the outcome worked out as they type.
import fields
import extra/data_table
import ../../share/credits { Credits }
import ../../share/plans
import ./outcome { Bidder, Outcome }
import ./reasoning { Reruns, TotalsChart }

// A field that's blank, or that has no number of credits in it, counts as 0.
type Typed = List<List<Credits?>>

fn typed_from(bidders: [Bidder]) -> Typed {
  bidders.map(bidder => bidder.amounts.map(amount => some(amount)))
}

pub view Sandbox(
  candidates: List<Text>,
  original: List<Bidder>,
  hint: Str,
  struck: List<Size> = [],
) {
  var typed = typed_from(original)
  live bidders = List.filled_by(original.size, group => Bidder {
    name: original[group].name,
    amounts: @typed[group].map(amount => amount else 0),
  })

  live result = outcome.of(candidates, @bidders, struck: struck)

  <section>
    <header>
      <hgroup><h2>"Try it"</h2><p>{hint}</p></hgroup>
      <button disabled={@bidders == original} on.click={@typed = typed_from(original)}>
        "Start again"
      </button>
    </header>
    <div class="columns top sandbox">
      <BidGrid typed={edit @typed} outcome={@result}/>
      <div class="stack">
        <TotalsChart outcome={@result}/>
        <p class="margin" role="status">
          if @result.highest_total() == 0 {
            "With no bids, nothing is chosen."
          } else {
            {@result.summary()}
          }
        </p>
      </div>
    </div>
  </section>
  <section>
    <h2>"The rerun without each group"</h2>
    <Reruns outcome={@result}/>
  </section>
}

data GridRow { group: Int, name: Text, charge: Int }

GridRow is fields.Fields

// Returns the pixels that a column needs to show a number, and never fewer than four digits.
fn width_for(number: Str, padding: Int) -> data_table.Width {
  data_table.Width(padding + 9 * max(4, number.size))
}

view BidGrid(edit typed: Typed, outcome: Outcome) {
  live letters = plans.letters(outcome.positions)
  live largest_bid = outcome.parts.flat_map(part => part.amounts).max() else 0
  live bid_width = width_for("{@largest_bid}", padding: 36)
  live columns = [
    data_table.column(
      "name",
      "Group",
      sortable: false,
      width: if @letters.size > 3 { 160 } else { 88 },
    ),
  ]
    + @letters.map(
      letter => data_table.column(letter, letter, width: @bid_width, numeric: true, has_data: false)
    )
    + [
      data_table.column(
        "charge",
        "Pays",
        sortable: false,
        width: width_for(@largest_bid.with_commas(), padding: 18),
        cell_class: "paid",
      ),
    ]
  live rows = List.filled_by(outcome.parts.size, group => GridRow {
    group,
    name: outcome.parts[group].name,
    charge: outcome.parts[group].charge,
  })

  live table = data_table.table(@rows, row => "{row.group}", @columns, is_paged: false)

  <data_table.Table table={@table} label="Practice bids" cards={false}>
    view cell(row, field) {
      match field {
        "name" => "{row.name}"
        "charge" => if row.charge > 0 { <mark>{row.charge.with_commas()}</mark> } else { "0" }
        else => if @letters.find(field) is some(i) {
          <input
            aria-label="{row.name} on {field}"
            inputmode="numeric"
            autocomplete="off"
            data-never-store=""
            value={edit @typed[row.group][outcome.positions[i]]}
          />
        }
      }
    }
  </data_table.Table>
}
