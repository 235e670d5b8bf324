// A round's result, with the reasoning behind it and the credits that it left.
import fields
import icons { Icon }
import locale
import extra/data_table
import ../../share/decisions { Decision, Line }
import ../../share/korean_time
import ../../share/plans { Candidate }
import ../../share/terms
import ../../src/rounds { Round }
import ./outcome
import ./reasoning { Reruns, TotalsChart }

pub view DecidedRound(round: Round, decision: Decision, own_group_id: Text?) {
  live result =
    outcome.of(round.plan.candidates.map(candidate => candidate.name), outcome.bidders_in(decision))

  <header>
    <hgroup>
      <h1>"{terms.name(round.plan.term)} " <span class="badge primary">"Decided"</span></h1>
      <p>
        if decision.was_early { "The director closed it early, on " } else { "It closed on " }
        "{korean_time.text(decision.at)}."
      </p>
    </hgroup>
    <a class="button" href="/rounds/{round.id}/what-if">"Try other bids"</a>
  </header>
  <div class="winner-card">
    <Winner candidate={round.plan.candidates[decision.winner]} lines={decision.lines}/>
    if decision.lines.first_where(line => line.group_id == own_group_id) is some(own) {
      <OwnCharge line={own}/>
    }
  </div>
  <section>
    <hgroup>
      <h2>"1. The highest total wins"</h2>
      <p class="margin">{@result.summary()}</p>
    </hgroup>
    <TotalsChart outcome={@result}/>
  </section>
  <section>
    <hgroup>
      <h2>"2. The choice is rerun without each group"</h2>
      <p>
        "If the winner changes, that group pays what the others gave up. The outlines show the bids that were taken out."
      </p>
    </hgroup>
    <Reruns outcome={@result}/>
  </section>
  <section>
    <h2>"3. Every bid, and the credits that were left"</h2>
    <BidTable decision={decision} candidate_count={round.plan.candidates.size}/>
  </section>
}

view Winner(candidate: Candidate, lines: List<Line>) {
  live payers = lines.filter(line => line.charge > 0).map(line => line.group_name)

  <div class="about">
    <p class="eyebrow"><Icon name={icons.trophy}/>"The lab's choice"</p>
    <h2>{candidate.name}</h2>
    if not candidate.description.is_blank() { <p class="muted">{candidate.description}</p> }
    <p class="payers">
      if @payers.is_empty() {
        "Nobody pays for it."
      } else {
        <mark>{locale.list(@payers)}</mark>
        " tipped it, and paid {lines.sum(line => line.charge).with_noun("credit", "credits")}"
        if @payers.size > 1 { " in all." } else { "." }
      }
    </p>
  </div>
}

view OwnCharge(line: Line) {
  <dl class="own-charge">
    <dt>"Your group paid"</dt>
    <dd>{line.charge.with_commas()}</dd>
    <dd class="muted">"That left {(line.credits_before - line.charge).with_commas()}"</dd>
  </dl>
}

data BidRow { position: Int, name: Text, before: Int, paid: Int, left: Int }

BidRow is fields.Fields

view BidTable(decision: Decision, candidate_count: Size) {
  live letters = plans.letters(candidate_count)
  live columns = [data_table.column("name", "Group")]
    + @letters.map(
      letter => data_table.column(
        letter,
        "Bid on {letter}",
        numeric: true,
        cell_class: "bid",
        has_data: false,
      )
    )
    + [
      data_table.column("before", "Had", cell_class: "before"),
      data_table.column("paid", "Paid", cell_class: "paid"),
      data_table.column("left", "Left", cell_class: "left"),
    ]
  live rows = List.filled_by(decision.lines.size, i => row_of(i, decision.lines[i]))
  live table = data_table.table(@rows, row => "{row.position}", @columns, is_paged: false)

  <data_table.Table table={@table} label="Bids and credits">
    view cell(row, field) {
      line = decision.lines[row.position]
      match field {
        "name" => <div class="bidder">
          <a href="/groups/{line.group_id}">{line.group_name}</a>
          <small class="muted">{line.bidder else "Didn't bid"}</small>
        </div>
        "before" => "{row.before.with_commas()}"
        "paid" => if row.paid > 0 { <mark>{row.paid.with_commas()}</mark> } else { "0" }
        "left" => <strong>{row.left.with_commas()}</strong>
        else => if @letters.find(field) is some(i) {
          <span class.muted={i != decision.winner}>{line.amounts[i].with_commas()}</span>
        }
      }
    }
  </data_table.Table>
}

fn row_of(position: Int, line: Line) -> BidRow {
  (before, paid) = (line.credits_before, line.charge)
  BidRow { position, name: line.group_name, before, paid, left: before - paid }
}
