// Where a round stands, in a word or two.
import ../../share/terms
import ../../src/rounds { Round, Stage }

pub table Status    | label: Str          | tone: Literal {
  draft             | "Draft"             | "warning"
  open              | "Open"              | "success"
  awaiting_purchase | "Awaiting purchase" | "primary"
  bought            | "Bought"            | "success"
  set_aside         | "Set aside"         | ""
  lapsed            | "No bids"           | ""
  canceled          | "Canceled"          | ""
}

pub fn of(stage: Stage) -> Status {
  match stage {
    :draft => :draft
    :open(_) => :open
    :decided(decision) => match decision.status() {
      :awaiting_purchase => :awaiting_purchase
      :bought(_) => :bought
      :set_aside => :set_aside
    }
    :lapsed(_) => :lapsed
    :canceled(_) => :canceled
  }
}

pub view StatusBadge(status: Status) { <span class="badge {status.tone}">{status.label}</span> }

pub view RoundHeading(round: Round) {
  <h1>"{terms.name(round.plan.term)} " <StatusBadge status={of(round.stage)}/></h1>
}

// Draws its children only while the lab has an open round.
pub view WhileRoundIsOpen(children: view()) {
  live current = Server.rounds.current()

  if @current is some(some(detail)) and detail.round.stage is :open(_) { children() }
}
