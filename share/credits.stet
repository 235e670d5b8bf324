// Lab credits, which come in whole numbers.

pub const max_credits = 1_000_000_000

// A bid, a charge, an allowance or what a group has left.
pub type Credits = Int
  where 0 <= it <= max_credits, "Enter a whole number of credits, from 0 to a billion."

// One group's bids, with an amount for each candidate in the order that they're listed.
pub type Amounts = List<Credits>

// How many credits would expire, by group id. A group that would lose none is left out.
pub type Losses = Map<Text, Credits>

// Returns what expires as an allowance with this limit is given. `held` has each active group's
// credits. The form shows this, and the server takes it.
pub fn losses_under(carry_limit: Credits, held: Map<Text, Credits>) -> Losses {
  claim every id: Text {
    had = held.get(id) else 0
    had - (result.get(id) else 0) == min(had, carry_limit) and result.get(id) != 0
  }

  var losses: Losses = Map()
  for id, amount in held {
    if amount > carry_limit { losses[id] = amount - carry_limit }
  }

  losses
}
