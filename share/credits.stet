// Lab credits, which come in whole numbers.

pub const max_credits = 1_000_000_000

// A bid, a charge, an allowance or what a group has left.
pub type Credits = Int
  where 0 <= it <= max_credits, "Enter a whole number of credits, from 0 to a billion."

// One group's bids, with an amount for each candidate in the order that they're listed.
pub type Amounts = List<Credits>

// Returns how many of a group's credits expire as an allowance with this limit is given.
pub fn expiring(held: Credits, carry_limit: Credits) -> Credits {
  claim held - result == min(held, carry_limit)

  if held > carry_limit { held - carry_limit } else { 0 }
}
