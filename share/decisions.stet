// The public record of a round that chose an instrument.
import ./credits { Amounts, Credits }

// One group's part in it. The names are those at the close, and a group that didn't bid has no
// `bidder` and amounts of 0.
pub data Line {
  key group_id: Text,
  group_name: Text,
  bidder: Text?,
  amounts: Amounts,
  credits_before: Credits,
  charge: Credits,
}

pub data Decision { at: Moment, was_early: Bool, winner: Size, lines: List<Line> }

pub fn bids_in(lines: [Line]) -> List<Amounts> {
  claim result.size == lines.size and every i, line in lines { identical(result[i], line.amounts) }

  lines.map(line => line.amounts)
}
