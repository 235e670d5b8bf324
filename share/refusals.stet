// Why the server refuses something. A screen says some of these beforehand.

pub fn leader_is_kept(group_name: Str) -> Text {
  "{group_name} has bid, so it keeps its leader until the round ends."
}

// Returns none if no group is waiting.
pub fn close_is_held_up(waiting: [Text]) -> Text? {
  claim (result is none) == waiting.is_empty()

  "This round can't close early until every group has bid. It's waiting for {try listed(waiting)}."
}

// A new charge could leave a group with less than it has bid in the open round.
pub const strike_must_wait = "A winner can't be struck while a round is open."

// So could an expiry.
pub const expiry_must_wait =
  "Credits can't expire while a round is open. Wait until it ends, or raise or clear the limit."

// Names the groups that stop a step, or returns none if there aren't any.
pub fn credits_dont_allow(too_rich: [Text], too_poor: [Text]) -> Text? {
  claim (result is none) == (too_rich.is_empty() and too_poor.is_empty())

  var sentences = List<Text>()
  if listed(too_rich) is some(names) {
    sentences.push("A refund would take {names} above a billion credits.")
  }

  if listed(too_poor) is some(names) {
    sentences.push("{names} couldn't pay the new charge, even after any refund.")
  }

  if sentences.is_empty() { none } else { sentences.join(" ") }
}

// Returns none if there are no names.
fn listed(names: [Text]) -> Text? {
  last = try names.last()
  others = names[..names.size - 1]
  if others.is_empty() { last } else { "{others.join(", ")} and {last}" }
}
