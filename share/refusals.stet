// Why the server refuses something, where a screen says so beforehand.

pub fn leader_is_kept(group_name: Str) -> Text {
  "{group_name} has bid, so it keeps its leader until the round ends."
}

// Returns none if no group is waiting.
pub fn close_is_held_up(waiting: [Text]) -> Text? {
  claim (result is none) == waiting.is_empty()

  "This round can't close early until every group has bid. It's waiting for {try listed(waiting)}."
}

// Returns none if there are no names.
pub fn listed(names: [Text]) -> Text? {
  last = try names.last()
  others = names[..names.size - 1]
  if others.is_empty() { last } else { "{others.join(", ")} and {last}" }
}
