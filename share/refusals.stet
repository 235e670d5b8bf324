// Why the server refuses something, where a screen says so beforehand.

pub fn leader_is_kept(group_name: Str) -> Text {
  "{group_name} has bid, so it keeps its leader until the round ends."
}
