// These tests break each rule on purpose. The mutations never do, so nothing else would notice if a
// rule were weakened or removed.
import server/saved_state
import ./state { Group }

// Ann leads Etch, and Bo leads Optics.
fn sample_lab() -> State {
  var lab = State {}
  lab.groups.insert("etch", Group { name: "Etch", leader_id: "ann" })
  lab.groups.insert("optics", Group { name: "Optics", leader_id: "bo" })
  lab
}

// Returns the name of the first rule that the edit breaks, or "" if it breaks none.
fn broken_by(user_id: Str, before: State, make_edit: fn(edit State)) -> Text {
  role: Role = if user_id == "director" { :director } else { :member }
  var after = copy before, tx = saved_state.fake_tx(user_id, Moment.epoch(), role.rank())
  make_edit(edit after)
  saved_state.run_rules(before, after, edit tx)
  if tx.broken_rule is some(rule) { "{rule.text()}" } else { "" }
}

test "only a director names someone else" {
  expect broken_by(each("ann", "director"), sample_lab(), db => db.names.put("ann", "Ann")) == ""
  expect broken_by("bo", sample_lab(), db => db.names.put("ann", "Ann"))
    == "only a director names someone else"
}

test "only a director changes a group, and nobody deletes one" {
  rule = "only a director changes a group, and nobody deletes one"
  taken = Group { name: "Etch", leader_id: "cy" }
  expect broken_by("director", sample_lab(), db => db.groups.put("etch", taken)) == ""
  expect broken_by(each("ann", "cy", ""), sample_lab(), db => db.groups.put("etch", taken)) == rule
  expect broken_by("director", sample_lab(), db => db.groups.remove("etch")) == rule
}
