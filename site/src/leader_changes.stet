// A round's record of the leaders who were changed while it was open.
import extra/data_table
import ../../share/korean_time
import ../../src/leaders { ListedChange }

pub view LeaderChanges(changes: List<ListedChange>) {
  live columns = [
    data_table.column("group_name", "Group", sortable: false, cell_class: "wrap"),
    data_table.column("old_name", "Old leader", sortable: false, cell_class: "wrap"),
    data_table.column("new_name", "New leader", sortable: false, cell_class: "wrap"),
    data_table.column("director_name", "Changed by", sortable: false, cell_class: "wrap"),
    data_table.column("at", "When", sortable: false, cell_class: "wrap"),
  ]
  live table = data_table.table(changes, change => change.id, @columns, is_paged: false)

  <section class="leader-changes">
    <hgroup>
      <h2>"Changes of leader during this round"</h2>
      <p>"The names are as they were at the time."</p>
    </hgroup>
    <data_table.Table table={@table} label="Changes of leader">
      view cell(change, field) {
        match field {
          "old_name" => "{change.old_name else "Nobody"}"
          "new_name" => "{new_leader_in(change)}"
          "at" => "{korean_time.text(change.at)}"
          else => "{@table.cell_text(change, field)}"
        }
      }
    </data_table.Table>
  </section>
}

// Anyone can take any name, and the line mustn't then look as if nothing had changed.
fn new_leader_in(change: ListedChange) -> Text {
  name = change.new_name else return "Nobody"
  if name == change.old_name { "{name} (a different person)" } else { name }
}
