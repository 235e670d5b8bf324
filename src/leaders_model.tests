// Plays generated changes of leader on the real server, and on a plain model of NOTES.md. After
// each step it compares what was accepted, who leads, who has bid, the record and who was mailed.
import calls { Edit, Seen }
import server/scenarios { TestClient, checkpoint, wait }
import ./bids
import ./closing
import ./groups { Details, GroupName }
import ./lab { Lab, new_lab, start_round }
import ./mailbox { mail_since }
import ./main { play }
import ./people { invited }
import ./rounds
import ./schedule

// Ann, Bo and Cy begin as the leaders of groups 0, 1 and 2.
const names: List<Text> = ["ann", "bo", "cy", "di"]

type Who = Int where 0 <= it <= 3
type Which = Int where 0 <= it <= 2

type Step =
  | bid(Who)  // They try to bid for every group.
  | set_leader(Which, Who)
  | remove_leader(Which)
  | add_group(Who?)
  | disable(Who)
  | make_director(Who)
  | close_early
  | cancel_or_open

type Steps = List<Step> where it.size <= 10

data Change { group: Int, old_leader: Who?, new_leader: Who? }

type Model {
  is_open: Bool = true,
  leaders: List<Who?> = [0, 1, 2],
  have_bid: Set<Int> = Set(),
  disabled: Set<Who> = Set(),
  directors: Set<Who> = Set(),
  record: List<Change> = [],
}

// Returns whether it's allowed. A group past the last one is added.
fn Model.set_leader(edit self, group: Int, leader: Who?) -> Bool {
  old_leader: Who? = if group < @leaders.size { @leaders[group] } else { none }
  if leader != old_leader {
    if @have_bid.has(group) { return false }
    if leader is some(who) and (@leaders.has(who) or @disabled.has(who) or @directors.has(who)) {
      return false
    }

    if @is_open {
      @record.push(Change { group, old_leader, new_leader: leader })
    }
  }

  if group < @leaders.size { @leaders[group] = leader } else { @leaders.push(leader) }
  true
}

// The real lab. `round_id` is the latest round's.
type World {
  lab: Lab,
  clients: List<TestClient>,
  user_ids: List<Text>,
  group_ids: List<Text>,
  round_id: Text,
}

fn World.id_of(self, who: Who?) -> Text? { copy @user_ids[try who] }

fn World.set_leader(self, edit model: Model, group: Which, leader: Who?) {
  was = @lab.details_of(@group_ids[group])
  change = Edit.of(was, Details { ..was, leader_id: @id_of(leader) })
  reply = @lab.director.post_call(Server.groups.update(@group_ids[group], change))
  expect reply.status() == if model.set_leader(group, leader) { 200 } else { 400 }
}

fn World.act(edit self, edit model: Model, step: Step) {
  director = copy @lab.director
  match step {
    :bid(who) => for group, group_id in @group_ids {
      placing = Server.bids.place(@round_id, group_id, Edit.of([0, 0, 0], [0, 0, 0]))
      may_bid = model.is_open and model.leaders[group] == who and not model.disabled.has(who)
      status = @clients[who].post_call(placing).status()
      expect if may_bid { status == 200 } else { 400 <= status <= 403 }
      if may_bid { model.have_bid.add(group) }
    }
    :set_leader(group, who) => @set_leader(edit model, group, who)
    :remove_leader(group) => @set_leader(edit model, group, none)
    :add_group(leader) => {
      group = @group_ids.size
      name = GroupName.of("Group {group}") else panic("the name is short")
      reply = director.post_call(Server.groups.add(Details { name, leader_id: @id_of(leader) }))
      expect reply.status() == if model.set_leader(group, leader) { 200 } else { 400 }
      @group_ids = director.send(Server.groups.list()).map(it => it.id)
    }
    :disable(who) => {
      _ = director.send(Server.people.set_disabled(@user_ids[who], true))
      model.disabled.add(who)
    }
    :make_director(who) => {
      reply = director.post_call(Server.people.set_role(@user_ids[who], :director))
      expect reply.status() == if model.leaders.has(who) { 400 } else { 200 }
      if not model.leaders.has(who) { model.directors.add(who) }
    }
    :close_early => if model.is_open {
      reply = director.post_call(
        Server.closing.close_early(@round_id, Seen.of(@lab.period_of(@round_id)))
      )
      is_allowed = model.have_bid.size == model.leaders.size
      expect reply.status() == if is_allowed { 200 } else { 400 }
      for group, it in director.send(Server.groups.list()) {
        expect reply.contains(it.details.name) == not model.have_bid.has(group)
      }

      if is_allowed { (model.is_open, model.have_bid) = (false, Set()) }
    }
    :cancel_or_open => if model.is_open {
      director.send(Server.schedule.cancel(@round_id, "No budget"))
      (model.is_open, model.have_bid) = (false, Set())
    } else {
      @round_id = start_round(@lab.director)
      (model.is_open, model.record) = (true, [])
    }
  }
}

fn World.compare(self, model: Model) {
  groups = @lab.director.send(Server.groups.list())
  expect groups.map(it => it.details.leader_id) == model.leaders.map(who => @id_of(who))
  detail = @lab.director.send(Server.rounds.one(@round_id))
  expect (detail.round.stage is :open(_)) == model.is_open
  for group, it in detail.participants {
    expect it.placement?.by_name
      == if model.have_bid.has(group) { name_of(model.leaders[group]) } else { none }
  }

  expect detail.leader_changes.map(it => (it.group_name, it.old_name, it.new_name))
    == model.record.map(
      it => (Text(groups[it.group].details.name), name_of(it.old_leader), name_of(it.new_leader))
    )
}

fn name_of(who: Who?) -> Text? { copy names[try who] }

test "leaders change, are recorded and are mailed as a plain model says" (steps: Steps)
    with scenarios {
  set_time_limit(5m)
  play(() => {
    (lab, (di, di_id)) = (new_lab(), invited("di"))
    first = [copy lab.ann, copy lab.bo, copy lab.cy]
    var model = Model {}
    var world = World {
      clients: first.map(it => it.client) + [di],
      user_ids: first.map(it => it.user_id) + [di_id],
      group_ids: first.map(it => it.group_id),
      round_id: start_round(lab.director),
      lab,
    }

    for step in steps {
      (since, recorded) = (checkpoint(), model.record.size)
      world.act(edit model, step)
      wait(5s)
      world.compare(model)
      change = model.record.get(recorded)
      for who in 0..=3 {
        is_concerned = change is some(it) and (it.old_leader == who or it.new_leader == who)
        mailed = mail_since(since, to: names[who]).count(mail => mail.subject.contains("leader"))
        expect mailed == if is_concerned and not model.disabled.has(who) { 1 } else { 0 }
      }
    }
  })
}
