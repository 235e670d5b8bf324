// What a director has to do before the lab's first round.
import icons { Icon }
import ../../src/groups
import ../../src/people

pub view FirstSteps(draft_id: Text?) {
  live everyone = Server.people.list()
  live all_groups = Server.groups.list()
  live has_members = (@everyone else []).any(person => person.role is :member)
  live has_leaders = (@all_groups else []).any(group => group.leader_name is not none)
  live has_credits = (@all_groups else []).any(group => group.credits > 0)

  <hgroup>
    <h1>"Get the lab ready"</h1>
    <p>"There are five steps to your first round."</p>
  </hgroup>
  <ol class="candidates first-steps">
    <Step number={1} title="Invite the group leaders" href="/people" is_done={@has_members}>
      "Each gets a link by email. Invite anyone else who should see the results too."
    </Step>
    <Step number={2} title="Add the research groups" href="/groups" is_done={@has_leaders}>
      "Choose the one person who bids for each."
    </Step>
    <Step number={3} title="Give the term's allowance" href="/groups" is_done={@has_credits}>
      "Every group gets the same number of credits."
    </Step>
    <Step number={4} title="List the candidates" href="/new-round" is_done={draft_id is not none}>
      "These are the instruments that the lab could buy."
    </Step>
    <Step
      number={5}
      title="Open the bidding"
      href={if draft_id is some(id) { "/rounds/{id}" } else { "/rounds" }}
      is_done={false}
    >
      "Set a deadline, and the round closes and settles itself."
    </Step>
  </ol>
}

view Step(number: Int, title: Str, href: Href, is_done: Bool, children: view()) {
  <li class.done={is_done}>
    <span class="letter">
      if is_done {
        <Icon name={icons.check}/><span class="sr-only">"Done"</span>
      } else {
        "{number}"
      }
    </span>
    <div class="about">
      <h3><a href={href}>{title}</a></h3>
      <p>children()</p>
    </div>
  </li>
}
