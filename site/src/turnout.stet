// Which groups have bid so far.
import icons { Icon }
import ../../share/korean_time
import ../../src/bids { Participant }

pub view Turnout(participants: List<Participant>) {
  live bid_count = participants.count(group => group.placement is not none)

  <aside class="turnout stack">
    <h2>"{@bid_count} of {participants.size.with_noun("group", "groups")} sealed"</h2>
    <progress
      aria-label="Groups that have bid"
      max={max(1, participants.size)}
      value={@bid_count}
    ></progress>
    <ul class="list">
      for group in participants {
        <li>
          <div>
            {group.name}
            <small>{group.credits.with_noun("credit", "credits")}</small>
            if group.placement is some(placement) {
              <p class="placement">"By {placement.by_name}, on {korean_time.text(placement.at)}"</p>
            }
          </div>
          if group.placement is not none {
            <span class="badge success"><Icon name={icons.lock}/>"Sealed"</span>
          } else {
            <span class="badge">"Waiting"</span>
          }
        </li>
      }
    </ul>
    <p class="muted">
      "Until the close, nobody else can see a leader's amounts, not even the director. Then everyone sees them all. If totals tie, the candidate that's listed first wins."
    </p>
  </aside>
}
