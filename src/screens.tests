// Whether people can read what the screens show.
import calls { Seen }
import test_tabs { css }
import server/scenarios
import ../share/plans { Candidate, Plan }
import ./drafts
import ./lab { march, new_lab, six_pm, spring }
import ./main { play }
import ./schedule

test "a link in a description doesn't push the bid off a phone's screen" with scenarios, test_tabs {
  play(() => {
    lab = new_lab()
    link =
      "https://example.com/products/deposition/flexal_ii_with_remote_plasma_source_and_loadlock"
    plan = Plan {
      term: spring,
      candidates: [
        Candidate { id: 1, name: "ALD", description: link },
        Candidate { id: 2, name: "SEM" },
      ],
    }

    id = lab.director.send(Server.drafts.add(plan))
    lab.director.send(Server.schedule.open(id, Seen.of(plan), march(8), six_pm))
    tab = lab.ann.client.open_tab("/")
    tab.resize(390, 800)
    field = tab.bounding_box("Bid for ALD")
    expect field.x + field.width <= 390.0
  })
}
