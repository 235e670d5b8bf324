// Whether people can read what the screens show.
import calls { Seen }
import test_tabs { css }
import server/scenarios
import ../share/plans { Candidate, Plan }
import ./drafts
import ./lab { fall, march, new_lab, six_pm, spring }
import ./ledger
import ./main { play }
import ./schedule

test "a link in a description doesn't push the bid off a phone's screen" with scenarios, test_tabs {
  play(() => {
    lab = new_lab()
    link =
      "https://example.com/products/deposition/flexal_ii_with_remote_plasma_source_and_loadlock"
    plan = Plan {
      term: spring,
      candidates: [
        Candidate { id: 1, name: "ALD", description: link },
        Candidate { id: 2, name: "SEM" },
      ],
    }

    id = lab.director.send(Server.drafts.add(plan))
    lab.director.send(Server.schedule.open(id, Seen.of(plan), march(8), six_pm))
    tab = lab.ann.client.open_tab("/")
    tab.resize(390, 800)
    field = tab.bounding_box("Bid for ALD")
    expect field.x + field.width <= 390.0
  })
}

test "a bid of five digits can be read when its round is replayed" with scenarios, test_tabs {
  play(() => {
    lab = new_lab()
    lab.director.send(Server.ledger.give_allowance(fall, 50_000))
    id = lab.open_round()
    lab.ann.bid(id, [25_000, 0, 0])
    lab.close(id)
    tab = lab.ann.client.open_tab("/rounds/{id}/what-if")
    expect tab.value("Etch on A") == "25000" and not tab.overflows_horizontally("Etch on A")
  })
}
