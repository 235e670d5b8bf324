// The first screen has the round that's open, or else the last one to end.
import ../../src/account
import ../../src/rounds
import ./layout { Shell }
import ./round_screen { RoundView }

view HomeScreen() at "/" in Shell {
  live me = await Server.account.profile()
  live current = await Server.rounds.current()

  <title>"This round"</title>
  if @current is some(detail) {
    <RoundView key={detail.round.id} detail={detail} me={@me}/>
  } else {
    <h1>"No round is open"</h1>
  }
}
