// The first screen.
import ./layout { Shell }

view HomeScreen() at "/" in Shell {
  <title>"This round"</title>
  <h1>"No round is open"</h1>
}
