// The first screen.
import ./layout { Shell }

view HomeScreen() at "/" in Shell {
  <h1>"Rounds"</h1>
  <p class="empty">"No round is open right now."</p>
}
