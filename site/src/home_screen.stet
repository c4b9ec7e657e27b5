// The first screen, where a gardener chooses their region.
import ./layout { Shell }

view HomeScreen() at "/" in Shell {
  <h1>"Where do you garden?"</h1>
  <p class="empty">"No catalog has been released yet."</p>
}
