// The first screen.
import icons { Icon }
import ./layout { Shell }

view HomeScreen() at "/" in Shell {
  <div class="empty">
    <Icon name={icons.moon_star}/>
    <h1>"You aren't at a desk yet"</h1>
    <p>"Ask your planner to add you to one. You can then ask for your iftar breaks here."</p>
  </div>
}
