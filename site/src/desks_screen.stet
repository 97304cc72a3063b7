// The planner's list of desks.
import ../../src/desks
import ./layout { Shell }

view DesksScreen() at "/desks" in Shell {
  live all_desks = await Server.desks.list()

  <title>"Desks"</title>
  <h1>"Desks"</h1>
  if @all_desks.is_empty() { <p class="empty">"No desks yet"</p> }
  <ul class="list">
    for listed in @all_desks { <li>{listed.details.name}</li> }
  </ul>
}
