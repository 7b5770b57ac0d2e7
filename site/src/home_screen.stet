// The first screen, which says what's being played.
import ../../src/systems
import ./layout { Shell }

view HomeScreen() at "/" in Shell {
  live listed = await Server.systems.list()

  <h1>"What's being played"</h1>
  <ul class="list">
    for system in @listed { <li>{system.details.name}</li> }
  </ul>
}
