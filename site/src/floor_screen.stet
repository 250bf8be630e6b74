// The office's desks.
import ../../src/desks
import ./layout { Shell }

view FloorScreen() at "/" in Shell {
  live all_desks = await Server.desks.list()

  <h1>"Floor"</h1>
  <p>{@all_desks.size.with_noun("desk", "desks")}</p>
}
