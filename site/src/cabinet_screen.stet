// Every filter that the observatory owns.
import ../../src/cabinet
import ./layout { Shell }

view CabinetScreen() at "/" in Shell {
  live filters = await Server.cabinet.list()

  <title>"Cabinet"</title>
  <h1>"Cabinet"</h1>
  <ul class="list">
    for filter in @filters key filter.glass.id { <li>{filter.glass.details.name}</li> }
  </ul>
}
