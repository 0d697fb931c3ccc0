// The observatory's settings. For anyone but a manager, the list of time zones is refused, and they
// get the error page.
import editing { Draft }
import text_search
import widgets/combobox
import widgets/toasts
import ../../src/crew_days
import ../../src/observatory
import ./crew_forms { MarkForm, MarkList, WeekdaysForm }
import ./dates
import ./layout { Field, Shell }

view SettingsScreen() at "/settings" in Shell {
  live site = await Server.observatory.site()
  live zones = await Server.observatory.time_zones()
  live days = await Server.crew_days.list()
  var draft = Draft.of(@site.settings)

  <title>"Settings"</title>
  <header>
    <hgroup>
      <h1>"Settings"</h1>
      <p>"By these settings, tonight is {dates.short(@site.tonight, @site.tonight)}."</p>
    </hgroup>
  </header>
  <form
    class="card settings"
    edits={edit @draft}
    key={1}
    on.submit={
      await Server.observatory.update(form)
      toasts.show("The settings have been saved.", kind: :success)
    }
  >
    <Field label="Telescope's name" value={edit @draft.name} required/>
    <Field label="Slots in the wheel" type="number" value={edit @draft.slots} required/>
    <ZonePicker zone={edit @draft.time_zone} saved={@site.settings.time_zone} zones={@zones}/>
    <label>
      "The night ends at"
      <select aria-label="The night ends at" value={edit @draft.night_ends}>
        for hour in 5..=12 { <option value={hour}>"{hour}:00"</option> }
      </select>
      <small>"At this hour the day crew's list moves on to the next night."</small>
    </label>
    <footer><button class="primary">"Save"</button></footer>
  </form>
  <section class="stack">
    <h2>"Crew days"</h2>
    <WeekdaysForm days={@days}/>
    <MarkForm days={@days}/>
    <MarkList days={@days}/>
  </section>
}

view ZonePicker(edit zone: Draft<Text?>, saved: Text?, zones: [Text]) {
  var search = ""
  live matches = zones.map(option_for).filter(it => text_search.contains(it.label, @search))

  <div>
    <label for="time-zone">"Time zone"</label>
    <combobox.SelectField
      id="time-zone"
      value={edit @zone}
      saved={saved.map(option_for)}
      options={@matches}
      on.search={@search = value}
      required
    />
  </div>
}

fn option_for(zone: Text) -> combobox.Option {
  combobox.Option { value: zone, label: zone.replace("_", " ") }
}
