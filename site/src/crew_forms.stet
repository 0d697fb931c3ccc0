// The forms in which a manager says which days have a crew.
import editing { Draft }
import time
import widgets/dialog
import widgets/toasts
import ../../share/booking { days_bookable }
import ../../src/crew_days { CrewDays, Marking, Warning }
import ../../src/state { Weekday }
import ./crew_summary
import ./dates
import ./layout { Field }

pub view WeekdaysForm(days: CrewDays) {
  var draft = Draft.of(days.weekdays)

  <form
    class="card settings"
    edits={edit @draft}
    key={1}
    on.submit={
      // allow(unchecked-edit): this query saves nothing.
      warning = await Server.crew_days.warning_for_weekdays(form)
      if await confirm(warning, days.tonight) {
        await Server.crew_days.set_weekdays(warning.digest, form)
        toasts.show("The weekdays have been saved.", kind: :success)
      }
    }
  >
    <fieldset>
      <legend>"Weekdays that have a crew"</legend>
      for weekday in Weekday.all {
        <label>
          <input type="checkbox" value={weekday.name} checked={edit @draft}/>
          {crew_summary.label(weekday)}
        </label>
      }
    </fieldset>
    <footer><button>"Save the weekdays"</button></footer>
  </form>
}

pub view MarkForm(days: CrewDays) {
  live furthest = days.tonight.plus_days(days_bookable)

  <form
    class="card settings"
    on.submit={if await save_marking(days.tonight, form) { form.reset() }}
  >
    <p>"Mark a date, or up to 31 in a row. A mark overrides the weekday."</p>
    <div class="pairs">
      <Field
        label="First date"
        name="first"
        type="date"
        min={days.tonight}
        max={@furthest}
        required
      />
      <Field
        label="Last date, if several"
        name="last"
        type="date"
        min={days.tonight}
        max={@furthest}
      />
    </div>
    <label>
      "Mark as"
      <select name="has_crew" value="false">
        <option value="false">"No crew"</option>
        <option value="true">"Has a crew"</option>
        <option value="">"Unmarked, so the weekday decides"</option>
      </select>
    </label>
    <footer><button>"Save the mark"</button></footer>
  </form>
}

pub view MarkList(days: CrewDays) {
  <ul class="list settings marks">
    for run in days.marked {
      span = crew_summary.span(run, days.tonight)

      <li>
        <div>{span}<small>{crew_summary.mark(run)}</small></div>
        <button
          class="ghost small"
          aria-label="Clear {span}"
          on.click={_ = await save_marking(days.tonight, Marking {
            first: run.first,
            last: run.last,
            has_crew: none,
          })}
        >
          "Clear"
        </button>
      </li>
    }
  </ul>
}

// Returns false if the manager backs out.
fn save_marking(tonight: time.Date, marking: Marking) -> Bool {
  warning = await Server.crew_days.warning_for_marking(marking)
  if not await confirm(warning, tonight) { return false }
  await Server.crew_days.mark(warning.digest, marking)
  toasts.show("The crew days have been saved.", kind: :success)
  true
}

fn confirm(warning: Warning, tonight: time.Date) -> Bool {
  if warning.losses.is_empty() { return true }
  var lines = List<Text>()
  for loss in warning.losses {
    night = dates.short(loss.date, tonight)
    if not loss.filters.is_empty() { lines.push("{night} would lose {loss.filters.join(", ")}.") }
    if not loss.once_in_service.is_empty() {
      names = loss.once_in_service.join(", ")
      lines.push("{night} would lose {names} once filters are back in service.")
    }
  }

  await dialog.confirm(
    "Leave {warning.losses.size.with_noun("night", "nights")} short of a filter?",
    detail: lines.join("\n"),
    accept: "Change the crew days",
    decline: "Keep them",
    is_destructive: true,
  )
}
