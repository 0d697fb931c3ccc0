// Says which days have no crew.
import time
import ../../src/crew_days { CrewDays, Marked }
import ../../src/state { Weekday }
import ./dates

// With a crew on every day, this shows nothing.
pub view CrewSummary(days: CrewDays) {
  weekdays_off = Weekday.all.filter(weekday => not days.weekdays.has(weekday))

  if not weekdays_off.is_empty() or not days.marked.is_empty() {
    <ul class="crew-summary" aria-label="Crew days">
      if not weekdays_off.is_empty() {
        <li><b>"No crew: "</b>{weekdays_off.map(weekday => "{label(weekday)}s").join(", ")}</li>
      }
      for run in days.marked {
        <li><b>"{mark(run)}: "</b>{span(run, days.tonight)}</li>
      }
    </ul>
  }
}

pub fn label(weekday: Weekday) -> Text { weekday.name[..1].upper_ascii() + weekday.name[1..] }

pub fn mark(run: Marked) -> Str {
  if run.has_crew { "Has a crew" } else { "No crew" }
}

pub fn span(run: Marked, tonight: time.Date) -> Text {
  first = dates.short(run.first, tonight)
  if run.last == run.first { first } else { "{first} to {dates.short(run.last, tonight)}" }
}
