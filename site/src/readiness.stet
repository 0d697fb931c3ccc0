// Tells an astronomer whether a night's filters are in place.
import time
import ../../src/schedule { Need, Report, Standing }
import ./dates
import ./glass { Chip }

pub view NightCard(report: Report, tonight: time.Date) {
  <article class="card stack night">
    <header class="row">
      <hgroup>
        <h2><a href="/nights/{report.booking.date}">{report.booking.request.program}</a></h2>
        <p>
          if report.is_mine { "Your night" } else { {report.astronomer} }
        </p>
      </hgroup>
      <ReadinessBadge needs={report.needs}/>
    </header>
    <NeedList needs={report.needs} tonight={tonight}/>
  </article>
}

// A night is labeled for its most pressing filter.
pub view ReadinessBadge(needs: [Need]) {
  in_place = needs.count(need => need.standing is :in_slot(_))

  match needs.max_by(need => urgency(need.standing))?.standing {
    some(:night_is_over) => <span class="badge">"Over"</span>
    some(:no_room | :no_crew) => <span class="badge danger">"Short of a filter"</span>
    some(:out_of_service) => <span class="badge danger">"Filter out of service"</span>
    some(:due(_) | :out_and_back(_)) => <span class="badge warning">
      "{in_place} of {needs.size} in place"
    </span>
    some(:in_slot(_)) | none => <span class="badge success">"Filters in place"</span>
  }
}

// No room and no crew share a label, but not a rank. A night with no room is always called short,
// since a repair wouldn't make room. A filter that only lacks a crew can still be loaded off the
// plan, so one that's out of service comes ahead of it.
table urgency(standing: Standing) -> Int {
  :night_is_over              => 5
  :no_room                    => 4
  :out_of_service             => 3
  :no_crew                    => 2
  :due(_) or :out_and_back(_) => 1
  :in_slot(_)                 => 0
}

view NeedList(needs: [Need], tonight: time.Date) {
  <ul class="needs">
    for need in needs key need.glass.id {
      <li>
        <Chip glass={need.glass}/><span class={tone(need.standing)}>{words(need, tonight)}</span>
      </li>
    }
  </ul>
}

table tone(standing: Standing) -> Literal {
  :in_slot(_)                             => "status success"
  :due(_) or :out_and_back(_)             => "status warning"
  :out_of_service or :no_room or :no_crew => "status danger"
  :night_is_over                          => "muted"
}

fn words(need: Need, tonight: time.Date) -> Text {
  match need.standing {
    :in_slot(slot) => "In slot {slot}"
    :due(date) => if date == tonight {
      "Goes in today"
    } else {
      "Goes in {dates.short(date, tonight)}"
    }
    :out_and_back(date) => "Out, then back {dates.short(date, tonight)}"
    :out_of_service => "Out of service: {need.glass.fault else ""}"
    :no_room => "No room in the wheel"
    :no_crew => "No crew to load it"
    :night_is_over => glass.wavelength(need.glass.details)
  }
}

pub view Chips(needs: [Need]) {
  <span class="chips">
    for need in needs key need.glass.id { <Chip glass={need.glass}/> }
  </span>
}

pub view NightList(reports: [Report], tonight: time.Date) {
  <ul class="list nights">
    for report in reports key report.booking.date {
      date = report.booking.date

      <li>
        <div>
          <a href="/nights/{date}">{dates.short(date, tonight)}</a>
          <small>"{astronomer(report)} · {report.booking.request.program}"</small>
        </div>
        <Chips needs={report.needs}/>
        <ReadinessBadge needs={report.needs}/>
      </li>
    }
  </ul>
}

pub fn astronomer(report: Report) -> Text {
  if report.is_mine { "You" } else { report.astronomer }
}
