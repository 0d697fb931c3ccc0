// Tells an astronomer whether a night's filters are in place.
import time
import ../../src/schedule { Need, Report, Standing }
import ./dates
import ./glass { Chip }

pub view NightCard(report: Report, tonight: time.Date) {
  <article class="card stack night">
    <header class="row">
      <hgroup>
        <h2><a href="/nights/{report.booking.date}">{report.booking.request.program}</a></h2>
        <p>
          if report.is_mine { "Your night" } else { {report.astronomer} }
        </p>
      </hgroup>
      <ReadinessBadge needs={report.needs}/>
    </header>
    <NeedList needs={report.needs} tonight={tonight}/>
  </article>
}

pub view ReadinessBadge(needs: [Need]) {
  in_place = needs.count(need => need.standing is :in_slot(_))

  if needs.any(need => need.standing is :night_is_over) {
    <span class="badge">"Over"</span>
  } else if needs.any(need => need.standing is :no_room) {
    <span class="badge danger">"Short of a filter"</span>
  } else if needs.any(need => need.standing is :out_of_service) {
    <span class="badge danger">"Filter out of service"</span>
  } else if needs.any(need => need.standing is :no_crew) {
    <span class="badge danger">"Short of a filter"</span>
  } else if in_place == needs.size {
    <span class="badge success">"Filters in place"</span>
  } else {
    <span class="badge warning">"{in_place} of {needs.size} in place"</span>
  }
}

view NeedList(needs: [Need], tonight: time.Date) {
  <ul class="needs">
    for need in needs key need.glass.id {
      <li>
        <Chip glass={need.glass}/><span class={tone(need.standing)}>{words(need, tonight)}</span>
      </li>
    }
  </ul>
}

table tone(standing: Standing) -> Literal {
  :in_slot(_)                             => "status success"
  :due(_) or :out_and_back(_)             => "status warning"
  :out_of_service or :no_room or :no_crew => "status danger"
  :night_is_over                          => "muted"
}

fn words(need: Need, tonight: time.Date) -> Text {
  match need.standing {
    :in_slot(slot) => "In slot {slot}"
    :due(date) => if date == tonight {
      "Goes in today"
    } else {
      "Goes in {dates.short(date, tonight)}"
    }
    :out_and_back(date) => "Out, then back {dates.short(date, tonight)}"
    :out_of_service => "Out of service: {need.glass.fault else ""}"
    :no_room => "No room in the wheel"
    :no_crew => "No crew to load it"
    :night_is_over => glass.wavelength(need.glass.details)
  }
}

pub view Chips(needs: [Need]) {
  <span class="chips">
    for need in needs key need.glass.id { <Chip glass={need.glass}/> }
  </span>
}

pub view NightList(reports: [Report], tonight: time.Date) {
  <ul class="list nights">
    for report in reports key report.booking.date {
      date = report.booking.date

      <li>
        <div>
          <a href="/nights/{date}">{dates.short(date, tonight)}</a>
          <small>"{astronomer(report)} · {report.booking.request.program}"</small>
        </div>
        <Chips needs={report.needs}/>
        <ReadinessBadge needs={report.needs}/>
      </li>
    }
  </ul>
}

pub fn astronomer(report: Report) -> Text {
  if report.is_mine { "You" } else { report.astronomer }
}
