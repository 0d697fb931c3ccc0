// A month of nights, booked and free, and the user's own coming ones.
import icons { Icon }
import locale
import time
import ../../share/booking { is_bookable }
import ../../src/account
import ../../src/schedule { Calendar, Report }
import ./layout { Shell }
import ./moon { Moon }
import ./readiness { Chips, NightList }

view CalendarScreen(month: time.Date? = none) at "/nights" in Shell {
  live me = await Server.account.me()
  live calendar = await Server.schedule.calendar(month)
  live may_book = @me.duties.has(:book_nights)

  <title>"Nights"</title>
  <header>
    <hgroup>
      <h1>{locale.date(@calendar.first, :month_and_year)}</h1>
      <p>
        "{@calendar.reports.size.with_noun("night", "nights")} booked."
        if @may_book { " Choose a free one to book it." }
      </p>
    </hgroup>
    <nav class="row" aria-label="Months">
      <MonthLink
        first={@calendar.first.plus_months(-1)}
        label="Previous month"
        icon={icons.chevron_left}
      />
      <a class="button" href="/nights">"This month"</a>
      <MonthLink
        first={@calendar.first.plus_months(1)}
        label="Next month"
        icon={icons.chevron_right}
      />
    </nav>
  </header>
  <Month calendar={@calendar} may_book={@may_book}/>
  if @may_book or not @calendar.mine.is_empty() {
    <section class="mine">
      <h2>"Your coming nights"</h2>
      if @calendar.mine.is_empty() { <p class="muted">"You haven't booked any."</p> }
      <NightList reports={@calendar.mine} tonight={@calendar.tonight}/>
    </section>
  }
}

view MonthLink(first: time.Date?, label: Str, icon: icons.Drawing) {
  if first is some(date) {
    <a class="button icon" href="/nights?month={date}" aria-label={label}><Icon name={icon}/></a>
  }
}

view Month(calendar: Calendar, may_book: Bool) {
  live first = calendar.first

  <ol class="month" style.--first-column="{@first.weekday()}">
    for date in @first.through(@first.year_month().last_day()) key date {
      <Day
        date={date}
        tonight={calendar.tonight}
        report={calendar.reports.first_where(report => report.booking.date == date)}
        lacks_crew={calendar.without_crew.has(date)}
        may_book={may_book}
      />
    }
  </ol>
}

view Day(
  date: time.Date,
  tonight: time.Date,
  report: read Report?,
  lacks_crew: Bool,
  may_book: Bool,
) {
  <li
    class.past={date < tonight}
    class.booked={report is not none}
    class.own={report?.is_mine == true}
  >
    <a href="/nights/{date}" aria-current={if date == tonight { "date" }}>
      <span class="date">
        <span><b>"{date.day}"</b>" {locale.date(date, :short_weekday)}"</span>
        <Moon date={date}/>
      </span>
      if report is some(booked) {
        <span class="who">{readiness.astronomer(booked)}</span>
        <Chips needs={booked.needs}/>
      } else if may_book and is_bookable(date, tonight) {
        <span class="offer">"Book"</span>
      }
      if lacks_crew { <span class="badge no-crew">"No crew"</span> }
    </a>
  </li>
}
