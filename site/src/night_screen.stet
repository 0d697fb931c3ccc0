// One night: how its filters stand, or a form to book it if it's free.
import calls
import icons { Icon }
import locale
import time
import widgets/dialog
import ../../share/booking { is_bookable }
import ../../src/account
import ../../src/cabinet { ListedFilter }
import ../../src/nights { Booking }
import ../../src/observatory
import ../../src/schedule { Report }
import ./chores { ChoreList }
import ./dates
import ./layout { Shell }
import ./moon { Moon }
import ./night_forms { BookingForm, EditNightDialog }
import ./readiness { NightCard }
import ./recorded { RecordedSwaps }
import ./wheel { Wheel }

view NightScreen(date: time.Date) at "/nights/{date}" in Shell {
  live me = await Server.account.me()
  live site = await Server.observatory.site()
  live filters = await Server.cabinet.list()
  live night = await Server.schedule.night(date)
  live slots = @site.settings.slots

  <title>{dates.short(date, @site.tonight)}</title>
  <header>
    <hgroup>
      <h1>{locale.date(date, :full)}</h1>
      <p>
        "{dates.relative(date, @site.tonight)} · "
        <Moon date={date}/>
        " A {moon.sky(date).name} night"
      </p>
    </hgroup>
    if @night is some(report) {
      if report.may_cancel { <CancelButton report={report} tonight={@site.tonight}/> }
      if report.may_edit {
        <EditButton
          booking={report.booking}
          tonight={@site.tonight}
          filters={@filters}
          slots={@slots}
        />
      }
    }
  </header>
  if @night is some(report) {
    <BookedNight report={report} tonight={@site.tonight}/>
  } else if date < @site.tonight {
    <p class="empty">"Nobody booked this night."</p>
  } else if not is_bookable(date, @site.tonight) or not @me.duties.has(:book_nights) {
    <p class="empty">"Nobody has booked this night yet."</p>
  } else if @filters.is_empty() {
    <p class="empty">"This night is free, but the day crew has to stock the cabinet first."</p>
  } else {
    <BookingForm date={date} tonight={@site.tonight} filters={@filters} slots={@slots}/>
  }
}

view CancelButton(report: Report, tonight: time.Date) {
  live decision = calls.deciding_on(report.booking)
  live whose = if report.is_mine { "your" } else { "{report.astronomer}'s" }

  <button
    on.click={
      if await dialog.confirm(
        "Cancel {@whose} night of {dates.short(report.booking.date, tonight)}?",
        detail: "Any astronomer can then book it.",
        accept: "Cancel the night",
        decline: "Keep it",
        is_destructive: true,
      ) {
        await Server.nights.cancel(@decision.seen)
      }
    }
  >
    "Cancel night"
  </button>
}

// This has the dialog too, so that an edit is forgotten once the night can't be edited.
view EditButton(booking: Booking, tonight: time.Date, filters: List<ListedFilter>, slots: Int) {
  var is_editing = false

  <button class="primary" on.click={@is_editing = true}><Icon name={icons.pencil}/>"Edit"</button>
  if @is_editing {
    <EditNightDialog
      booking={booking}
      tonight={tonight}
      filters={filters}
      slots={slots}
      on.close={@is_editing = false}
    />
  }
}

view BookedNight(report: Report, tonight: time.Date) {
  live is_coming = report.booking.date >= tonight

  <div class="with-aside">
    <div class="stack">
      <NightCard report={report} tonight={tonight}/>
      if @is_coming {
        <section>
          <h2>"Swaps planned for that afternoon"</h2>
          if not report.has_crew {
            <p class="muted">"There are none, since that day has no crew."</p>
          } else if report.chores.is_empty() {
            <p class="muted">"There are none."</p>
          }
          <ChoreList chores={report.chores} tonight={tonight} may_record={false}/>
        </section>
      }
      <RecordedSwaps date={report.booking.date}/>
    </div>
    if @is_coming {
      <aside class="card stack" aria-label="The wheel that night">
        <h2>"The wheel that night"</h2>
        <Wheel slots={report.wheel} needed={report.booking.request.filters}/>
        <p class="legend">"This is as planned, and can change as nights are booked."</p>
      </aside>
    }
  </div>
}
