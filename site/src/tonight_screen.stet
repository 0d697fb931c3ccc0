// The first screen: tonight's filters, the day crew's list, and the wheel as it is now.
import icons { Icon }
import locale
import time
import ../../src/access { Duty }
import ../../src/account
import ../../src/schedule { Report }
import ./chores { ChoreList }
import ./layout { Shell }
import ./readiness { NightCard, NightList }
import ./recorded { RecordedSwaps }
import ./wheel_now { WheelNow }

view TonightScreen() at "/" in Shell {
  live me = await Server.account.me()
  live board = await Server.schedule.board()
  live is_crew = @me.duties.has(:handle_filters)

  <title>"Tonight"</title>
  <header>
    <hgroup>
      <h1>"Tonight"</h1><p>"{locale.date(@board.date, :full)} · {@board.site_name}"</p>
    </hgroup>
    <button class="ghost wide-only" on.click={Window.print()}>
      <Icon name={icons.printer}/>"Print"
    </button>
  </header>
  <div class="with-aside">
    <div class="stack">
      if @board.tonight is some(report) {
        <NightCard report={report} tonight={@board.date}/>
        <Afternoon report={report} is_crew={@is_crew}/>
      } else if not @board.has_filters {
        <FirstSteps duties={@me.duties}/>
      } else {
        <FreeNight date={@board.date} may_book={@me.duties.has(:book_nights)}/>
      }
      <RecordedSwaps date={@board.date}/>
      <section>
        <h2>"Coming up"</h2>
        if @board.upcoming.is_empty() {
          <p class="muted">"No later night has been booked."</p>
        }
        <NightList reports={@board.upcoming} tonight={@board.date}/>
      </section>
    </div>
    <WheelNow board={@board} is_crew={@is_crew}/>
  </div>
}

view Afternoon(report: Report, is_crew: Bool) {
  <section>
    <h2>"This afternoon's swaps"</h2>
    if not report.chores.is_empty() {
      <ChoreList chores={report.chores} tonight={report.booking.date} may_record={is_crew}/>
    } else if report.needs.all(need => need.standing is :in_slot(_)) {
      <p class="alert success">"There's nothing to swap. The wheel is ready for tonight."</p>
    } else if report.needs.any(need => need.standing is :no_room) {
      <p class="alert danger">"Tonight needs more filters than the wheel has slots."</p>
    } else {
      <p class="alert danger">
        "There's nothing to swap, but tonight needs a filter that's out of service."
      </p>
    }
  </section>
}

view FirstSteps(duties: [Duty]) {
  <div class="empty">
    <Icon name={icons.aperture}/>
    <p>"The cabinet is empty. Once the day crew has stocked it, astronomers can book nights."</p>
    if duties.has(:run_observatory) {
      <a class="button" href="/settings">"Set the wheel's size and the time zone"</a>
    }
    if duties.has(:handle_filters) {
      <a class="button primary" href="/cabinet">"Stock the cabinet"</a>
    }
  </div>
}

view FreeNight(date: time.Date, may_book: Bool) {
  <div class="empty">
    <Icon name={icons.moon_star}/>
    <p>"Nobody has booked tonight, so there's nothing to swap."</p>
    if may_book { <a class="button" href="/nights/{date}">"Book tonight"</a> }
  </div>
}
