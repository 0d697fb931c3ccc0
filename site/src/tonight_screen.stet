// The first screen: tonight's filters, the day crew's list, and the wheel as it is now.
import icons { Icon }
import locale
import ../../src/access { Duty }
import ../../src/account
import ../../src/schedule { Board }
import ./chores { ChoreList }
import ./layout { Shell }
import ./readiness { NightCard, NightList }
import ./recorded { RecordedSwaps }
import ./wheel_now { WheelNow }

view TonightScreen() at "/" in Shell {
  live me = await Server.account.me()
  live board = await Server.schedule.board()
  live is_crew = @me.duties.has(:handle_filters)

  <title>"Tonight"</title>
  <header>
    <hgroup>
      <h1>"Tonight"</h1><p>"{locale.date(@board.date, :full)} · {@board.site_name}"</p>
    </hgroup>
    <button class="ghost wide-only" on.click={Window.print()}>
      <Icon name={icons.printer}/>"Print"
    </button>
  </header>
  <div class="with-aside">
    <div class="stack">
      if @board.tonight is some(report) {
        <NightCard report={report} tonight={@board.date}/>
      } else if not @board.has_filters {
        <FirstSteps duties={@me.duties}/>
      } else {
        <FreeNight board={@board} may_book={@me.duties.has(:book_nights)}/>
      }
      if @board.tonight is not none or not @board.chores.is_empty() or not @board.has_crew {
        <Afternoon board={@board} is_crew={@is_crew}/>
      }
      <RecordedSwaps date={@board.date} offers_undo/>
      <section>
        <h2>"Coming up"</h2>
        if @board.upcoming.is_empty() {
          <p class="muted">"No later night has been booked."</p>
        }
        <NightList reports={@board.upcoming} tonight={@board.date}/>
      </section>
    </div>
    <WheelNow board={@board} is_crew={@is_crew}/>
  </div>
}

view Afternoon(board: Board, is_crew: Bool) {
  needs = board.tonight?.needs else []

  <section>
    <h2>"This afternoon's swaps"</h2>
    if not board.has_crew {
      <p class="alert">"There's no crew until {locale.date(board.next_crew_day, :full)}."</p>
    } else if not board.chores.is_empty() {
      <ChoreList chores={board.chores} tonight={board.date} may_record={is_crew}/>
    } else if needs.all(need => need.standing is :in_slot(_)) {
      <p class="alert success">"There's nothing to swap. The wheel is ready for tonight."</p>
    } else if needs.any(need => need.standing is :no_room) {
      <p class="alert danger">"Tonight needs more filters than the wheel has slots."</p>
    } else {
      <p class="alert danger">
        "There's nothing to swap, but tonight needs a filter that's out of service."
      </p>
    }
  </section>
}

view FirstSteps(duties: [Duty]) {
  <div class="empty">
    <Icon name={icons.aperture}/>
    <p>"The cabinet is empty. Once the day crew has stocked it, astronomers can book nights."</p>
    if duties.has(:run_observatory) {
      <a class="button" href="/settings">"Set the wheel's size and the time zone"</a>
    }
    if duties.has(:handle_filters) {
      <a class="button primary" href="/cabinet">"Stock the cabinet"</a>
    }
  </div>
}

view FreeNight(board: Board, may_book: Bool) {
  <div class="empty">
    <Icon name={icons.moon_star}/>
    if board.has_crew and board.chores.is_empty() {
      <p>"Nobody has booked tonight, so there's nothing to swap."</p>
    } else {
      <p>"Nobody has booked tonight."</p>
    }
    if may_book {
      <a class="button" href="/nights/{board.date}">"Book tonight"</a>
    }
  </div>
}
