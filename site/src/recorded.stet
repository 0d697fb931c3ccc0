// Swaps that have been made.
import locale
import time
import widgets/dialog
import widgets/toasts
import ../../src/logbook { Entry, LoggedFilter }
import ../../src/swaps
import ./dates
import ./glass { Chip }
import ./layout { Buttons }

pub view RecordedSwaps(date: time.Date, offers_undo: Bool = false) {
  live recorded = Server.logbook.of_night(date)
  var undoing: Entry? = none

  if @recorded is some(entries) and not entries.is_empty() {
    <section>
      <h2>"Swaps recorded"</h2>
      <ul class="list recorded">
        for entry in entries {
          <li>
            <div>
              <span class.undone={entry.undone is not none}>
                "Slot {entry.slot}: " <Exchange removed={entry.removed} loaded={entry.loaded}/>
              </span>
              if entry.reason is some(reason) { <small>"Off the plan: {reason}"</small> }
              <UndoNote entry={entry}/>
            </div>
            <span class="muted">"{entry.technician}, {dates.clock(entry.clock)}"</span>
            if offers_undo and entry.may_undo {
              <button
                class="small"
                aria-label="Undo the swap in slot {entry.slot}"
                on.click={@undoing = entry}
              >
                "Undo"
              </button>
            }
          </li>
        }
      </ul>
    </section>
  }
  if @undoing is some(entry) { <UndoDialog entry={entry} on.close={@undoing = none}/> }
}

// `dialog.confirm` withdraws its question if the button goes. This stays, so that someone who's too
// late is told why.
view UndoDialog(entry: Entry, on.close) {
  <dialog.Dialog aria-label="Undo a swap" on.close={on.close()}>
    <h2>"Undo the swap in slot {entry.slot}?"</h2>
    <form
      key={entry.number}
      on.submit={
        await Server.swaps.undo(entry.number)
        toasts.show("The swap in slot {entry.slot} has been undone.", kind: :success)
        on.close()
      }
    >
      if entry.removed is some(filter) {
        <p>"Slot {entry.slot} will hold " <Chip glass={filter.glass}/>" again."</p>
      } else {
        <p>"Slot {entry.slot} will be empty again."</p>
      }
      <Buttons label="Undo the swap" on.cancel={on.close()}/>
    </form>
  </dialog.Dialog>
}

pub view Exchange(removed: LoggedFilter?, loaded: LoggedFilter?) {
  if removed is some(filter) { <Chip glass={filter.glass} label={filter.name}/>" out" }
  if removed is not none and loaded is not none { ", " }
  if loaded is some(filter) { <Chip glass={filter.glass} label={filter.name}/>" in" }
}

// It's blank unless the swap has been undone. A night runs past midnight, so that may have been on
// the next day.
pub view UndoNote(entry: Entry) {
  if entry.undone is some(undone) {
    <small class="undo-note">
      "Undone by {undone.name}"
      if undone.date != entry.date { " on {locale.date(undone.date)}" }
      " at {dates.clock(undone.clock)}"
    </small>
  }
}
