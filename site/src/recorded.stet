// Swaps that have been made.
import locale
import time
import ../../src/logbook { Entry, LoggedFilter }
import ./dates
import ./glass { Chip }

pub view RecordedSwaps(date: time.Date) {
  live recorded = Server.logbook.of_night(date)

  if @recorded is some(entries) and not entries.is_empty() {
    <section>
      <h2>"Swaps recorded"</h2>
      <ul class="list recorded">
        for entry in entries {
          <li>
            <div>
              <span class.undone={entry.undone is not none}>
                "Slot {entry.slot}: " <Exchange removed={entry.removed} loaded={entry.loaded}/>
              </span>
              if entry.reason is some(reason) { <small>"Off the plan: {reason}"</small> }
              <UndoNote entry={entry}/>
            </div>
            <span class="muted">"{entry.technician}, {dates.clock(entry.clock)}"</span>
          </li>
        }
      </ul>
    </section>
  }
}

pub view Exchange(removed: LoggedFilter?, loaded: LoggedFilter?) {
  if removed is some(filter) { <Chip glass={filter.glass} label={filter.name}/>" out" }
  if removed is not none and loaded is not none { ", " }
  if loaded is some(filter) { <Chip glass={filter.glass} label={filter.name}/>" in" }
}

// It's blank unless the swap has been undone. A night runs past midnight, so that may have been on
// the next day.
pub view UndoNote(entry: Entry) {
  if entry.undone is some(undone) {
    <small class="undo-note">
      "Undone by {undone.name}"
      if undone.date != entry.date { " on {locale.date(undone.date)}" }
      " at {dates.clock(undone.clock)}"
    </small>
  }
}
