// One afternoon's list of what to remove and what to load.
import icons { Icon }
import time
import widgets/dialog
import widgets/toasts
import ../../src/cabinet { Glass }
import ../../src/schedule { Chore }
import ../../src/swaps
import ./dates
import ./glass { Chip }

pub view ChoreList(chores: [Chore], tonight: time.Date, may_record: Bool) {
  <ol class="chores">
    for chore in chores key chore.load.id {
      <li class="card">
        <span class="slot-tag"><small>"Slot "</small>"{chore.move.slot}"</span>
        if chore.remove is some(removed) {
          <div>
            <p>"Remove " <Chip glass={removed}/></p>
            <small>{why_removed(chore, tonight)}</small>
          </div>
        } else {
          <div><p>"The slot is empty"</p><small>"Nothing comes out"</small></div>
        }
        <Icon name={icons.arrow_right}/>
        <div>
          <p>"Load " <Chip glass={chore.load}/></p>
          if chore.later_night is some(date) {
            <small class="for-night">"For {dates.short(date, tonight)}"</small>
          }
          <small>{where_from(chore.load)}</small>
        </div>
        if may_record {
          <button
            class="primary"
            aria-label="Record slot {chore.move.slot}"
            on.click={record(chore.move.slot, chore)}
          >
            "Record"
          </button>
        }
      </li>
    }
  </ol>
}

fn why_removed(chore: Chore, tonight: time.Date) -> Text {
  date = chore.removed_until else return "No later night needs it"
  "Not needed until {dates.short(date, tonight)}"
}

fn where_from(glass: Glass) -> Text {
  if glass.details.shelf.is_blank() {
    "From the cabinet"
  } else {
    "From shelf {glass.details.shelf}"
  }
}

// The list can change under the pointer, and even an undone swap stays in the log, so this asks
// first. It sends the move that the question named, even if the list has changed meanwhile.
action record(slot: Int, take chore: Chore) {
  skip if running for slot

  loaded = chore.load.details.name
  question = match chore.remove {
    some(removed) => "Did you take {removed.details.name} out of slot {slot}, and load {loaded}?"
    none => "Did you find slot {slot} empty, and load {loaded}?"
  }

  if await dialog.confirm(question, accept: "Yes, record it", decline: "Not yet") {
    await Server.swaps.record_planned(chore.move)
    toasts.show("{loaded} is in slot {slot}.", kind: :success)
  }
}
