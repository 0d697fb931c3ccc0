// The wheel as the log has left it, with a row for each slot.
import time
import ../../src/schedule { Board, Slot }
import ./dates
import ./glass { Chip }
import ./off_plan { OffPlanDialog, Sighting }
import ./wheel { Wheel }

pub view WheelNow(board: Board, is_crew: Bool) {
  live needed = board.tonight?.booking.request.filters else []
  var swapping: Sighting? = none

  <aside class="card stack" aria-label="The wheel now">
    <h2>"The wheel now"</h2>
    <Wheel
      slots={board.slots.map(slot => copy slot.glass)}
      needed={@needed}
      changing={board.chores.map(chore => chore.move.slot)}
    />
    <p class="legend">"Lit filters are tonight's. A dashed ring marks a swap to make."</p>
    <ul class="slots">
      for slot in board.slots {
        <li>
          <SlotContents slot={slot} tonight={board.date}/>
          if is_crew {
            <button
              class="ghost small"
              aria-label="Swap slot {slot.number} off the plan"
              on.click={@swapping = await off_plan.sighting_of(slot)}
            >
              "Swap…"
            </button>
          }
        </li>
      }
    </ul>
  </aside>
  if @swapping is some(seen) {
    <OffPlanDialog seen={seen} board={board} on.close={@swapping = none}/>
  }
}

view SlotContents(slot: Slot, tonight: time.Date) {
  <b>"{slot.number}"</b>
  <div>
    if slot.glass is some(held) {
      <Chip glass={held}/>
      <small>{when_needed(slot.next_needed, tonight)}</small>
    } else {
      <small>"Empty"</small>
    }
  </div>
}

fn when_needed(next_needed: time.Date?, tonight: time.Date) -> Text {
  date = next_needed else return "Not booked"
  if date == tonight { "Needed tonight" } else { "Needed {dates.short(date, tonight)}" }
}
