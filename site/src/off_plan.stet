// Recording a swap that isn't on the list.
import widgets/dialog
import widgets/toasts
import ../../src/cabinet
import ../../src/cabinet { Glass }
import ../../src/schedule { Board, Slot }
import ../../src/swaps
import ./dates
import ./glass { Chip }
import ./layout { Buttons, Field }

// The slot and the filters to choose from, as the technician saw them when they began. If these
// followed the server, the swap could take out a filter that someone else has just loaded, or the
// chosen filter could drop out of the list and leave "Nothing" chosen.
pub data Sighting { slot: Slot, spares: List<Glass> }

pub fn sighting_of(take slot: Slot) -> Sighting {
  filters = await Server.cabinet.list()
  spares = filters.filter(it => it.slot is none and it.glass.fault is none)
  Sighting { slot, spares: spares.map(it => copy it.glass) }
}

pub view OffPlanDialog(seen: Sighting, board: Board, on.close) {
  slot = seen.slot

  <dialog.Dialog aria-label="Swap off the plan" on.close={on.close()}>
    <h2>"Swap slot {slot.number} off the plan"</h2>
    <form
      key={slot.number}
      on.submit={
        // allow(unchecked-edit): the fields start blank, and the server checks what the slot holds.
        await Server.swaps.record_other(slot.number, slot.glass?.id, form)
        toasts.show("Your swap in slot {slot.number} has been recorded.", kind: :success)
        on.close()
      }
    >
      <WhatComesOut held={slot.glass} board={board}/>
      <label>
        "What went in?"
        <select name="load" autofocus>
          <option value="">"Nothing"</option>
          for spare in seen.spares {
            <option value={spare.id}>{spare.details.name}</option>
          }
        </select>
      </label>
      <Field label="Why?" name="reason" required autocomplete="off"/>
      <Buttons label="Record the swap" on.cancel={on.close()}/>
    </form>
  </dialog.Dialog>
}

view WhatComesOut(held: Glass?, board: Board) {
  if held is some(removed) {
    next_needed = board.slots.first_where(slot => slot.glass?.id == removed.id)?.next_needed

    <p><Chip glass={removed}/>" comes out."</p>
    if next_needed is some(date) and date < board.next_crew_day {
      night = if date == board.date { "Tonight" } else { dates.short(date, board.date) }

      <p class="alert warning">
        "{night} needs {removed.details.name}. "
        if board.has_crew {
          "If it's damaged, take it out of service in the cabinet next, or the plan will load it again."
        } else {
          "There's no crew to load it again in time."
        }
      </p>
    }
  } else {
    <p>"The slot is empty, so nothing comes out."</p>
  }
}
