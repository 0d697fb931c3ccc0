// Recording a swap that isn't on the list.
import widgets/dialog
import widgets/toasts
import ../../src/cabinet
import ../../src/cabinet { Glass }
import ../../src/schedule { Slot }
import ../../src/swaps
import ./glass { Chip }
import ./layout { Buttons, Field }

// The slot and the filters to choose from, as the technician saw them when they began. If these
// followed the server, the swap could take out a filter that someone else has just loaded, or the
// chosen filter could drop out of the list and leave "Nothing" chosen.
pub data Sighting { slot: Slot, spares: List<Glass> }

pub fn sighting_of(take slot: Slot) -> Sighting {
  filters = await Server.cabinet.list()
  spares = filters.filter(it => it.slot is none and it.glass.fault is none)
  Sighting { slot, spares: spares.map(it => copy it.glass) }
}

pub view OffPlanDialog(seen: Sighting, needed_tonight: [Text], on.close) {
  slot = seen.slot

  <dialog.Dialog aria-label="Swap off the plan" on.close={on.close()}>
    <h2>"Swap slot {slot.number} off the plan"</h2>
    <form
      key={slot.number}
      on.submit={
        // allow(unchecked-edit): the fields start blank, and the server checks what the slot holds.
        await Server.swaps.record_other(slot.number, slot.glass?.id, form)
        toasts.show("Your swap in slot {slot.number} has been recorded.", kind: :success)
        on.close()
      }
    >
      <WhatComesOut held={slot.glass} needed_tonight={needed_tonight}/>
      <label>
        "What went in?"
        <select name="load" autofocus>
          <option value="">"Nothing"</option>
          for spare in seen.spares {
            <option value={spare.id}>{spare.details.name}</option>
          }
        </select>
      </label>
      <Field label="Why?" name="reason" required autocomplete="off"/>
      <Buttons label="Record the swap" on.cancel={on.close()}/>
    </form>
  </dialog.Dialog>
}

view WhatComesOut(held: Glass?, needed_tonight: [Text]) {
  if held is some(removed) {
    <p><Chip glass={removed}/>" comes out."</p>
    if needed_tonight.has(removed.id) {
      <p class="alert warning">
        "Tonight needs {removed.details.name}. If it's damaged, take it out of service in the cabinet next, or the plan will load it again."
      </p>
    }
  } else {
    <p>"The slot is empty, so nothing comes out."</p>
  }
}
