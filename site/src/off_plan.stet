// Recording a swap that isn't on the list.
import widgets/dialog
import widgets/toasts
import ../../src/cabinet
import ../../src/cabinet { Glass }
import ../../src/schedule { Slot }
import ../../src/swaps
import ./glass { Chip }
import ./layout { Buttons, Field }

// `slot` has to stay as the technician saw it when they opened this. If it followed the server,
// their swap could take out a filter that someone else has just loaded.
pub view OffPlanDialog(slot: Slot, is_needed_tonight: Bool, on.close) {
  live filters = Server.cabinet.list()
  live on_shelves = (@filters else []).filter(it => it.slot is none and it.glass.fault is none)

  <dialog.Dialog aria-label="Swap off the plan" on.close={on.close()}>
    <h2>"Swap slot {slot.number} off the plan"</h2>
    <form
      key={slot.number}
      on.submit={
        await Server.swaps.record_other(slot.number, slot.glass?.id, form)
        toasts.show("Your swap in slot {slot.number} has been recorded.", kind: :success)
        on.close()
      }
    >
      <WhatComesOut held={slot.glass} is_needed_tonight={is_needed_tonight}/>
      <label>
        "What went in?"
        <select name="load" autofocus>
          <option value="">"Nothing"</option>
          for listed in @on_shelves key listed.glass.id {
            <option value={listed.glass.id}>{listed.glass.details.name}</option>
          }
        </select>
      </label>
      <Field label="Why?" name="reason" required autocomplete="off"/>
      <Buttons label="Record the swap" on.cancel={on.close()}/>
    </form>
  </dialog.Dialog>
}

view WhatComesOut(held: Glass?, is_needed_tonight: Bool) {
  if held is some(removed) {
    <p><Chip glass={removed}/>" comes out."</p>
    if is_needed_tonight {
      <p class="alert warning">
        "Tonight needs {removed.details.name}. If it's damaged, take it out of service in the cabinet next, or the plan will load it again."
      </p>
    }
  } else {
    <p>"The slot is empty, so nothing comes out."</p>
  }
}
