// The forms in which an astronomer books a run of nights, or edits one.
import editing { Draft }
import time
import widgets/dialog
import widgets/toasts
import ../../src/cabinet { ListedFilter }
import ../../src/nights { Booking, Request, RunLength }
import ./choice_notes { ChoiceNotes }
import ./filter_picker { FilterPicker }
import ./layout { Buttons, Field }

pub view BookingForm(date: time.Date, tonight: time.Date, filters: List<ListedFilter>, slots: Int) {
  var draft = Draft<Request>.blank()
  var length: RunLength? = 1

  <form
    class="card booking"
    edits={edit @draft}
    key={date}
    on.submit={
      await Server.nights.book(date, form)
      toasts.show("You're booked.", kind: :success)
    }
  >
    <RequestFields
      request={edit @draft}
      date={date}
      length={@length}
      tonight={tonight}
      filters={filters}
      slots={slots}
    />
    <label>
      "Nights in a row"
      <input
        aria-label="Nights in a row"
        name="length"
        type="number"
        min="1"
        max="31"
        value={edit @length}
        required
      />
      <small>"Each gets these filters, and can be edited by itself afterward."</small>
    </label>
    <footer><button class="primary">"Book"</button></footer>
  </form>
}

pub view EditNightDialog(
  booking: Booking,
  tonight: time.Date,
  filters: List<ListedFilter>,
  slots: Int,
  on.close,
) {
  var draft = Draft.of(booking.request)

  <dialog.Dialog aria-label="Edit your night" on.close={on.close()}>
    <h2>"Edit your night"</h2>
    <form
      edits={edit @draft}
      key={booking.date}
      on.submit={
        await Server.nights.update(booking.date, form)
        on.close()
      }
    >
      <RequestFields
        request={edit @draft}
        date={booking.date}
        length={1}
        tonight={tonight}
        filters={filters}
        slots={slots}
      />
      <Buttons label="Save" on.cancel={on.close()}/>
    </form>
  </dialog.Dialog>
}

view RequestFields(
  edit request: Draft<Request>,
  date: time.Date,
  length: RunLength?,
  tonight: time.Date,
  filters: List<ListedFilter>,
  slots: Int,
) {
  live chosen = @request.filters.map(id => copy id.text())

  <Field label="What will you observe?" value={edit @request.program} required autocomplete="off"/>
  <div>
    <label for="filters">"Filters"</label>
    <FilterPicker ids={edit @request.filters} filters={filters}/>
    <small class={if @chosen.size > slots { "danger" } else { "muted" }}>
      "You've chosen {@chosen.size}, and the wheel holds {slots}."
    </small>
  </div>
  <ChoiceNotes
    chosen={@chosen}
    date={date}
    length={length}
    tonight={tonight}
    filters={filters}
    slots={slots}
  />
}
