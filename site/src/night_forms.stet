// The forms in which an astronomer books a run of nights, or edits one.
import editing { Draft }
import text_search
import time
import widgets/combobox
import widgets/dialog
import widgets/toasts
import ../../share/looks
import ../../src/cabinet { ListedFilter }
import ../../src/nights { Booking, Miss, Request, RunLength }
import ../../src/state { FilterList }
import ./dates
import ./glass { Chip }
import ./layout { Buttons, Field }

pub view BookingForm(date: time.Date, tonight: time.Date, filters: List<ListedFilter>, slots: Int) {
  var draft = Draft<Request>.blank()
  var length: RunLength? = 1

  <form
    class="card booking"
    edits={edit @draft}
    key={date}
    on.submit={
      await Server.nights.book(date, form)
      toasts.show("You're booked.", kind: :success)
    }
  >
    <RequestFields
      request={edit @draft}
      date={date}
      length={@length}
      tonight={tonight}
      filters={filters}
      slots={slots}
    />
    <label>
      "Nights in a row"
      <input
        aria-label="Nights in a row"
        name="length"
        type="number"
        min="1"
        max="31"
        value={edit @length}
        required
      />
      <small>"Each gets these filters, and can be edited by itself afterward."</small>
    </label>
    <footer><button class="primary">"Book"</button></footer>
  </form>
}

pub view EditNightDialog(
  booking: Booking,
  tonight: time.Date,
  filters: List<ListedFilter>,
  slots: Int,
  on.close,
) {
  var draft = Draft.of(booking.request)

  <dialog.Dialog aria-label="Edit your night" on.close={on.close()}>
    <h2>"Edit your night"</h2>
    <form
      edits={edit @draft}
      key={booking.date}
      on.submit={
        await Server.nights.update(booking.date, form)
        on.close()
      }
    >
      <RequestFields
        request={edit @draft}
        date={booking.date}
        length={1}
        tonight={tonight}
        filters={filters}
        slots={slots}
      />
      <Buttons label="Save" on.cancel={on.close()}/>
    </form>
  </dialog.Dialog>
}

view RequestFields(
  edit request: Draft<Request>,
  date: time.Date,
  length: RunLength?,
  tonight: time.Date,
  filters: List<ListedFilter>,
  slots: Int,
) {
  live chosen = @request.filters.map(id => copy id.text())
  live faulty = filters.filter(it => @chosen.has(it.glass.id) and it.glass.fault is not none)
  live usable = filters.filter(it => @chosen.has(it.glass.id) and it.glass.fault is none)

  <Field label="What will you observe?" value={edit @request.program} required autocomplete="off"/>
  <div>
    <label for="filters">"Filters"</label>
    <FilterPicker ids={edit @request.filters} filters={filters}/>
    <small class={if @chosen.size > slots { "danger" } else { "muted" }}>
      "You've chosen {@chosen.size}, and the wheel holds {slots}."
    </small>
  </div>
  for listed in @faulty key listed.glass.id {
    <p class="alert warning">
      "{listed.glass.details.name} is out of service: {listed.glass.fault else ""}"
    </p>
  }

  // The server refuses a filter that's been deleted. The plan skips one that's out of service,
  // which would make it look free.
  if FilterList.of(@chosen) is some(ids)
      and ids.size <= slots
      and @usable.size + @faulty.size == ids.size
      and length is some(nights) {
    <Misses date={date} length={nights} tonight={tonight} ids={ids} filters={filters}/>
    if @faulty.is_empty() { <Cost date={date} length={nights} ids={ids}/> }
  }
}

// Enter picks the first option, and MultiSelect leaves out those that are chosen. So a chosen
// filter whose name is typed again is offered with this value, which adds nothing.
const chosen_already = "chosen already"

view FilterPicker(edit ids: Draft<FilterList>, filters: List<ListedFilter>) {
  var search = ""
  live chosen = @ids.map(id => copy id.text())

  <combobox.MultiSelect
    id="filters"
    placeholder="Type or choose"
    form-part={edit @ids}
    form-problem={if not @search.is_blank() { "Choose a filter or clear the text." }}
    chosen={@chosen.map(id => option_for(filters, id))}
    options={offered(filters, @chosen, @search)}
    on.search={@search = value}
    on.change={
      @ids.clear()
      for option in value {
        if option.value != chosen_already { @ids.push(Draft.of(option.value)) }
      }
    }
  >
    view row(option) {
      if option.value == chosen_already {
        <span class="muted">"{option.label} is already chosen"</span>
      } else if find(filters, option.value) is some(listed) {
        <FilterChoice listed={listed}/>
      }
    }
  </combobox.MultiSelect>
}

// The filter whose whole name was typed comes first, and then those that have it as a part.
fn offered(filters: [ListedFilter], chosen: [Text], typed: Str) -> List<combobox.Option> {
  all = filters.map(it => combobox.Option { value: it.glass.id, label: it.glass.details.name })
  matches = all.filter(it => text_search.contains(it.label, typed))

  // An earlier release may have saved two names that look the same.
  key = looks.key(typed)
  named = all.first_where(it => it.label == typed)
    else all.first_where(it => looks.key(it.label) == key)
    else return matches

  value = if chosen.has(named.value) { chosen_already } else { named.value }
  [combobox.Option { ..named, value }] + matches.filter(it => it != named)
}

view Misses(
  date: time.Date,
  length: RunLength,
  tonight: time.Date,
  ids: FilterList,
  filters: [ListedFilter],
) {
  live misses = Server.nights.missed_filters(date, ids, length)

  for i, miss in @misses else [] key i {
    <p class="alert warning" role="status">
      {words(miss, option_for(filters, miss.id).label, tonight)}
    </p>
  }
}

fn words(miss: Miss, name: Str, tonight: time.Date) -> Text {
  first = dates.short(miss.dates[0], tonight)
  more = (miss.dates.size - 1).with_noun("later night", "later nights")
  nights = if miss.dates.size == 1 { first } else { "{first} and {more}" }
  if miss.lacks_crew {
    "There's no crew to load {name} for {nights}."
  } else {
    "There's no room in the wheel for {name} on {nights}."
  }
}

view Cost(date: time.Date, length: RunLength, ids: FilterList) {
  live added = Server.nights.added_swaps(date, ids, length: length)

  <p class="alert" role="status" class.success={@added == 0}>
    match @added {
      none => "Working out the swaps…"
      some(0) => "These filters add no swaps to the plan."
      some(count)
        if count < 0 => "These filters take {(-count).with_noun("swap", "swaps")} off the plan."
      some(count) => "These filters add {count.with_noun("swap", "swaps")} to the plan."
    }
  </p>
}

view FilterChoice(listed: ListedFilter) {
  <span class="choice">
    <Chip glass={listed.glass}/>
    <span class="muted">{glass.wavelength(listed.glass.details)}</span>
    if listed.slot is not none { <span class="badge success">"In the wheel"</span> }
    if listed.glass.fault is not none { <span class="badge danger">"Out of service"</span> }
  </span>
}

fn find(filters: [ListedFilter], id: Str) -> read ListedFilter? {
  filters.first_where(listed => listed.glass.id == id)
}

// A filter that no night lists yet can be deleted while it's chosen here.
fn option_for(filters: [ListedFilter], id: Text) -> combobox.Option {
  combobox.Option { value: id, label: find(filters, id)?.glass.details.name else "Deleted" }
}
