// What a night's form says about the chosen filters: which it wouldn't get, and the swaps they add.
import time
import ../../src/cabinet { ListedFilter }
import ../../src/nights { Miss, RunLength }
import ../../src/state { FilterList }
import ./cabinet_list
import ./dates

pub view ChoiceNotes(
  chosen: List<Text>,
  date: time.Date,
  length: RunLength?,
  tonight: time.Date,
  filters: List<ListedFilter>,
  slots: Int,
) {
  live faulty = filters.filter(it => chosen.has(it.glass.id) and it.glass.fault is not none)
  live usable = filters.filter(it => chosen.has(it.glass.id) and it.glass.fault is none)

  for listed in @faulty key listed.glass.id {
    <p class="alert warning">
      "{listed.glass.details.name} is out of service: {listed.glass.fault else ""}"
    </p>
  }

  // The server refuses a filter that's been deleted. The plan skips one that's out of service,
  // which would make it look free.
  if FilterList.of(copy chosen) is some(ids)
      and ids.size <= slots
      and @usable.size + @faulty.size == ids.size
      and length is some(nights) {
    <Misses date={date} length={nights} tonight={tonight} ids={ids} filters={filters}/>
    if @faulty.is_empty() { <Cost date={date} length={nights} ids={ids}/> }
  }
}

view Misses(
  date: time.Date,
  length: RunLength,
  tonight: time.Date,
  ids: FilterList,
  filters: [ListedFilter],
) {
  live misses = Server.nights.missed_filters(date, ids, length)

  for i, miss in @misses else [] key i {
    <p class="alert warning" role="status">
      {words(miss, cabinet_list.name_of(filters, miss.id), tonight)}
    </p>
  }
}

fn words(miss: Miss, name: Str, tonight: time.Date) -> Text {
  first = dates.short(miss.dates[0], tonight)
  more = (miss.dates.size - 1).with_noun("later night", "later nights")
  nights = if miss.dates.size == 1 { first } else { "{first} and {more}" }
  if miss.lacks_crew {
    "There's no crew to load {name} for {nights}."
  } else {
    "There's no room in the wheel for {name} on {nights}."
  }
}

view Cost(date: time.Date, length: RunLength, ids: FilterList) {
  live added = Server.nights.added_swaps(date, ids, length: length)

  <p class="alert" role="status" class.success={@added == 0}>
    match @added {
      none => "Working out the swaps…"
      some(0) => "These filters add no swaps to the plan."
      some(count)
        if count < 0 => "These filters take {(-count).with_noun("swap", "swaps")} off the plan."
      some(count) => "These filters add {count.with_noun("swap", "swaps")} to the plan."
    }
  </p>
}
