// Every filter that the observatory owns, and where it is.
import calls
import fields
import icons { Icon }
import time
import extra/data_table { DataTable, column }
import widgets/dialog
import widgets/menus
import widgets/toasts
import ../../src/account
import ../../src/cabinet { ListedFilter }
import ../../src/observatory
import ../../src/standard_sets { StandardSet }
import ./cabinet_list
import ./dates
import ./filter_dialogs { AddFilterDialog, EditFilterDialog, FaultDialog }
import ./glass { Chip, Passband }
import ./layout { Shell }

// The table sorts and searches by these fields.
data Row { name: Text, band: Int, place: Text, listed: ListedFilter }

Row is fields.Fields

type OpenDialog = add | change(id: Text) | report_fault(id: Text)

view CabinetScreen() at "/cabinet" in Shell {
  live me = await Server.account.me()
  live site = await Server.observatory.site()
  live filters = await Server.cabinet.list()
  live is_crew = @me.duties.has(:handle_filters)
  var open: OpenDialog? = none

  <title>"Cabinet"</title>
  <header>
    <hgroup><h1>"Cabinet"</h1><p>{summary(@filters)}</p></hgroup>
    if @is_crew {
      <StandardSetMenu/>
      <button class="primary" on.click={@open = :add}>
        <Icon name={icons.plus}/>"Add a filter"
      </button>
    }
  </header>
  <FilterTable
    filters={@filters}
    tonight={@site.tonight}
    is_crew={@is_crew}
    on.open={@open = value}
  />
  match @open {
    some(:add) => <AddFilterDialog on.close={@open = none}/>
    some(:change(id)) => if cabinet_list.find(@filters, id) is some(found) {
      <EditFilterDialog glass={found.glass} on.close={@open = none}/>
    }
    some(:report_fault(id)) => if cabinet_list.find(@filters, id) is some(found) {
      <FaultDialog glass={found.glass} on.close={@open = none}/>
    }
    none => {}
  }
}

fn summary(filters: [ListedFilter]) -> Text {
  in_wheel = filters.count(filter => filter.slot is not none)
  faulty = filters.count(filter => filter.glass.fault is not none)
  "{filters.size.with_noun("filter", "filters")}: {in_wheel} in the wheel, {faulty} out of service"
}

view FilterTable(
  filters: List<ListedFilter>,
  tonight: time.Date,
  is_crew: Bool,
  on.open: OpenDialog,
) {
  live scale = glass.scale_for(filters.map(filter => copy filter.glass.details))
  live rows = filters.map(row_for)
  live table =
    data_table.table(@rows, row => row.listed.glass.id, columns(is_crew), is_paged: false)

  <DataTable table={@table} label="Filters" empty="The day crew hasn't added any filters yet.">
    view cell(row, field) {
      listed = row.listed
      match field {
        "name" => <Chip glass={listed.glass}/>
        "band" => <span class="band">
          <Passband details={listed.glass.details} scale={@scale}/>
          {glass.wavelength(listed.glass.details)}
        </span>
        "place" => <span class={place_tone(listed)}>{row.place}</span>
        "listed.next_needed" => <NextNeeded date={listed.next_needed} tonight={tonight}/>
        "actions" => <FilterMenu listed={listed} on.open={on.open(value)}/>
        else => "{@table.cell_text(row, field)}"
      }
    }
  </DataTable>
}

fn columns(is_crew: Bool) -> List<data_table.Column> {
  shown = [
    column("name", "Filter", width: 120, cell_class: "wrap"),
    column("band", "Passband", width: 300, searchable: false),
    column("place", "Where it is", width: 260, cell_class: "wrap"),
    column("listed.next_needed", "Next needed", searchable: false),
    column("listed.times_handled", "Times handled", searchable: false),
  ]

  if is_crew { shown + [data_table.actions_column("Actions")] } else { shown }
}

fn row_for(listed: ListedFilter) -> Row {
  details = listed.glass.details
  Row { name: details.name, band: details.center.units, place: place(listed), listed }
}

fn place(listed: ListedFilter) -> Text {
  if listed.slot is some(slot) { return "In slot {slot}" }
  if listed.glass.fault is some(fault) { return "Out of service: {fault}" }
  shelf = listed.glass.details.shelf
  if shelf.is_blank() { "In the cabinet" } else { "On shelf {shelf}" }
}

fn place_tone(listed: ListedFilter) -> Literal {
  if listed.slot is not none { return "status success" }
  if listed.glass.fault is not none { "status danger" } else { "status" }
}

view NextNeeded(date: time.Date?, tonight: time.Date) {
  if date is some(night) {
    <a href="/nights/{night}">{dates.short(night, tonight)}</a>
  } else {
    <span class="muted">"Not booked"</span>
  }
}

view FilterMenu(listed: ListedFilter, on.open: OpenDialog) {
  live decision = calls.deciding_on(listed.glass)
  live name = listed.glass.details.name

  <menus.Menu class="ghost icon" aria-label="Actions for {@name}">
    view label() { <Icon name={icons.ellipsis}/> }
    <menus.MenuItem on.click={on.open(:change(listed.glass.id))}>"Edit"</menus.MenuItem>
    if listed.glass.fault is not none {
      <menus.MenuItem on.click={await Server.cabinet.return_to_service(@decision.seen)}>
        "Return to service"
      </menus.MenuItem>
    } else if listed.slot is none {
      <menus.MenuItem on.click={on.open(:report_fault(listed.glass.id))}>
        "Take out of service"
      </menus.MenuItem>
    }
    if not listed.has_been_used {
      <menus.MenuItem
        on.click={
          if await dialog.confirm("Delete {@name}?", accept: "Delete it", is_destructive: true) {
            await Server.cabinet.delete(@decision.seen)
          }
        }
      >
        "Delete"
      </menus.MenuItem>
    }
  </menus.Menu>
}

table set_title(set: StandardSet) -> Str {
  :johnson    => "Johnson UBVRI"
  :sloan      => "Sloan u′g′r′i′z′"
  :narrowband => "Narrowband: Hβ, O III, Hα, S II"
}

view StandardSetMenu() {
  action add(set: StandardSet) {
    queue if running

    added = await Server.cabinet.add_set(set)
    toasts.show(
      if added == 0 {
        "Those are all here already."
      } else {
        "Added {added.with_noun("filter", "filters")}."
      }
    )
  }

  <menus.Menu>
    view label() { "Add a standard set" }
    for set in StandardSet.all {
      <menus.MenuItem on.click={add(set)}>{set_title(set)}</menus.MenuItem>
    }
  </menus.Menu>
}
