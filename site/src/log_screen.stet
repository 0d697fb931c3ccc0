// Every swap that has been recorded.
import locale
import extra/data_table { DataTable, FilterOption, Query, column }
import ../../src/cabinet { ListedFilter }
import ../../src/logbook
import ./dates
import ./layout { Shell }
import ./recorded { Exchange, UndoNote }

view LogScreen(
  edit search: Text = "",
  edit filter: Text = "",
  edit sort: Text = "",
  edit page: Int = 1,
  edit page_size: Int = 25,
) at "/log" in Shell {
  live filters = await Server.cabinet.list()
  live query = query_of(@search, @filter, @sort, @page, @page_size)

  // This can't be given `query`, since an awaited call can only use the screen's parameters.
  live found = await Server.logbook.list(query_of(@search, @filter, @sort, @page, @page_size))
  live table = data_table.table(
    @found.rows,
    entry => "{entry.number}",
    columns(@filters),
    @query,
    server_total: @found.total,
    is_loading: @found.query != @query,
    on.query: (@search, @filter, @sort, @page, @page_size) = value.parts(),
  )

  <title>"Log"</title>
  <header>
    <hgroup><h1>"Log"</h1><p>"Every swap, newest first, by the observatory's clock."</p></hgroup>
  </header>
  <DataTable table={@table} label="Swaps" empty="No swap has been recorded yet.">
    view cell(entry, field) {
      match field {
        "date" => "{locale.date(entry.date)}, {dates.clock(entry.clock)}"
        "slot" => "{entry.slot}"
        "filter" => <span class.undone={entry.undone is not none}>
          <Exchange removed={entry.removed} loaded={entry.loaded}/>
        </span>
        "technician" => <div>"{entry.technician} "<UndoNote entry={entry}/></div>
        else => if entry.reason is some(reason) {
          {reason}
        } else {
          <span class="muted">"As planned"</span>
        }
      }
    }
  </DataTable>
}

fn query_of(search: Str, filter: Str, sort: Str, page: Int, page_size: Int) -> Query {
  Query { search, filter, sort, page, page_size }
}

fn columns(filters: [ListedFilter]) -> List<data_table.Column> {
  options = filters.map(it => FilterOption { value: it.glass.id, label: it.glass.details.name })
  [
    column("date", "When", sortable: false),
    column("slot", "Slot", sortable: false),
    column("filter", "Filters", sortable: false, options: options, cell_class: "wrap"),
    column("technician", "Recorded by", sortable: false, cell_class: "wrap"),
    column("reason", "Why", sortable: false, width: 340, cell_class: "wrap"),
  ]
}
