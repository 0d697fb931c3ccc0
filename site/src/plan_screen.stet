// The whole plan: what each slot will hold on each coming night.
import fields
import time
import extra/data_table { column }
import ../../src/schedule { Plan, Report }
import ./dates
import ./glass { Chip }
import ./layout { Shell }
import ./readiness

data Row { date: time.Date, astronomer: Text, swaps: Int, report: Report }

Row is fields.Fields

view PlanScreen() at "/plan" in Shell {
  live plan = await Server.schedule.plan()
  live rows = @plan.reports.map(row_for)
  live table = data_table.table(@rows, row => "{row.date}", columns(@plan.slots))

  <title>"Plan"</title>
  <header>
    <hgroup>
      <h1>"The plan"</h1>
      <p>"When a filter has to come out, it's the one that won't be needed for longest."</p>
    </hgroup>
  </header>
  <Totals plan={@plan}/>
  <data_table.Table
    table={@table}
    label="What each slot will hold"
    empty="No coming night has been booked."
    cards={false}
    class="plan pin-first"
  >
    view cell(row, field) {
      if field == "date" {
        <a href="/nights/{row.date}">{dates.short(row.date, @plan.tonight)}</a>
      } else if field == "astronomer" {
        "{row.astronomer}"
        for name in lacking(row.report) { " " <span class="badge danger">"Lacks {name}"</span> }
      } else if field.to_int() is some(slot) {
        <SlotCell report={row.report} slot={slot}/>
      } else {
        "{@table.cell_text(row, field)}"
      }
    }
  </data_table.Table>
  if not @rows.is_empty() {
    <p class="muted">
      "A ringed filter goes in that afternoon. A pale one stays in the wheel unused."
    </p>
    <data_table.Footer table={@table}/>
  }
}

fn row_for(report: Report) -> Row {
  Row {
    date: report.booking.date,
    astronomer: readiness.astronomer(report),
    swaps: report.chores.size,
    report,
  }
}

// A slot's column has its number for a name. The rows only make sense in order, so nothing sorts.
fn columns(slots: Int) -> List<data_table.Column> {
  var all: List<data_table.Column> = [column("date", "Night", sortable: false)]
  for slot in 1..=slots { all.push(column("{slot}", "Slot {slot}", has_data: false)) }
  all.push(column("astronomer", "Astronomer", sortable: false))
  all.push(column("swaps", "Swaps", sortable: false))
  all
}

fn lacking(report: Report) -> List<Text> {
  needs = report.needs.filter(need => need.standing is :out_of_service | :no_room | :no_crew)
  needs.map(need => Text(need.glass.details.name))
}

view Totals(plan: Plan) {
  live swaps = plan.reports.sum(report => report.chores.size)
  live quiet = plan.reports.count(report => report.chores.is_empty())
  live blocked = plan.reports.count(report => not lacking(report).is_empty())

  <dl class="stats">
    <div><dt>"Nights booked"</dt><dd>"{plan.reports.size}"</dd></div>
    <div><dt>"Swaps to make"</dt><dd>"{@swaps}"</dd></div>
    <div><dt>"Nights with no swap"</dt><dd>"{@quiet}"</dd></div>
    <div><dt>"Nights short of a filter"</dt><dd class.danger={@blocked > 0}>"{@blocked}"</dd></div>
  </dl>
}

view SlotCell(report: Report, slot: Int) {
  if report.wheel.get(slot - 1) is some(some(held)) {
    is_loaded = report.chores.any(chore => chore.move.slot == slot)
    is_idle = not report.booking.request.filters.has(held.id)

    <span class.loaded={is_loaded} class.idle={is_idle}>
      <Chip glass={held}/>
      if is_loaded { <span class="sr-only">" goes in"</span> }
      if is_idle { <span class="sr-only">" unused"</span> }
    </span>
  } else {
    <span class="muted">"Empty"</span>
  }
}
