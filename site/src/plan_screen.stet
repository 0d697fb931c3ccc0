// The whole plan: what each slot will hold on each coming night.
import fields
import time
import extra/data_table { column }
import ../../src/cabinet { Glass }
import ../../src/crew_days
import ../../src/schedule { Chore, FreeAfternoon, Need, Plan, Report }
import ./crew_summary { CrewSummary }
import ./dates
import ./glass { Chip }
import ./layout { Shell }
import ./readiness

// A free night has no `needs`.
data Row {
  date: time.Date,
  astronomer: Text,
  swaps: Int,
  has_crew: Bool,
  needs: List<Need>,
  chores: List<Chore>,
  wheel: List<Glass?>,
}

Row is fields.Fields

view PlanScreen() at "/plan" in Shell {
  live plan = await Server.schedule.plan()
  live days = await Server.crew_days.list()
  live rows = (@plan.reports.map(row_for) + @plan.free.map(free_row)).sorted_by(row => row.date)
  live table = data_table.table(@rows, row => "{row.date}", columns(@plan.slots))

  <title>"Plan"</title>
  <header>
    <hgroup>
      <h1>"The plan"</h1>
      <p>"When a filter has to come out, it's the one that won't be needed for longest."</p>
    </hgroup>
  </header>
  <Totals plan={@plan}/>
  <CrewSummary days={@days}/>
  <data_table.Table
    table={@table}
    label="What each slot will hold"
    empty="No coming night has been booked."
    cards={false}
    class="plan pin-first"
  >
    view cell(row, field) {
      if field == "date" {
        <a href="/nights/{row.date}">{dates.short(row.date, @plan.tonight)}</a>
      } else if field == "astronomer" {
        <span class="astronomer">"{row.astronomer}"</span>
        for name in lacking(row.needs) { " " <span class="badge danger">"Lacks {name}"</span> }
      } else if field.to_int() is some(slot) {
        <SlotCell row={row} slot={slot} tonight={@plan.tonight}/>
      } else if not row.has_crew {
        <span class="badge">"No crew"</span>
      } else {
        "{@table.cell_text(row, field)}"
      }
    }
  </data_table.Table>
  if not @rows.is_empty() {
    <p class="muted">
      "A ringed filter goes in that afternoon. A pale one stays in the wheel unused."
    </p>
    <data_table.Footer table={@table}/>
  }
}

fn row_for(report: Report) -> Row {
  Row {
    date: report.booking.date,
    astronomer: readiness.astronomer(report),
    swaps: report.chores.size,
    has_crew: report.has_crew,
    needs: report.needs,
    chores: report.chores,
    wheel: report.wheel,
  }
}

fn free_row(free: FreeAfternoon) -> Row {
  FreeAfternoon { date, chores, wheel } = free
  Row {
    date,
    astronomer: "Not booked",
    swaps: chores.size,
    has_crew: true,
    needs: [],
    chores,
    wheel,
  }
}

// A slot's column has its number for a name. The rows only make sense in order, so nothing sorts.
fn columns(slots: Int) -> List<data_table.Column> {
  var all: List<data_table.Column> = [column("date", "Night", sortable: false)]
  for slot in 1..=slots { all.push(column("{slot}", "Slot {slot}", has_data: false)) }
  all.push(column("astronomer", "Astronomer", sortable: false))
  all.push(column("swaps", "Swaps", sortable: false))
  all
}

fn lacking(needs: [Need]) -> List<Text> {
  unmet = needs.filter(need => need.standing is :out_of_service | :no_room | :no_crew)
  unmet.map(need => Text(need.glass.details.name))
}

view Totals(plan: Plan) {
  live swaps =
    plan.reports.sum(report => report.chores.size) + plan.free.sum(free => free.chores.size)
  live quiet = plan.reports.count(report => report.chores.is_empty())
  live blocked = plan.reports.count(report => not lacking(report.needs).is_empty())

  <dl class="stats">
    <div><dt>"Nights booked"</dt><dd>"{plan.reports.size}"</dd></div>
    <div><dt>"Swaps to make"</dt><dd>"{@swaps}"</dd></div>
    <div><dt>"Nights with no swap"</dt><dd>"{@quiet}"</dd></div>
    <div><dt>"Nights short of a filter"</dt><dd class.danger={@blocked > 0}>"{@blocked}"</dd></div>
  </dl>
}

view SlotCell(row: Row, slot: Int, tonight: time.Date) {
  if row.wheel.get(slot - 1) is some(some(held)) {
    chore = row.chores.first_where(it => it.move.slot == slot)
    is_loaded = chore is not none
    is_idle = not is_loaded and not row.needs.any(need => need.glass.id == held.id)

    <span class.loaded={is_loaded} class.idle={is_idle}>
      <Chip glass={held}/>
      if is_loaded { <span class="sr-only">" goes in"</span> }
      if chore?.later_night is some(date) { <small>" for {dates.short(date, tonight)}"</small> }
      if is_idle { <span class="sr-only">" unused"</span> }
    </span>
  } else {
    <span class="muted">"Empty"</span>
  }
}
