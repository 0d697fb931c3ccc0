part of stretches

pub proof fn asking_no_more_keeps_the_fit(before: State, after: State, tonight: time.Date) {
  claim if asks_no_more(before, after) { still_fit(before, after, tonight) }

  if asks_no_more(before, after) {
    prove every date: time.Date { has_crew(before, date) == has_crew(after, date) }
    prove every first: time.Date { has_nothing_new(before, after, first) }
  }
}

spec fn asks_no_more(before: State, after: State) -> Bool {
  after.observatory.slots >= before.observatory.slots
    and same_crew_days(before, after)
    and every date: time.Date {
      after.nights.row(date) is none or after.nights.row(date) == before.nights.row(date)
    }
}
