// Booked nights for a scene to begin with, each named for what's special about it.
import ./team { Team, team, weekday_team }

// It's Monday the 1st, and every day has a crew. The wheel has B and V, and one empty slot. Tonight
// needs R and I, and B is needed before V.
pub fn two_swaps_for_tonight() -> Team {
  crew = team()
  crew.load("BV")
  crew.book(crew.ann, 1, "RI")
  crew.book(crew.bo, 2, "B")
  crew.book(crew.ann, 5, "VB")
  crew
}

// It's Friday the 5th. Friday needs B, Saturday R, Sunday R and I, and Monday U.
pub fn friday_loads_for_the_weekend() -> Team {
  crew = weekday_team(5)
  for (day, filters) in [(5, "B"), (6, "R"), (7, "RI"), (8, "U")] {
    crew.book(crew.ann, day, filters)
  }

  crew
}

// It's Monday the 1st. Thursday the 4th needs B, Friday R, and Saturday I and V. With no crew on
// Friday, those four would be one stretch's.
pub fn fits_only_with_fridays_crew() -> Team {
  crew = weekday_team(1)
  for (day, filters) in [(4, "B"), (5, "R"), (6, "IV")] { crew.book(crew.ann, day, filters) }
  crew
}

// It's Thursday the 4th, and four nights that need a filter each have just become one stretch.
pub fn overfull_stretch() -> Team {
  crew = weekday_team(4)
  for (day, filters) in [(4, "B"), (5, "R"), (6, "I"), (7, "V")] {
    crew.book(crew.ann, day, filters)
  }

  crew.mark(5, 5, false)
  crew
}
