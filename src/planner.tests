// Here a filter is a letter, a wheel is written as "BV-" with a dash for an empty slot, and a night
// as the letters that it needs.
import ./helpers/shorthand { letters }

fn wheel_of(word: Str) -> List<Text?> {
  letters(word).map(letter => if letter == "-" { none } else { some(copy letter) })
}

// Gives each step as "B>R", for B out and R in. A space separates the nights of the stretch.
fn steps_for(wheel: Str, stretch: Str, later: [Str] = [], out_of_service: Str = "") -> Text {
  nights = stretch.split(' ').list().map(letters)
  steps = plan(wheel_of(wheel), nights + later.map(letters), nights.size, letters(out_of_service))
  steps.map(step => "{step.remove else "-"}>{step.load}").join(" ")
}

expect steps_for("BVR", "RB") == ""
expect steps_for("BVR", "") == ""
expect steps_for("---", "BV") == "->B ->V"

test "an empty slot is used before any filter comes out, even one that's never needed again" {
  expect steps_for("BV-", "R") == "->R"
  expect steps_for("BV-", "RI", later: ["B"]) == "->R V>I"
}

test "the filter that won't be needed for longest comes out" {
  expect steps_for("BVR", "I", later: ["B", "R", "V"]) == "V>I"
  expect steps_for("BVR", "I", later: ["V", "B", "R", "V"]) == "R>I"
  expect steps_for("BVR", "IU", later: ["V", "R", "B"]) == "B>I R>U"
}

test "a filter that nobody has asked for comes out before one that's needed last" {
  expect steps_for("BVR", "I", later: ["B", "", "", "V"]) == "R>I"
}

test "tonight's filter stays, though it's never needed again" {
  expect steps_for("BVR", "BI", later: ["V", "R"]) == "R>I"
}

test "a tie goes to the lowest slot" { expect steps_for("BVR", "I", later: ["B", "RV"]) == "V>I" }

test "nothing comes out for a filter that's out of service" {
  expect steps_for("BVR", "IU", out_of_service: "I") == "B>U"
}

test "a stretch is loaded earliest night first, and then as each night lists its filters" {
  expect steps_for("UBV", "B R RI", later: ["U"]) == "V>R U>I"
  expect steps_for("---", " RI BR") == "->R ->I ->B"
}

test "a filter is left out unless it's needed sooner than the one that it would replace" {
  expect steps_for("UBV", "B R IV") == "U>R"
  expect steps_for("UBV", "B R I V") == "U>R V>I"
  expect steps_for("UBV", "B R I V", out_of_service: "R") == "U>I"
  expect steps_for("--", "B V R") == "->B ->V"
}

// ## Against every other way of choosing

// Bit n says whether a night needs filter n, of six.
type Needs = Int where 0 <= it < 64
type Slots = Int where 1 <= it <= 4

fn filters_in(bits: Int) -> List<Text> {
  var filters = List<Text>()
  for n, letter in letters("UBVRIH") {
    if (bits >> n) & 1 == 1 { filters.push(letter) }
  }

  filters
}

// Tries every set of filters that the wheel could hold on each night.
fn fewest_loads(slots: Int, nights: [Needs]) -> Int {
  var loads_to_reach = Map<Int, Int>()
  loads_to_reach[0] = 0
  for needs in nights {
    var next = Map<Int, Int>()
    for held in 0..64 {
      if held & needs != needs or held.count_ones() > slots { continue }
      costs = loads_to_reach.map((before, loads) => loads + (held & ~before).count_ones())
      next[held] = costs.min() else panic("the night before could be reached")
    }

    loads_to_reach = next
  }

  loads_to_reach.values().min() else panic("every night fits")
}

// A stretch's first night and the rest of it, which may be free.
type Stretch = (Needs, Needs)

test "following the plan readies each stretch, with the fewest loads there can be" (
  slots: Slots,
  drawn: List<Stretch>,
) {
  stretches = drawn.filter(((first, rest)) => (first | rest).count_ones() <= slots)
  bits = stretches.map(((first, rest)) => Needs.of(first | rest) else panic("that's six bits"))
  nights = stretches.flat_map(((first, rest)) => [filters_in(first), filters_in(rest)])
  var wheel = List<Text?>.filled(slots, none), loads = 0
  for n, needs in bits {
    for step in plan(wheel, nights[2 * n..], 2, []) {
      wheel[step.index] = step.load
      loads += 1
    }

    expect filters_in(needs).all(filter => wheel.count(slot => slot == filter) == 1)
  }

  expect loads == fewest_loads(slots, bits)
}

test "doing any one step leaves the rest of the list as it was" (
  held: Needs,
  needs: Needs,
  drawn: List<Needs>,
) {
  wheel = filters_in(held).map(filter => some(copy filter)) + wheel_of(each("", "-", "--"))
  nights = [filters_in(needs)] + drawn.map(bits => filters_in(bits))
  for stretch_size in 1..=nights.size {
    steps = plan(wheel, nights, stretch_size, [])
    for done in steps {
      var after = copy wheel
      after[done.index] = done.load
      expect plan(after, nights, stretch_size, []) == steps.filter(step => step != done)
    }
  }
}
