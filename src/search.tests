import ./examples { Sketch, Step, brown, feed, mill_with, random_mill, stream, white }
import ./mill { Stream }
import ./units { Thousandths }

// A slow model of how README.md ranks plans, which shares no code with the search. It blends every
// lane again for each arrangement, of a mill whose day has ten hours.
data Judged { is_within: Bool, filled: Int, unfilled: Int, value: i128 }

fn judge(mill: Mill, lanes: [Lane], lane: Lane) -> Judged {
  var grams = 0, protein = 0, ash = 0
  for at, each_stream in mill.streams {
    if lanes[at] != lane { continue }
    grams += each_stream.flow.units
    protein += each_stream.flow.units * each_stream.protein.units
    ash += each_stream.flow.units * each_stream.ash.units
  }

  grade = mill.products[lane]
  is_within = grams == 0
    or (grade.protein.low.units <= protein / grams
      and protein.ceil_div(grams) <= grade.protein.high.units
      and grade.ash.low.units <= ash / grams
      and ash.ceil_div(grams) <= grade.ash.high.units)
  ordered = grade.order.units * 1000
  filled = if is_within { min(10 * grams, ordered) } else { 0 }
  sold_as = if is_within { grade } else { mill.products[mill.products.size - 1] }
  Judged { is_within, filled, unfilled: ordered - filled, value: i128(grams) * sold_as.price.units }
}

fn turns_in(mill: Mill, lanes: [Lane]) -> Int {
  var turns = 0
  for at, lane in lanes { turns += Int(lane != mill.streams[at].lane) }
  turns
}

type Standing = (Int, i128, Int, List<Lane>)

// The lowest is the best. It's none if a protected grade is harmed.
fn standing(mill: Mill, lanes: List<Lane>) -> Standing? {
  now = mill.lanes()
  var unfilled = 0, value: i128 = 0
  for lane in 0..mill.products.size {
    (before, after) = (judge(mill, now, lane), judge(mill, lanes, lane))
    if before.is_within and (not after.is_within or after.filled < before.filled) { return none }
    unfilled += after.unfilled
    value += after.value
  }

  (unfilled, -value, turns_in(mill, lanes), lanes)
}

// The standing of every harmless arrangement that reach, locks and the limit allow, best first.
fn standings(mill: Mill, locks: Locks, most_turns: Int) -> List<Standing> {
  var all: List<List<Lane>> = [[]]
  for at, each_stream in mill.streams {
    choices: List<Lane> = if locks.has(at) { [each_stream.lane] } else { each_stream.reach }
    all = all.flat_map(start => choices.map(lane => start + [lane]))
    all.retain(lanes => turns_in(mill, lanes) <= most_turns)
  }

  all.filter_map(lanes => standing(mill, lanes)).sorted()
}

fn best_within(ranked: [Standing], most_turns: Int) -> List<Lane> {
  first = ranked.first_where(found => found.2 <= most_turns) else panic("staying put harms nothing")
  first.3
}

// These mills are small, so the search has to finish however little work it's allowed.
fn settled_lanes(mill: Mill, locks: Locks, most_turns: Turns) -> List<Lane> {
  found = best(mill, locks, most_turns, work: 0)
  expect found.is_best_possible
  found.lanes
}

test "the search finds the arrangement that trying them all does" (
  sketch: Sketch,
  locked: List<Step>,
) {
  mill = Sketch { ..sketch, streams: sketch.streams.first_items(6) }.mill()
  locks = Set.of(locked.first_items(2).map(at => Size(at)))
  ranked = standings(mill, locks, 6)
  for most_turns in 1..=6 {
    expect settled_lanes(mill, locks, most_turns) == best_within(ranked, most_turns)
  }
}

test "it does so too where limits are tight, orders are short and grades are off spec" (seed: u32) {
  mill = random_mill(seed, streams: 7, grades: 3, most_reach: 3)
  ranked = standings(mill, Set(), 7)
  for most_turns in 1..=7 {
    expect settled_lanes(mill, Set(), most_turns) == best_within(ranked, most_turns)
  }
}

test "a plan is judged as it's finished, though each turn alone would do harm" {
  mill = mill_with([
    stream("C1", 1000, 12, 0.4, white),
    stream("B1", 600, 13, 0.2, brown),
    stream("B2", 600, 11, 0.8, brown),
  ])
  expect settled_lanes(mill, Set(), 2) == mill.lanes()
  expect settled_lanes(mill, Set(), 3) == [brown, white, white]
}

test "of equal plans, it's the one with the earlier lane for the first stream that differs" {
  twin = Stream { ..stream("A", 1000, 12, 0.4, each(white, brown)), reach: [white, brown] }
  expect settled_lanes(mill_with([twin, twin]), Set(), 2) == [white, brown]
}

test "it may only give up beyond a million arrangements" {
  grades = List.filled_by(9, at => Product { name: "G{at}", price: 500 })
  var mill = Mill.new(grades, "Feed", 200, 10)
  everywhere = List.filled_by(10, lane => Lane(lane))
  for at in 0..7 {
    mill.add_stream(Stream { ..stream("S{at}", 100, 11, 0.4, 9), reach: everywhere })
  }

  expect are_few(free_spouts(mill, Set.of([0]))) and not are_few(free_spouts(mill, Set()))
  expect not best(mill, Set(), 7, work: 0).is_best_possible
}

fn after_every_suggestion(take mill: Mill, locks: Locks) -> Mill {
  while advice.suggestions(mill, locks).first() is some(top) { mill = mill.after(top.change) }
  mill
}

test "with sixty streams, giving up at once is still no worse than taking every suggestion" (
  seed: u32,
  locked: [Step; 3],
) {
  mill = random_mill(seed, streams: 60, grades: 8, most_reach: 4)
  locks = Set.of(locked.map(at => Size(at)))
  found = standing(mill, best(mill, locks, none, work: 0).lanes) else panic("it does harm")
  expect found <= (standing(mill, after_every_suggestion(mill, locks).lanes()) else panic("harm"))
}

test "a limit rules out most of a large mill's arrangements" {
  mill = mill_with(List.filled_by(60, at => Stream {
    ..stream("S{at}", Thousandths.units(100_000 + at), 13, 0.4, feed),
    reach: [brown, feed],
  }))

  found = best(mill, Set(), 9, work: 1_000_000)
  expect found.is_best_possible
  expect found.lanes == List.filled(51, feed) + List.filled(9, brown)
}

test "wherever it gives up, it keeps the rules, and what it calls best possible is the best" (
  seed: u32,
  locked: Step,
) {
  mill = random_mill(seed, streams: 24, grades: 3, most_reach: 3)
  locks = Set.of([Size(locked)])
  ranked = standings(mill, locks, 2)
  for work in [0, 100, 1000, 10_000, 1_000_000] {
    found = best(mill, locks, 2, work)
    expect ranked.any(allowed => allowed.3 == found.lanes)
    expect found.is_best_possible or work < 1_000_000
    if found.is_best_possible { expect found.lanes == best_within(ranked, 2) }
  }
}

test "a large mill's plan fills orders that the suggestions leave short, the same way each time" {
  mill = random_mill(0, streams: 60, grades: 8, most_reach: 3)
  expect after_every_suggestion(mill, Set()).unfilled() > 0
  found = best(mill, Set(), none, work: 500_000)
  expect not found.is_best_possible and standing(mill, found.lanes)?.0 == 0
  expect best(mill, Set(), none, work: 500_000) == found
}
