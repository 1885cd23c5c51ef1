// Finds the single moves and swaps that raise the day's value, harm no grade and turn no locked
// spout.
import ./mill {
  Change, Lane, Locks, Mill, Transfer, earnings, is_within_limits, keeps_locks, lane_earnings,
  leads_to, turns_into,
}
import ./product { Blend }

// `gain` is in the units of `Mill.day_value`.
pub data Suggestion { change: Change, gain: i128 }

// Returns none unless the change is possible, safe and pays. It works from the two lanes' totals,
// so its time doesn't depend on how many streams they hold.
fn assess(mill: Mill, change: Change) -> Suggestion? {
  claim if result is some(found) { found.change == change and mill.allows(change) }

  if not mill.allows(change) { return none }
  Transfer { from, to, net } = mill.transfer(change)
  giver = mill.blends[from].minus(net)
  taker = mill.blends[to].plus(net)

  if is_harmed(mill, from, giver) or is_harmed(mill, to, taker) { return none }
  gain = lane_gain(mill, from, giver) + lane_gain(mill, to, taker)
  if gain > 0 { Suggestion { change, gain } } else { none }
}

fn is_harmed(mill: Mill, lane: Lane, blend: Blend) -> Bool {
  claim result == not keeps_grade(mill, lane, blend)

  mill.products[lane].is_harmed(mill.blends[lane], blend, mill.hours)
}

fn lane_gain(mill: Mill, lane: Lane, blend: Blend) -> i128 {
  claim result == extra_earnings(mill, lane, blend)

  mill.value_of(lane, blend) - mill.lane_value(lane)
}

spec fn extra_earnings(mill: Mill, lane: Int, blend: Blend) -> Int {
  lane_earnings(mill, lane, blend) - lane_earnings(mill, lane, mill.blends[lane])
}

// The centigrams of a lane's order that this blend makes in a day.
spec fn filled(mill: Mill, lane: Int, blend: Blend) -> Int {
  min(blend.flow * mill.hours.units, mill.products[lane].order.units * 100_000)
}

// If the grade is within its limits, then with this blend it still is, and fills as much of its
// order.
spec fn keeps_grade(mill: Mill, lane: Int, blend: Blend) -> Bool {
  if is_within_limits(mill.products[lane], mill.blends[lane]) {
    is_within_limits(mill.products[lane], blend)
      and filled(mill, lane, blend) >= filled(mill, lane, mill.blends[lane])
  }
}

pub spec fn harms_no_grade(before: Mill, after: Mill) -> Bool {
  every lane, blend in after.blends { keeps_grade(before, lane, blend) }
}

// Judges any other arrangement of a mill as a suggestion's is.
pub fn is_harmless(before: Mill, after: Mill) -> Bool {
  claim if result { harms_no_grade(before, after) }

  for lane, blend in after.blends {
    if is_harmed(before, lane, blend) { return false }
  }

  true
}

pub spec fn is_improvement(before: Mill, after: Mill) -> Bool {
  earnings(after) > earnings(before) and harms_no_grade(before, after)
}

// A change is suggested just if applying it is an improvement, and then its gain is exact.
pub proof fn assessment_is_right(before: Mill, change: Change, after: Mill) {
  require before.allows(change) and leads_to(before, change, after)
  claim if assess(before, change) returns found {
    (found is not none) == is_improvement(before, after)
  }

  claim if assess(before, change) is some(found) {
    found.gain == earnings(after) - earnings(before)
  }

  Transfer { from, to, net } = before.transfer(change)
  prove after.blends[from] == before.blends[from].minus(net)
  prove after.blends[to] == before.blends[to].plus(net)
  two_lanes_decide(before, after, from, to)
}

// The same from a customer's side: a grade that the screen showed as passing still passes, unless
// nobody ordered it and it's no longer made.
pub proof fn no_order_is_let_down(before: Mill, change: Change, after: Mill, lane: Lane) {
  require before.allows(change) and leads_to(before, change, after) and lane < before.products.size
  claim if assess(before, change) is not none and before.status(lane) is :passes {
    after.status(lane) is :passes
      or (after.status(lane) is :empty and before.products[lane].order == 0)
  }

  assessment_is_right(before, change, after)
}

// If only two lanes differ, they decide whether the change is an improvement, and by how much.
proof fn two_lanes_decide(before: Mill, after: Mill, from: Int, to: Int) {
  require after.products == before.products and after.hours == before.hours
  require 0 <= from < before.blends.size and 0 <= to < before.blends.size and from != to
  require every lane, blend in after.blends {
    lane == from or lane == to or blend == before.blends[lane]
  }

  claim earnings(after) - earnings(before)
    == extra_earnings(before, from, after.blends[from])
      + extra_earnings(before, to, after.blends[to])
  claim is_improvement(before, after)
    == (earnings(after) > earnings(before)
      and keeps_grade(before, from, after.blends[from])
      and keeps_grade(before, to, after.blends[to]))

  spec lanes = range_list(0, before.products.size)
  spec halfway = before.blends.with_item_at(from, after.blends[from])
  sum_differs_at(
    lanes,
    from,
    lane => lane_earnings(before, lane, before.blends[lane]),
    lane => lane_earnings(before, lane, halfway[lane]),
  )
  sum_differs_at(
    lanes,
    to,
    lane => lane_earnings(after, lane, after.blends[lane]),
    lane => lane_earnings(before, lane, halfway[lane]),
  )
}

pub spec fn is_suggested(mill: Mill, locks: Locks, found: Suggestion) -> Bool {
  assess(mill, found.change) == found and not found.change.turns_any(locks)
}

// A list covers a change if it has it, or the change was found not to be worth suggesting, or it
// turns a locked spout.
spec fn covers(found: [Suggestion], mill: Mill, locks: Locks, change: Change) -> Bool {
  assess(mill, change) returns _
    and if assess(mill, change) is some(suggestion) {
      found.has(suggestion) or change.turns_any(locks)
    }
}

// The best comes first. Of equals, a move comes before a swap, since it turns one spout.
pub fn suggestions(mill: Mill, locks: Locks) -> List<Suggestion> {
  claim every found in result { is_suggested(mill, locks, found) }
  claim every stream in 0..mill.streams.size {
    every to in 0..mill.products.size { covers(result, mill, locks, :move(stream, to)) }
  }

  claim every first in 0..mill.streams.size {
    every second in first + 1..mill.streams.size {
      covers(result, mill, locks, :swap(first, second))
    }
  }

  claim every at in 1..result.size { result[at - 1].gain >= result[at].gain }

  var found = moves(mill, locks) + swaps(mill, locks)
  found.sort_by(suggestion => -suggestion.gain)
  found
}

// Whatever improvement the miller could make by hand, some suggestion gives that arrangement.
pub proof fn nothing_is_missed(before: Mill, locks: Locks, change: Change, after: Mill) {
  require before.allows(change) and turns_into(before, change, after)
  require leads_to(before, change, after) and is_improvement(before, after)
  require keeps_locks(before, locks, after)
  claim any found in suggestions(before, locks) { turns_into(before, found.change, after) }

  // The search tries each pair of streams in only one order.
  spec tried: Change = match change {
    :swap(first, second) if second < first => :swap(second, first)
    else => change
  }

  assessment_is_right(before, tried, after)
  prove turns_into(before, tried, after)
  prove if suggestions(before, locks) returns found { covers(found, before, locks, tried) }
}

fn moves(mill: Mill, locks: Locks) -> List<Suggestion> {
  claim every found in result { is_suggested(mill, locks, found) }
  claim every stream in 0..mill.streams.size {
    every to in 0..mill.products.size { covers(result, mill, locks, :move(stream, to)) }
  }

  var found = List<Suggestion>()
  for stream in 0..mill.streams.size {
    for to in 0..mill.products.size {
      suggestion = assess(mill, :move(stream, to)) else continue
      if not suggestion.change.turns_any(locks) { found.push(suggestion) }
    }
  }

  found
}

fn swaps(mill: Mill, locks: Locks) -> List<Suggestion> {
  claim every found in result { is_suggested(mill, locks, found) }
  claim every first in 0..mill.streams.size {
    every second in first + 1..mill.streams.size {
      covers(result, mill, locks, :swap(first, second))
    }
  }

  var found = List<Suggestion>()
  for first in 0..mill.streams.size {
    for second in first + 1..mill.streams.size {
      suggestion = assess(mill, :swap(first, second)) else continue
      if not suggestion.change.turns_any(locks) { found.push(suggestion) }
    }
  }

  found
}
