import ./examples { Sketch, Step, brown, feed, mill_with, small_mill, stream, white, worth }
import ./mill { Stream }

test "it suggests the one move that pays and keeps both grades" {
  // This leaves Brown exactly on its order. B2 would spoil White, and Bran can't leave the feed.
  expect suggestions(small_mill(), Set())
    == [Suggestion { change: :move(1, white), gain: worth(300) }]
}

test "it won't leave a passing grade short, however much that would pay" {
  mill = mill_with([stream("C1", 1000, 11, 0.4, white), stream("B1", 600, 12, 0.4, brown)])
  expect mill.after(:move(1, white)).day_value() > mill.day_value()
  expect suggestions(mill, Set()).is_empty()
}

test "it won't spoil one grade to rescue a dearer one" {
  mill = mill_with([
    stream("C1", 5000, 11, 0.4, white),
    Stream { ..stream("B5", 1000, 11, 2, white), reach: [white, brown] },
    Stream { ..stream("B2", 500, 14, 0.9, brown), reach: [brown] },
  ])
  expect mill.after(:move(1, brown)).day_value() > mill.day_value()
  expect not suggestions(mill, Set()).any(found => found.change == :move(1, brown))
}

test "it finds a swap where neither move alone is safe" {
  mill = mill_with([stream("C1", 1000, 12, 0.4, white), stream("B1", 1200, 12, 0.5, brown)])
  expect suggestions(mill, Set()) == [Suggestion { change: :swap(0, 1), gain: worth(200) }]
}

test "a move comes before a swap that gains as much" {
  mill = mill_with([stream("Idle", 0, 11, 0.4, white), stream("C1", 100, 11, 0.4, feed)])
  expect suggestions(mill, Set()).map(found => found.change) == [:move(1, white), :swap(0, 1)]
}

// A slow model, written from the spec. It blends every lane again for each arrangement.
data Judged { is_within: Bool, kilograms: Int, value: i128 }

fn judge(mill: Mill, lanes: [Lane], lane: Lane) -> Judged {
  var grams = 0, protein = 0, ash = 0
  for at, each_stream in mill.streams {
    if lanes[at] != lane { continue }
    grams += each_stream.flow.units
    protein += each_stream.flow.units * each_stream.protein.units
    ash += each_stream.flow.units * each_stream.ash.units
  }

  grade = mill.products[lane]
  is_within = grams == 0
    or (grade.protein.low.units <= protein / grams
      and protein.ceil_div(grams) <= grade.protein.high.units
      and grade.ash.low.units <= ash / grams
      and ash.ceil_div(grams) <= grade.ash.high.units)
  kilograms = grams / 100  // in ten hours
  cents = if is_within { grade.price.units } else { 20_000 }
  Judged { is_within, kilograms, value: worth(kilograms * cents / 100) / 1000 }
}

fn model_gain(mill: Mill, locks: Locks, now: [Lane], then: [Lane]) -> i128? {
  var gain: i128 = 0
  for at, each_stream in mill.streams {
    if not each_stream.reach.has(then[at]) { return none }
    if locks.has(at) and then[at] != now[at] { return none }
  }

  for lane, grade in mill.products {
    (before, after) = (judge(mill, now, lane), judge(mill, then, lane))
    is_shorter = after.kilograms < min(before.kilograms, grade.order.units)
    if before.is_within and (is_shorter or not after.is_within) { return none }
    gain += after.value - before.value
  }

  if gain > 0 { gain } else { none }
}

test "the suggestions are just those that trying everything finds" (
  sketch: Sketch,
  locked: [Step; 2],
) {
  mill = sketch.mill()
  locks = Set.of(locked.first_items(each(0, 2)).map(at => Size(at)))
  now = mill.streams.map(each_stream => each_stream.lane)
  var expected = List<Suggestion>()
  for at in 0..now.size {
    for to in 0..mill.products.size {
      var then = copy now
      then[at] = to
      if model_gain(mill, locks, now, then) is some(gain) {
        expected.push(Suggestion { change: :move(at, to), gain })
      }
    }
  }

  for first in 0..now.size {
    for second in first + 1..now.size {
      var then = copy now
      then.swap(first, second)
      if model_gain(mill, locks, now, then) is some(gain) {
        expected.push(Suggestion { change: :swap(first, second), gain })
      }
    }
  }

  expect suggestions(mill, locks) == expected.sorted_by(found => -found.gain)
}
