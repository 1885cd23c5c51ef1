import ./examples {
  brown, feed, mill_with, random_mill, sample_grades, sample_streams, small_mill, stream, white,
  worth,
}
import ./mill { Lane, Stream }
import ./tables
import ./units { TenThousandths }
import ./wording
import ./workbook { Workbook }

// The sample mill, with each stream's figures higher by these parts per million.
fn sample(protein: Int = 0, ash: Int = 0) -> Mill {
  var book = Workbook.of(tables.read_mill(sample_grades, sample_streams, 24))
  for edit row in book.streams {
    row.protein = TenThousandths.units(row.protein.units + protein)
    row.ash = TenThousandths.units(row.ash.units + ash)
  }

  tables.read_mill(sample_grades, book.streams_text(), 24)
}

// A plan that's best possible, in cents, kilograms unfilled, and words.
data Told { cents: i128, unfilled: i128, turns: List<Text> }

fn told(mill: Mill, limit: Limit = none, locked: [Size] = []) -> Told {
  found = best(mill, Set.of(locked), limit)
  expect found.is_best_possible
  after = found.outcome.value
  turns = mill.turned_in(after)
    .map(at => "{after.streams[at].name} to {after.products[after.streams[at].lane].name}")
  Told { cents: 100 * after.day_value() / worth(1), unfilled: after.unfilled() / 100_000, turns }
}

test "the sample's plan takes eight turns, and then nothing is better" {
  expect told(sample()) == Told {
    cents: 122_640_00,
    unfilled: 0,
    turns: [
      "Break 1 to Patent", "Break 4 to Bakers", "Break 5 to Clears", "Sizing 1 to Patent",
      "Sizing 2 to Bakers", "Mids 1b to Biscuit", "Mids 4 to Patent", "Duster to Clears",
    ],
  }

  expect told(best(sample(), Set(), none).outcome.value).turns.is_empty()
}

test "a limit gives the best plan with no more turns" {
  two: List<Text> = ["Break 5 to Clears", "Grader 2 to Bakers"]
  expect told(sample(), 2) == Told { cents: 121_032_00, unfilled: 0, turns: two }
  expect told(sample(), 3)
    == Told { cents: 121_780_80, unfilled: 0, turns: ["Break 1 to Patent"] + two }
}

test "with more ash, five turns fill every order, and so do three" {
  mill = sample(ash: 500)
  expect mill.day_value() == worth(5_988_480) / 100 and mill.unfilled() == 165_000 * 100_000
  expect told(mill) == Told {
    cents: 119_025_60,
    unfilled: 0,
    turns: [
      "Break 5 to Clears", "Sizing 2 to Bakers", "Mids 5 to Clears", "Filter to Clears",
      "Duster to Clears",
    ],
  }

  expect told(mill, 3) == Told {
    cents: 117_801_60,
    unfilled: 0,
    turns: ["Sizing 2 to Bakers", "Mids 5 to Clears", "Filter to Feed"],
  }
}

test "with more protein, an order is filled as far as it can be" {
  mill = sample(protein: 4000)
  expect mill.unfilled() == 20_000 * 100_000
  Told { cents, unfilled, turns } = told(mill)
  expect (cents, unfilled, turns.size) == (123_981_60, 13_760, 10)
}

test "a plan lowers the day's value to fill an order" {
  mill = tables.read_mill(sample_grades.replace("1.2,18", "1.2,50"), sample_streams, 24)
  Told { cents, unfilled, turns } = told(mill)
  expect (cents, unfilled, turns.size) == (119_200_80, 0, 11)
  expect told(mill, 1) == Told { cents: 118_516_80, unfilled: 18_800, turns: ["Break 3 to Clears"] }
}

test "a plan works around a locked spout" {
  (grader_1, sizing_2) = (5, 8)
  expect told(sample(), 1, [grader_1])
    == Told { cents: 120_362_40, unfilled: 0, turns: ["Duster to Clears"] }
  Told { cents, turns, .. } = told(sample(), locked: [sizing_2])
  expect (cents, turns.size) == (122_596_80, 9)
  expect not turns.any(turn => turn.starts_with("Sizing 2"))
}

test "the check refuses a locked turn, too many turns, harm, a loss and a needless turn" {
  better = small_mill().after(:move(1, white))
  expect passes_check(small_mill(), Set(), 1, better)
  expect not passes_check(small_mill(), Set.of([1]), none, better)
  expect not passes_check(better, Set(), none, small_mill())

  two_turns = best(sample(), Set(), 2).outcome.value
  expect passes_check(sample(), Set(), 2, two_turns)
  expect not passes_check(sample(), Set(), 1, two_turns)

  // This pays, and fills as much in all, but at Brown's expense.
  short = mill_with([stream("C1", 100, 12, 0.4, brown), stream("Idle", 0, 11, 0.4, feed)])
  expect not passes_check(short, Set(), none, short.after(:move(0, white)))
  expect not passes_check(short, Set(), none, short.after(:move(1, white)))
}

test "a large mill's plan passes the check, however soon the search gives up" (
  seed: u32,
  limit: u8,
  work: u16,
) {
  mill = random_mill(seed, streams: 70, grades: 6, most_reach: 5)
  found = best(mill, Set.of([0, 7, 30]), if limit < 9 { limit + 1 } else { none }, work)
  expect found.outcome.value.unfilled() <= mill.unfilled()
}

// The lowest is the best.
fn rank_of(mill: Mill, found: Plan) -> (i128, i128, Size, List<Lane>) {
  after = found.outcome.value
  (after.unfilled(), -after.day_value(), mill.turned_in(after).size, after.lanes())
}

test "raising or lifting the limit never gives a plan that ranks lower, wherever searches give up" (
  seed: u32,
  size: u8,
  work: u16,
  locked: [u8; 2],
) {
  streams = 12 + Int(size) % 60
  mill = random_mill(seed, streams, grades: 6, most_reach: 5)
  locks = Set.of(locked.map(at => Size(at % streams)))
  limits: [Limit; 10] = [1, 2, 3, 4, 5, 6, 7, 8, 9, none]
  ranks = limits.map(limit => rank_of(mill, best(mill, locks, limit, work)))
  for at in 1..ranks.size { expect ranks[at] <= ranks[at - 1] }
}

test "a search that gives up says best found, and doesn't call the arrangement the best" {
  mill = random_mill(0, streams: 70, grades: 6, most_reach: 5)
  found = best(mill, Set(), none, work: 0)
  expect wording.plan_title(mill, found) == "Plan: best found · 0 turns · no limit"
  expect wording.plan_lines(mill, found, has_locks: false)[0]
    == "The search stopped early, and found nothing better."
}
