// Mills and sheets that several modules' tests share.
import random
import ./by_name { settings_of }
import ./earlier { Earlier }
import ./mill { Change, Lane, Mill, Stream }
import ./product { Limits, Product }
import ./sheet { Sheet }
import ./sheet_file { SheetFile }
import ./units { Flow, Hundredths, Percent, TenThousandths, Thousandths }

pub const white: Lane = 0
pub const brown: Lane = 1
pub const feed: Lane = 2

pub fn stream(name: Str, flow: Flow, protein: Percent, ash: Percent, lane: Lane) -> Stream {
  Stream { name, flow, protein, ash, reach: [white, brown, feed], lane }
}

// In its 10-hour day, 100 kg/h makes a tonne.
pub fn mill_with(streams: [Stream]) -> Mill {
  grades: List<Product> = [
    Product {
      name: "White",
      price: 500,
      protein: Limits { low: 10, high: 12 },
      ash: Limits { high: 0.5 },
      order: 10,
    },
    Product {
      name: "Brown",
      price: 400,
      protein: Limits { low: 12 },
      ash: Limits { high: 1 },
      order: 5,
    },
  ]
  var built = Mill.new(grades, "Feed", 200, 10)
  for each_stream in streams { built.add_stream(each_stream) }
  built
}

// Both grades pass, and the day is worth 5,000 + 3,200 + 1,000.
pub fn small_mill() -> Mill {
  mill_with([
    Stream { ..stream("C1", 1000, 11, 0.4, white), reach: [white, brown] },
    stream("B1", 300, 13, 0.6, brown),
    stream("B2", 500, 14, 0.9, brown),
    Stream { ..stream("Bran", 500, 16, 5, feed), reach: [feed] },
  ])
}

// Converts money to the units of `Mill.day_value`.
pub fn worth(money: Int) -> i128 { money * 10_000_000_000 }

// Coarse figures, so that generated mills often tie, or land exactly on a limit or an order.
pub type Step = Int where 0 <= it <= 5
pub data StreamSketch { flow: Step, protein: Step, ash: Step, lane: Step, blocked: Step }
pub data GradeSketch { price: Step, protein: Step, ash: Step, order: Step }
pub data Sketch { grades: [GradeSketch; 3], streams: List<StreamSketch> }

fn percent(hundredths: Int) -> Percent { TenThousandths.units(hundredths * 100) }

// Its grades' prices lie on both sides of the price of feed.
pub fn Sketch.mill(self, grade_names: [Str; 3] = ["G0", "G1", "G2"]) -> Mill {
  var grades = List<Product>()
  for at, grade in @grades {
    grades.push(Product {
      name: grade_names[at],
      price: Hundredths.units(10_000 * (grade.price + 1)),
      protein: Limits {
        low: percent(800 + 50 * grade.protein),
        high: percent(1200 + 50 * grade.protein),
      },
      ash: Limits { high: percent(50 + 10 * grade.ash) },
      order: Thousandths.units(1000 * grade.order),
    })
  }

  var built = Mill.new(grades, "Feed", 200, 10)
  for at, sketch in @streams.first_items(12) {
    lane = sketch.lane % 4
    all_lanes: List<Lane> = [0, 1, 2, 3]
    built.add_stream(Stream {
      name: "S{at}",
      flow: Thousandths.units(100_000 * sketch.flow),
      protein: percent(900 + 100 * sketch.protein),
      ash: percent(40 + 10 * sketch.ash),
      reach: all_lanes.filter(other => other == lane or other != sketch.blocked),
      lane,
    })
  }

  built
}

// Each grade's limits and order lie near what its streams make, so some pass and some just fail.
pub fn random_mill(seed: Int, streams: Size, grades: Size, most_reach: Size) -> Mill {
  var rng = random.new(seed)
  all_lanes = List.filled_by(grades + 1, lane => Lane(lane))
  drawn = List.filled_by(streams, at => {
    reach = rng.sample(all_lanes, rng.between(2, most_reach))
    Stream {
      name: "S{at}",
      flow: Thousandths.units(50_000 * rng.between(1, 12)),
      protein: percent(rng.between(900, 1500)),
      ash: percent(rng.between(35, 100)),
      reach: reach.sorted(),
      lane: reach[0],
    }
  })

  products = List.filled_by(grades, lane => {
    members = drawn.filter(each_stream => each_stream.lane == lane)
    grams = members.sum(member => member.flow.units)
    (protein, ash) = if grams == 0 {
      (1200, 70)
    } else {
      (
        members.sum(member => member.flow.units * member.protein.units) / grams / 100,
        members.sum(member => member.flow.units * member.ash.units) / grams / 100,
      )
    }

    (low_protein, high_ash) = (protein - rng.between(-20, 100), ash + rng.between(-3, 12))
    Product {
      name: "G{lane}",
      price: Hundredths.units(5000 * rng.between(3, 12)),
      protein: Limits { low: percent(low_protein), high: percent(low_protein + 150) },
      ash: Limits { low: percent(high_ash - 25), high: percent(high_ash) },
      order: Thousandths.units(grams * rng.between(0, 14) / 1000),
    }
  })

  var built = Mill.new(products, "Feed", 200, 10)
  for each_stream in drawn { built.add_stream(each_stream) }
  built
}

// Each pick chooses one of the moves and swaps that are possible at that point.
pub fn rearranged(take mill: Mill, picks: [u8]) -> Mill {
  for pick in picks {
    var changes = List<Change>()
    for at in 0..mill.streams.size {
      for to in 0..mill.products.size { changes.push(:move(at, to)) }
      for other in 0..mill.streams.size { changes.push(:swap(at, other)) }
    }

    changes.retain(change => mill.allows(change))
    if not changes.is_empty() { mill = mill.after(changes[pick % changes.size]) }
  }

  mill
}

// `small_mill`, as its files.
pub const small_grades = """
  name,price,protein_min,protein_max,ash_min,ash_max,order
  White,500,10,12,,0.5,10
  Brown,400,12,,,1,5
  Feed,200,,,,,

  """

pub const small_streams = """
  name,flow,protein,ash,reach,lane
  C1,1000,11,0.4,White|Brown,White
  B1,300,13,0.6,White|Brown|Feed,Brown
  B2,500,14,0.9,White|Brown|Feed,Brown
  Bran,500,16,5,Feed,Feed

  """

// Each pair is a piece of one of the small mill's tables, and what someone changes it to.
pub const corrections: List<(Text, Text)> = [
  ("White,500", "White,500.01"),
  ("500,10,", "500,10.0001,"),
  (",12,,0.5", ",12.0001,,0.5"),
  (",,0.5", ",0.0001,0.5"),
  ("0.5,10", "0.5001,10"),
  ("0.5,10", "0.5,10.001"),
  ("Feed,200", "Feed,200.01"),
  ("Feed,200", "Rye,300,,,,,\nFeed,200"),
  ("C1,", "C2,"),
  ("1000,", "1000.001,"),
  (",11,", ",11.0001,"),
  ("0.4,", "0.4001,"),
  ("White|Brown,White", "White,White"),
  ("White|Brown,White", "White|Brown,Brown"),
  ("Bran,500,16,5,Feed,Feed\n", ""),
  ("Feed,Feed\n", "Feed,Feed\nIdle,0,0,0,Feed,Feed\n"),
]

pub const sample_grades: Str = embed "../sample/grades.csv"
pub const sample_streams: Str = embed "../sample/streams.csv"

// The sheet for `mill`, with a mark for each spout that `opening` has in another lane.
pub fn page_of(mill: Mill, opening: Mill, printed_at: Str = "2027-01-07 06:00") -> Text {
  sheet.page(mill, Earlier.new(settings_of(opening), Map()), printed_at)
}

// What the program finds in spouts.txt once this mill has been printed.
pub fn sheet_of(mill: Mill) -> SheetFile { :holds(Frozen.of(Sheet.of(mill))) }

// The rows that have a mark, with each run of spaces as one.
pub fn marks_on(page: Str) -> List<Text> {
  page.lines().filter(line => line.contains("TURN")).map(line => line.words().list().join(" "))
}
