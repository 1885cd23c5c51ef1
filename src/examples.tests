// Mills that several modules' tests share.
import ./mill { Lane, Mill, Stream }
import ./product { Limits, Product }
import ./units { Flow, Percent }

pub const white: Lane = 0
pub const brown: Lane = 1
pub const feed: Lane = 2

pub fn stream(name: Str, flow: Flow, protein: Percent, ash: Percent, lane: Lane) -> Stream {
  Stream { name, flow, protein, ash, reach: [white, brown, feed], lane }
}

// In its 10-hour day, 100 kg/h makes a tonne.
pub fn mill_with(streams: [Stream]) -> Mill {
  grades: List<Product> = [
    Product {
      name: "White",
      price: 500,
      protein: Limits { low: 10, high: 12 },
      ash: Limits { high: 0.5 },
      order: 10,
    },
    Product {
      name: "Brown",
      price: 400,
      protein: Limits { low: 12 },
      ash: Limits { high: 1 },
      order: 5,
    },
  ]
  var built = Mill.new(grades, "Feed", 200, 10)
  for each_stream in streams { built.add_stream(each_stream) }
  built
}

// Both grades pass, and the day is worth 5,000 + 3,200 + 1,000.
pub fn small_mill() -> Mill {
  mill_with([
    Stream { ..stream("C1", 1000, 11, 0.4, white), reach: [white, brown] },
    stream("B1", 300, 13, 0.6, brown),
    stream("B2", 500, 14, 0.9, brown),
    Stream { ..stream("Bran", 500, 16, 5, feed), reach: [feed] },
  ])
}

// Converts money to the units of `Mill.day_value`.
pub fn worth(money: Int) -> i128 { money * 10_000_000_000 }
