// Sentences about streams and changes.
import ./figures
import ./mill { Change, Mill }

pub fn stream(mill: Mill, at: Size) -> Text {
  spout = mill.streams[at]
  protein = figures.percent(spout.protein, figures.protein_places)
  ash = figures.percent(spout.ash, figures.ash_places)
  reach = spout.reach.map(lane => mill.products[lane].name).join(", ")
  "{spout.name}: {figures.flow(spout.flow)} kg/h, protein {protein}, ash {ash} → {reach}"
}

// Why these streams can't be turned.
pub fn locked(mill: Mill, streams: [Size]) -> Text {
  names = streams.map(at => mill.streams[at].name).join(", ")
  "{names} {if streams.size == 1 { "is" } else { "are" }} locked."
}

fn lane_of(mill: Mill, at: Size) -> Str { mill.products[mill.streams[at].lane].name }

pub fn change(mill: Mill, proposed: Change) -> Text {
  match proposed {
    :move(at, to) =>
      "Move {mill.streams[at].name} from {lane_of(mill, at)} to {mill.products[to].name}"
    :swap(first, second) => "Swap {mill.streams[first].name} ({lane_of(mill, first)})"
      + " with {mill.streams[second].name} ({lane_of(mill, second)})"
  }
}

// Names each lane whose status differs, since it may be out of sight.
pub fn consequences(before: Mill, after: Mill) -> Text {
  var parts = List<Text>()
  for lane, product in before.products {
    if lane != before.feed() and before.status(lane) != after.status(lane) {
      parts.push(
        "{product.name}: {figures.status(before.status(lane))} → {figures.status(after.status(lane))}"
      )
    }
  }

  parts.join(", ")
}
