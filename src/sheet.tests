import ./examples { Sketch, page_of, rearranged, small_mill, white }

test "the sheet has every spout, marks those to turn, and says what to expect" {
  expect page_of(small_mill().after(:move(1, white)), small_mill()) == """
    SPOUT SETTINGS FOR THE NEXT SHIFT
    Printed 2027-01-07 06:00. Check every spout.

    Spout   kg/h  Set to
    C1     1,000  White
    B1       300  White   <- TURN from Brown
    B2       500  Brown
    Bran     500  Feed

    Expected in a day of 10 hours
    Product  Protein  Limits    Ash  Limits   Tonnes  Order     Value
    White      11.46  10-12   0.446  max 0.5    13.0   10.0  6,500.00
    Brown      14.00  min 12  0.900  max 1       5.0    5.0  2,000.00
    Feed       16.00  -       5.000  -           5.0      -  1,000.00

    Day's value: 9,500.00

    """
}

test "it warns of each grade that doesn't pass" {
  text = page_of(small_mill().after(:move(2, white)), small_mill())
  expect text.contains("WARNING: White is outside its limits, and is valued as feed.\n")
  expect text.contains("WARNING: Brown is short of its order.\n")
}

test "each spout is listed once, with its lane" (sketch: Sketch) {
  mill = sketch.mill()
  lines = page_of(mill, mill).lines().map(line => line.words().map(word => Text(word)))
  for stream in mill.streams {
    own = lines.filter(words => words.first() == stream.name)
    expect own.map(words => words.last() else "") == [mill.products[stream.lane].name]
  }
}

test "just the spouts that were turned are marked, and just the grades that fail are warned of" (
  sketch: Sketch,
  picks: [u8; 4],
) {
  opening = sketch.mill()
  mill = rearranged(opening, picks)
  lines = page_of(mill, opening).lines().map(line => line.words().list().join(" "))
  for at, stream in mill.streams {
    (was, now) = (mill.products[opening.streams[at].lane].name, mill.products[stream.lane].name)
    turn = if was == now { "" } else { " <- TURN from {was}" }
    expect lines.filter(line => line.starts_with("{stream.name} "))
      == ["{stream.name} {stream.flow.units / 1000} {now}{turn}"]
  }

  for lane, product in mill.products {
    is_warned_of = lines.any(line => line.starts_with("WARNING: {product.name} "))
    expect is_warned_of == (mill.status(lane) is :outside_limits | :short)
  }
}
