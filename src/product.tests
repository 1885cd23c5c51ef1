fn bread() -> Product {
  Product {
    name: "Bread",
    price: 500,
    protein: Limits { low: 11, high: 13 },
    ash: Limits { high: 0.55 },
    order: 24,
  }
}

fn status_of(blend: Blend) -> Status { bread().status(blend, 24) }

test "a blend is weighted by flow" {
  // The plain average of the ash is 0.7, and the weighted one is 0.46.
  expect status_of(Blend.of(900, 12, 0.4).plus(Blend.of(100, 12, 1))) == :passes
  expect status_of(Blend.of(100, 12, 0.4).plus(Blend.of(900, 12, 0.6))) == :outside_limits
}

test "a blend that's exactly on its limits and its order passes" {
  expect status_of(Blend.of(500, 10, 0.5).plus(Blend.of(500, 12, 0.6))) == :passes
  expect status_of(Blend.of(1000, 13, 0)) == :passes
}

test "one gram an hour can put a blend outside its limits or below its order" {
  expect status_of(Blend.of(1_000_000, 12, 0.55).plus(Blend.of(0.001, 12, 0.5501)))
    == :outside_limits
  expect status_of(Blend.of(1_000_000, 11, 0.5).plus(Blend.of(0.001, 10.9999, 0.5)))
    == :outside_limits
  expect status_of(Blend.of(1_000_000, 13, 0.5).plus(Blend.of(0.001, 13.0001, 0.5)))
    == :outside_limits
  expect status_of(Blend.of(999.999, 12, 0.5)) == :short
}

test "a lane with no flour is short if it has an order" {
  expect status_of(Blend {}) == :short
  expect Product { ..bread(), order: 0 }.status(Blend {}, 24) == :empty
}

test "flour outside its limits earns the price of feed" {
  expect bread().price_for(Blend.of(1, 12, 0.5), 200) == 500
  expect bread().price_for(Blend.of(1, 12, 0.6), 200) == 200
}

fn is_harm(before: Flow, after: Flow, ash_before: Percent, ash_after: Percent) -> Bool {
  bread().is_harmed(Blend.of(before, 12, ash_before), Blend.of(after, 12, ash_after), 24)
}

test "a passing grade may give up its surplus, and nothing more" {
  expect not is_harm(1500, 1000, 0.5, 0.55)
  expect is_harm(1500, 999.999, 0.5, 0.5)
  expect is_harm(1500, 2000, 0.5, 0.5501)
}

test "a short grade may grow, but not shrink or leave its limits" {
  expect not is_harm(500, 600, 0.5, 0.5)
  expect is_harm(500, 499, 0.5, 0.5)
  expect is_harm(0, 2000, 0.5, 0.6)
}

test "a grade that's outside its limits has nothing to lose" {
  expect not is_harm(1500, 10, 0.6, each(0.5, 0.9))
}
