import ./examples { worth }
import ./units { TenThousandths, Thousandths, Tonnes }

fn grade() -> Product {
  Product {
    name: "Bread",
    price: 500,
    protein: Limits { low: 11 },
    ash: Limits { high: 0.55 },
    order: 24,
  }
}

test "money is shown to the cent, and a tiny gain isn't shown as none" {
  expect money(0) == "0.00" and money(worth(999)) == "999.00"
  expect money(worth(1_234_567) + worth(1) / 200) == "1,234,567.01"
  expect [gain(worth(-1200)), gain(0), gain(1), gain(worth(3))]
    == ["-1,200.00", "0.00", "+<0.01", "+3.00"]
}

test "what the miller supplied is shown in full" {
  expect [flow(1350), flow(0.125), percent(0.4, 3), percent(0.4005, 3)]
    == ["1,350", "0.125", "0.400", "0.4005"]
  expect [limits(grade().protein), limits(grade().ash)] == ["min 11", "max 0.55"]
  expect [limits(Limits { low: 10.6, high: 11.4 }), limits(Limits {})] == ["10.6-11.4", "-"]
}

test "a near miss doesn't look like a pass" {
  miss = Blend.of(999.999, 10.9999, 0.5501)
  expect [protein(miss, grade()), ash(miss, grade()), tonnes(miss, grade(), 24)]
    == ["10.99", "0.551", "23.9"]
}

test "a pass is rounded to the nearest" {
  pass = Blend.of(1003, 11.005, 0.5496)
  expect [protein(pass, grade()), ash(pass, grade()), tonnes(pass, grade(), 24)]
    == ["11.01", "0.550", "24.1"]
}

test "an empty lane has no averages" {
  expect protein(Blend {}, grade()) == "-" and tonnes(Blend {}, grade(), 24) == "0.0"
}

fn near_half(offset: u8) -> Percent { TenThousandths.units(5000 + Int(offset)) }

test "the figure that's shown gets the same verdict as the exact one" (
  ashes: [u8; 4],
  light: Flow,
  heavy: Flow,
) {
  range = Limits {
    low: near_half(min(ashes[0], ashes[1])),
    high: near_half(max(ashes[0], ashes[1])),
  }

  blend = Blend.of(light, 0, near_half(ashes[2])).plus(Blend.of(heavy, 0, near_half(ashes[3])))
  if blend.flow == 0 { return }
  shown =
    TenThousandths.read(ash(blend, Product { ..grade(), ash: range })) else panic("it's a number")
  expect range.judge(shown.units, 1) == range.judge(blend.ash, blend.flow)
}

test "a protein beside its limit is shown on the right side of it" (limit: Percent) {
  range = each(Limits { low: limit }, Limits { high: limit })
  blend = Blend { flow: 1000, protein: max(1000 * limit.units + each(-1, 0, 1), 0) }
  shown = TenThousandths.read(protein(blend, Product { ..grade(), protein: range }))
    else panic("it's a number")
  expect range.judge(shown.units, 1) == range.judge(blend.protein, blend.flow)
}

test "tonnes beside their order look short just when they are" (ordered: Tonnes, day: Hours) {
  bread = Product { ..grade(), order: ordered }
  blend = Blend { flow: max(bread.ordered_weight() / day.units + each(-1, 0, 1), 0) }
  shown = Thousandths.read(tonnes(blend, bread, day).replace(",", "")) else panic("it's a number")
  expect (shown < ordered) == (blend.day_weight(day) < bread.ordered_weight())
}

test "tonnes unfilled are rounded up, to the decimals of the finest order" {
  coarse = Product { name: "White", price: 500, order: 20 }
  expect [i128(0), 1, 1_376_000_000].map(weight => unfilled(weight, [coarse]))
    == ["0.0", "0.1", "13.8"]
  expect unfilled(1_376_000_000, [coarse, Product { ..coarse, order: 0.25 }]) == "13.76"
}
