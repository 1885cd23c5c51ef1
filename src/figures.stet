// Figures as the miller reads them. This is the only place that rounds, and it never makes a figure
// seem to be on the other side of its limit.
import ./product { Blend, Limits, Product, Status }
import ./units { Flow, Hours, Percent, Price, centigrams_per_kilogram }

// The decimals that a laboratory reports.
pub const protein_places = 2
pub const ash_places = 3

// What stands for a limit or an order that isn't set, and for the blend of an empty lane.
pub const no_figure = "-"

const centigrams_per_tonne = 1000 * centigrams_per_kilogram
const value_per_coin = 100 * centigrams_per_tonne

// Writes `numerator / denominator`, where neither is negative, with commas between thousands.
fn quotient(numerator: i128, denominator: i128, places: Int, rounding: Round) -> Text {
  scaled =
    numerator.mul_div(10.pow(places), denominator, rounding) else panic("a figure fits an i128")
  digits = scaled.text().pad_start(places + 1, '0')
  point = digits.size - places
  var text = ""
  for at, digit in digits.char_list() {
    if at == point { text.push('.') }
    if 0 < at < point and (point - at) % 3 == 0 { text.push(',') }
    text.push_char(digit)
  }

  text
}

// The decimals that it takes to write `units / scale` exactly, and at least `usual`.
fn places_for(units: Int, scale: Int, usual: Int) -> Int {
  var places = usual
  while units * 10.pow(places) % scale != 0 { places += 1 }
  places
}

fn exact(units: Int, scale: Int, usual: Int) -> Text {
  quotient(units, scale, places_for(units, scale, usual), :down)
}

pub fn flow(rate: Flow) -> Text { exact(rate.units, 1000, 0) }
pub fn hours(day: Hours) -> Text { exact(day.units, 100, 0) }
pub fn percent(share: Percent, usual: Int) -> Text { exact(share.units, 10_000, usual) }
pub fn price(a_tonne: Price) -> Text { exact(a_tonne.units, 100, 0) }

pub fn order(grade: Product) -> Text {
  if grade.order == 0 { no_figure } else { exact(grade.order.units, 1000, 1) }
}

pub fn limits(range: Limits) -> Text {
  match (range.low > 0, range.high < 100) {
    (true, true) => "{percent(range.low, 0)}-{percent(range.high, 0)}"
    (true, false) => "min {percent(range.low, 0)}"
    (false, true) => "max {percent(range.high, 0)}"
    (false, false) => no_figure
  }
}

// It has as many decimals as its limits do, and if it's outside them, it's rounded away from them.
fn average(weighted: i128, total_flow: i128, range: Limits, usual: Int) -> Text {
  if total_flow == 0 { return no_figure }
  places =
    max(places_for(range.low.units, 10_000, usual), places_for(range.high.units, 10_000, usual))
  rounding: Round = match range.judge(weighted, total_flow) {
    :under => :down
    :inside => :half_up
    :over => :up
  }

  quotient(weighted, total_flow * 10_000, places, rounding)
}

pub fn protein(blend: Blend, grade: Product) -> Text {
  average(blend.protein, blend.flow, grade.protein, protein_places)
}

pub fn ash(blend: Blend, grade: Product) -> Text {
  average(blend.ash, blend.flow, grade.ash, ash_places)
}

// A day's tonnes, which are rounded down if they're short of the order.
pub fn tonnes(blend: Blend, grade: Product, day: Hours) -> Text {
  weight = blend.day_weight(day)
  rounding: Round = if weight < grade.ordered_weight() { :down } else { :half_up }
  quotient(weight, centigrams_per_tonne, places_for(grade.order.units, 1000, 1), rounding)
}

// The tonnes of these grades' orders that aren't filled, rounded up so that a little isn't none.
pub fn unfilled(centigrams: i128, grades: [Product]) -> Text {
  places = grades.map(grade => places_for(grade.order.units, 1000, 1)).max() else 1
  quotient(centigrams, centigrams_per_tonne, places, :up)
}

// `value` is in the units of `Mill.day_value`.
pub fn money(value: i128) -> Text { quotient(value, value_per_coin, 2, :half_up) }

pub fn gain(value: i128) -> Text {
  if value == 0 { return "0.00" }
  sign = if value < 0 { "-" } else { "+" }
  if value.abs() < value_per_coin / 100 { "{sign}<0.01" } else { "{sign}{money(value.abs())}" }
}

pub table status(of: Status) -> Str {
  :passes         => "passes"
  :short          => "short"
  :outside_limits => "off spec"
  :empty          => "empty"
}
