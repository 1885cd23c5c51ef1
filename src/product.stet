// What the mill sells, and how a blend of flour is judged against it. Nothing here divides, so
// nothing is rounded.
import ./units { Flow, Hours, Percent, Price, Tonnes, centigrams_per_kilogram }

// Flour from any number of streams. `flow` is in grams an hour. `protein` and `ash` are sums of
// each stream's flow times its parts per million, so dividing one by `flow` gives the weighted
// average.
pub data Blend { flow: i128 = 0, protein: i128 = 0, ash: i128 = 0 }

pub fn Blend.of(flow: Flow, protein: Percent, ash: Percent) -> Blend {
  Blend { flow: flow.units, protein: flow.units * protein.units, ash: flow.units * ash.units }
}

pub fn Blend.plus(self, other: Blend) -> Blend {
  Blend { flow: @flow + other.flow, protein: @protein + other.protein, ash: @ash + other.ash }
}

pub fn Blend.minus(self, other: Blend) -> Blend {
  Blend { flow: @flow - other.flow, protein: @protein - other.protein, ash: @ash - other.ash }
}

// In centigrams.
pub fn Blend.day_weight(self, hours: Hours) -> i128 { @flow * hours.units }

// Both ends are allowed. The defaults allow anything.
pub data Limits { low: Percent = 0, high: Percent = 100 } where low <= high

pub type Verdict = under | inside | over

// Judges the average `weighted / flow`. Where nothing flows, nothing is outside the limits.
pub fn Limits.judge(self, weighted: i128, flow: i128) -> Verdict {
  // It's under if the average rounds down to below the limit, and over if it rounds up to above it.
  claim if flow > 0 and weighted >= 0 {
    (result is :under) == (weighted / flow < @low.units)
      and (result is :over) == ((weighted + flow - 1) / flow > @high.units)
  }

  if weighted < flow * @low.units { return :under }
  if weighted > flow * @high.units { :over } else { :inside }
}

// A grade of flour, or animal feed, which has no limits and no order.
pub data Product {
  name: Text,
  price: Price,
  protein: Limits = Limits {},
  ash: Limits = Limits {},
  order: Tonnes = 0,
}

pub fn Product.accepts(self, blend: Blend) -> Bool {
  @protein.judge(blend.protein, blend.flow) is :inside
    and @ash.judge(blend.ash, blend.flow) is :inside
}

// In centigrams.
pub fn Product.ordered_weight(self) -> i128 { @order.units * centigrams_per_kilogram }

pub type Status = passes | short | outside_limits | empty

pub fn Product.status(self, blend: Blend, hours: Hours) -> Status {
  if not @accepts(blend) { return :outside_limits }
  if blend.day_weight(hours) < @ordered_weight() { return :short }
  if blend.flow == 0 { :empty } else { :passes }
}

// Flour outside its grade's limits can only be sold as feed.
pub fn Product.price_for(self, blend: Blend, feed_price: Price) -> Price {
  if @accepts(blend) { @price } else { feed_price }
}

// Returns whether going from one blend to the other would put a passing grade outside its limits
// or below its order, or further below it.
pub fn Product.is_harmed(self, before: Blend, after: Blend, hours: Hours) -> Bool {
  if not @accepts(before) { return false }
  is_drained = after.flow < before.flow and after.day_weight(hours) < @ordered_weight()
  is_drained or not @accepts(after)
}
