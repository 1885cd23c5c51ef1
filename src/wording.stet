// Sentences that describe a stream, a change or a plan. Answers to keys are in notice.stet.
import ./figures
import ./mill { Change, Mill }
import ./plan { Plan }

pub fn stream(mill: Mill, at: Size) -> Text {
  spout = mill.streams[at]
  protein = figures.percent(spout.protein, figures.protein_places)
  ash = figures.percent(spout.ash, figures.ash_places)
  reach = spout.reach.map(lane => mill.products[lane].name).join(", ")
  "{spout.name}: {figures.flow(spout.flow)} kg/h, protein {protein}, ash {ash} → {reach}"
}

pub fn lane_of(mill: Mill, at: Size) -> Str { mill.products[mill.streams[at].lane].name }

pub fn change(mill: Mill, proposed: Change) -> Text {
  match proposed {
    :move(at, to) =>
      "Move {mill.streams[at].name} from {lane_of(mill, at)} to {mill.products[to].name}"
    :swap(first, second) => "Swap {mill.streams[first].name} ({lane_of(mill, first)})"
      + " with {mill.streams[second].name} ({lane_of(mill, second)})"
  }
}

// Names each lane whose status differs, since it may be out of sight.
pub fn consequences(before: Mill, after: Mill) -> Text {
  var parts = List<Text>()
  for lane, product in before.products {
    if lane != before.feed() and before.status(lane) != after.status(lane) {
      parts.push(
        "{product.name}: {figures.status(before.status(lane))} → {figures.status(after.status(lane))}"
      )
    }
  }

  parts.join(", ")
}

pub fn plan_title(mill: Mill, shown: Plan) -> Text {
  certainty = if shown.is_best_possible { "best possible" } else { "best found" }
  turns = mill.turned_in(shown.outcome.value).size.with_noun("turn", "turns")
  limit: Text = if shown.limit is some(most) { "limit {most}" } else { "no limit" }
  "Plan: {certainty} · {turns} · {limit}"
}

pub fn unfilled(before: Mill, after: Mill) -> Text {
  now = figures.unfilled(before.unfilled(), before.products)
  then = figures.unfilled(after.unfilled(), after.products)
  "Orders unfilled: {now} t now, {then} t afterwards."
}

// The grades that would still fail come before the turns, so that they're seen without scrolling.
pub fn plan_lines(mill: Mill, shown: Plan, has_locks: Bool) -> List<Text> {
  after = shown.outcome.value
  turned = mill.turned_in(after)
  var lines = List<Text>()
  if turned.is_empty() { lines.push(nothing_better(shown, has_locks)) }
  for lane, grade in after.products {
    match after.status(lane) {
      :short => {
        made = figures.tonnes(after.blends[lane], grade, after.hours)
        lines.push("{grade.name} is still short, with {made} t of {figures.order(grade)}.")
      }
      :outside_limits => lines.push("{grade.name} is still outside its limits.")
      :passes | :empty => {}
    }
  }

  lines + turned.map(
    at => "Turn {mill.streams[at].name} from {lane_of(mill, at)} to {lane_of(after, at)}"
  )
}

fn nothing_better(shown: Plan, has_locks: Bool) -> Text {
  verdict = if shown.is_best_possible {
    "This arrangement is already the best"
  } else {
    "The search stopped early, and found nothing better"
  }

  match (shown.limit is not none, has_locks) {
    (true, true) => "{verdict} within this limit and the locks."
    (true, false) => "{verdict} within this limit."
    (false, true) => "{verdict} with these locks."
    (false, false) => "{verdict}."
  }
}
