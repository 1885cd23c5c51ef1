// A plan for the whole mill. The search proposes it, and nothing is shown that fails the check
// here.
import ./advice { harms_no_grade }
import ./mill { Locks, Mill, earnings, has_same_figures, keeps_locks, shortfall, turn_count }
import ./search { Limit }

pub type Plan {
  // The mill as the plan would leave it. It's frozen because the state is copied at every key.
  pub readonly outcome: Frozen<Mill>,
  pub readonly limit: Limit,
  // Whether the search ruled out anything better.
  pub readonly is_best_possible: Bool,
}

// Orders come first, and then the day's value. If both are the same, it's better to turn nothing.
spec fn ranks_no_lower(before: Mill, after: Mill) -> Bool {
  after == before
    or shortfall(after) < shortfall(before)
    or (shortfall(after) == shortfall(before) and earnings(after) > earnings(before))
}

// What every plan keeps to, whether or not it's the best.
pub spec fn is_sound(before: Mill, locks: Locks, limit: Limit, after: Mill) -> Bool {
  has_same_figures(after, before)
    and keeps_locks(before, locks, after)
    and harms_no_grade(before, after)
    and ranks_no_lower(before, after)
    and if limit is some(most) { turn_count(before, after, before.streams.size) <= most }
}

fn passes_check(before: Mill, locks: Locks, limit: Limit, after: Mill) -> Bool {
  proved require has_same_figures(after, before)
  claim if result { is_sound(before, locks, limit, after) }

  turned = before.turned_in(after)
  is_better = after.unfilled() < before.unfilled()
    or (after.unfilled() == before.unfilled() and after.day_value() > before.day_value())
  (is_better or after == before)
    and advice.is_harmless(before, after)
    and not turned.any(at => locks.has(at))
    and turned.size <= (limit else turned.size)
}

// It uses no clock or other port, so the same arguments always give the same plan.
pub fn best(mill: Mill, locks: Locks, limit: Limit, work: Int = search.usual_work) -> Plan
    uses nothing {
  claim is_sound(mill, locks, limit, result.outcome.value) and result.limit == limit

  found = search.best(mill, locks, limit, work)
  var outcome = copy mill
  outcome.arrange(found.lanes)
  if not passes_check(mill, locks, limit, outcome) { panic("the search broke a rule of plans") }
  Plan { outcome: Frozen.of(outcome), limit, is_best_possible: found.is_best_possible }
}
