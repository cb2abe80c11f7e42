// What has and hasn't been tried when only some of the cases are run.
import ./model { Target, Value, tries }
import ./plan { Case, Entry, Plan }
import ./risk { risk_of }

// Everything that might be possible and that none of these cases tries, with the riskiest first.
pub fn untested(plan: Plan, run: [Case]) -> List<Entry> {
  claim every entry in plan.entries {
    result.has(entry)
      == (entry.status is not :impossible(_)
        and every case in run { not tries(case.values, entry.target) })
  }

  claim every entry in result { plan.entries.has(entry) }

  var left = plan.entries.filter(entry => {
    is_wanted(entry) and not run.any(case => tries(case.values, entry.target))
  })

  left.sort_by(entry => -risk_of(entry.target, plan.model))
  left
}

pub fn is_wanted(entry: Entry) -> Bool { entry.status is not :impossible(_) }

// The share of all the risk that's been tried once only `left` is left. It's rounded down, so that
// it's never 100 while anything is untested.
pub fn percent_tried(plan: Plan, left: [Entry]) -> Int {
  total = total_risk(plan)
  percent(total - left.sum(entry => risk_of(entry.target, plan.model)), total)
}

// What a case tries that no earlier one does.
pub data Gain { pairs: Int = 0, values: Int = 0, risk: Int = 0, percent_so_far: Int = 0 }

pub fn gains(plan: Plan) -> List<Gain> {
  var by_case = List.filled(plan.cases.size, Gain {})
  for entry in plan.entries {
    :covered(at) = entry.status else continue
    if entry.target.is_pair() { by_case[at].pairs += 1 } else { by_case[at].values += 1 }
    by_case[at].risk += risk_of(entry.target, plan.model)
  }

  total = total_risk(plan)
  var so_far = 0
  for edit gain in by_case {
    so_far += gain.risk
    gain.percent_so_far = percent(so_far, total)
  }

  by_case
}

fn total_risk(plan: Plan) -> Int {
  plan.entries.sum(entry => if is_wanted(entry) { risk_of(entry.target, plan.model) } else { 0 })
}

fn percent(part: Int, whole: Int) -> Int {
  if whole == 0 { 0 } else { 100 * part / whole }
}

// What might explain a failure: the case's values that no passing case has tried, or if every one
// has passed somewhere, its pairs that haven't.
pub fn suspects(failed: Case, passed: [Case]) -> List<Target> {
  if failed.fault() is some(fault) { return [Target { first: fault, second: fault }] }

  var found = List<Target>()
  for at, second in failed.values {
    for first in failed.values[..at + 1] {
      target = Target { first, second }
      if not (first.is_set() and second.is_set()) { continue }
      if not passed.any(case => tries(case.values, target)) { found.push(target) }
    }
  }

  alone = found.filter(target => not target.is_pair())
  if alone.is_empty() { found } else { alone }
}

// The values that the rules and conditions leave no way to try.
pub fn unusable_values(plan: Plan) -> List<Value> {
  plan.entries
    .filter(entry => not entry.target.is_pair() and not is_wanted(entry))
    .map(entry => entry.target.first)
}

// The pairs of usable values that it takes a rule and something more to forbid. Conditions alone
// are meant to keep inputs apart, so what follows from just those is no surprise.
pub fn implied_pairs(plan: Plan) -> List<Target> {
  unusable = unusable_values(plan)
  plan.entries
    .filter(
      entry => entry.status is :impossible(because)
        and because.count() > 1
        and not because.rules.is_empty()
    )
    .map(entry => entry.target)
    .filter(target => not unusable.has(target.first) and not unusable.has(target.second))
}
