// What the assessor found after one event.

import ./loss { Damage }
import ./money { Amount, Rate }
import ./name { first_exact_repeat }
import ./policy { InsuredObject, Policy }
import ./problem { Problem }

pub data ObjectFinding { object: Text, damage: Damage }

// If the set is broken, each surviving member loses `depreciation` percent of the value that it has
// left. The assessor can give this without knowing whether a member will be a total loss.
pub data SetFinding { set: Text, depreciation: Rate }

// All that one event did.
pub data Findings {
  // One finding for each damaged object, in any order.
  objects: List<ObjectFinding>,
  // One finding for each set that may be broken, in any order.
  sets: List<SetFinding> = [],
}

pub spec fn Findings.has_no_repeats(self) -> Bool {
  @objects.all_distinct(finding => finding.object) and @sets.all_distinct(finding => finding.set)
}

// True if each finding is about something that the policy insures, and is the only one about it.
pub spec fn Findings.is_valid(self, policy: Policy) -> Bool {
  @has_no_repeats()
    and (every finding in @objects { policy.insures(finding.object) })
    and every finding in @sets {
      any object in policy.objects { object.set == finding.set }
    }
}

pub spec fn Findings.damage_to(self, object: InsuredObject) -> Damage? {
  @objects.first_where(finding => finding.object == object.id)?.damage
}

pub spec fn Findings.covers_set(self, name: Text) -> Bool {
  any finding in @sets { finding.set == name }
}

// True if there's no finding for an object that's gone. `values` are the remaining values.
pub spec fn Findings.leave_out_gone(self, policy: Policy, values: [Amount]) -> Bool {
  require values.size == policy.objects.size

  every i, object in policy.objects { values[i] > 0 or @damage_to(object) is none }
}

pub fn Findings.check(self, policy: Policy, values: [Amount]) fails Problem {
  require values.size == policy.objects.size
  claim succeeds == (@is_valid(policy) and @leave_out_gone(policy, values))
  claim if fails Problem(problem) { problem.is_in_findings(policy, values, self) }

  insured = Set.of(policy.objects.map(object => object.id))
  assessed = @objects.map(finding => finding.object)
  if assessed.first_where(id => not insured.has(id)) is some(id) { fail :unknown_object(id) }
  if first_exact_repeat(assessed) is some(id) { fail :object_assessed_twice(id) }
  if @first_gone(policy, values) is some(id) { fail :object_is_gone(id) }

  insured_sets = Set.of(policy.objects.filter_map(object => object.set))
  assessed_sets = @sets.map(finding => finding.set)
  if assessed_sets.first_where(name => not insured_sets.has(name)) is some(name) {
    fail :unknown_set(name)
  }

  if first_exact_repeat(assessed_sets) is some(name) { fail :set_assessed_twice(name) }
}

// Returns an object that has a finding, but no remaining value.
fn Findings.first_gone(self, policy: Policy, values: [Amount]) -> Text? {
  require values.size == policy.objects.size
  claim (result is none) == @leave_out_gone(policy, values)
  claim if result is some(id) {
    Problem.object_is_gone(id).is_in_findings(policy, values, self)
  }

  var gone = Set<Text>()
  for i, object in policy.objects {
    invariant every id: Text {
      gone.has(id) == any j in 0..i { policy.objects[j].id == id and values[j] == 0 }
    }

    if values[i] == 0 { gone.add(object.id) }
  }

  @objects.first_where(finding => gone.has(finding.object))?.object
}
