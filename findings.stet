// What the assessor found after one event.

import ./loss { Damage }
import ./policy { Policy, first_repeat }
import ./problem { Problem }

pub data ObjectFinding { object: Text, damage: Damage }

// All that one event did.
pub data Findings {
  // One finding for each damaged object, in any order.
  objects: List<ObjectFinding>,
}

// Fails unless each finding is about something that the policy insures, and is the only one.
pub fn Findings.check(self, policy: Policy) fails Problem {
  insured = Set.of(policy.objects.map(object => object.id))
  assessed = @objects.map(finding => finding.object)
  if assessed.first_where(id => not insured.has(id)) is some(id) { fail :unknown_object(id) }
  if first_repeat(assessed) is some(id) { fail :object_assessed_twice(id) }
}
