// What a year's earlier events leave for the next one.

import ./money { Amount }
import ./policy { Policy, Term }
import ./settlement { ObjectSettlement }
import ./terms { limits_left }

// How things stand at some point in a policy year.
pub data Standing {
  // One for each insured object, in the policy's order. It's the insured value, less all the value
  // that the object has lost, whether or not that was paid. An object with none left is gone.
  remaining_values: List<Amount>,
  // One for each insured object, in the policy's order.
  paid_so_far: List<Amount>,
  // One for each of the policy's terms, in the same order as those and a settlement's steps. It's
  // what's left of a yearly limit, and none for any other term.
  limits_left: List<Amount?>,
}

// True if it has figures for the policy's objects and terms, and none is above an insured value.
pub spec fn Standing.fits(self, policy: Policy) -> Bool {
  @remaining_values.size == @paid_so_far.size == policy.objects.size
    and @limits_left.size == policy.terms.size
    and every i, object in policy.objects {
      @remaining_values[i] <= object.insured_value and @paid_so_far[i] <= object.insured_value
    }
}

// True if no object has lost value or been paid for, and the yearly limits are wholly unused.
pub spec fn Standing.is_untouched(self, policy: Policy) -> Bool {
  @fits(policy)
    and (every i, object in policy.objects {
      @remaining_values[i] == object.insured_value and @paid_so_far[i] == 0
    })
    and every k, term in policy.terms {
      if term.kind is :yearly_limit {
        @limits_left[k] == term.amount
      } else {
        @limits_left[k] is none
      }
    }
}

// How things stand before the year's first event.
pub fn Standing.new(policy: Policy) -> Standing {
  claim result.is_untouched(policy)

  Standing {
    remaining_values: policy.insured_values(),
    paid_so_far: List.filled(policy.objects.size, Amount(0)),
    limits_left: policy.terms.map(term => if term.kind is :yearly_limit {
      some(term.amount)
    } else {
      none
    }),
  }
}

// The most that the next event can pay for the object at `i`.
pub fn Standing.cap(self, policy: Policy, i: Size) -> Amount {
  proved require @fits(policy) and i < policy.objects.size

  min(@remaining_values[i], policy.objects[i].insured_value - @paid_so_far[i])
}

// Returns the policy with what's left of each yearly limit as that limit's amount.
pub fn Standing.policy_in_force(self, policy: Policy) -> Policy {
  proved require @fits(policy)

  terms = List.filled_by(policy.terms.size, k => {
    Term { ..policy.terms[k], amount: @limits_left[k] else policy.terms[k].amount }
  })

  Policy { ..policy, terms }
}

// How things stand after an event that the policy in force settled with these lines.
pub fn Standing.after(self, in_force: Policy, lines: [ObjectSettlement]) -> Standing {
  Standing {
    remaining_values: List.filled_by(lines.size, i => {
      Amount(@remaining_values[i] - lines[i].loss.lost_value - lines[i].loss.set_loss)
    }),
    paid_so_far: List.filled_by(lines.size, i => Amount(@paid_so_far[i] + lines[i].paid)),
    limits_left: limits_left(lines, in_force),
  }
}
