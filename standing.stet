// What a year's earlier events leave for the next one.

import ./event { are_capped }
import ./lookup { Index, dues_fit, index_of, is_index_of, is_indexed, rows_due }
import ./money { Amount }
import ./policy { Policy, Scope, Term }
import ./settlement { ObjectSettlement, have_a_total, paid_under }
import ./terms { is_within }

// How things stand at some point in a policy year.
pub data Standing {
  // One for each insured object, in the policy's order. It's the insured value, less all the value
  // that the object has lost, whether or not that was paid. An object with none left is gone.
  remaining_values: List<Amount>,
  // One for each insured object, in the policy's order.
  paid_so_far: List<Amount>,
  // One for each insured object, in the policy's order. It's the cap that the next event puts on
  // the object, before any term: the lesser of its remaining value, and its insured value less all
  // that has been paid for it.
  cover_left: List<Amount>,
  // One for each of the policy's terms, in the same order as those and a settlement's steps. It's
  // what's left of a yearly limit, and none for any other term.
  limits_left: List<Amount?>,
}

// True if it has figures for the policy's objects and terms, none is above an insured value, and
// each object's cover follows from its other figures.
pub spec fn Standing.fits(self, policy: Policy) -> Bool {
  @remaining_values.size == @paid_so_far.size == @cover_left.size == policy.objects.size
    and @limits_left.size == policy.terms.size
    and every i, object in policy.objects {
      @remaining_values[i] <= object.insured_value
        and @paid_so_far[i] <= object.insured_value
        and @cover_left[i].units
          == min(@remaining_values[i].units, object.insured_value.units - @paid_so_far[i].units)
    }
}

// True if no object has lost value or been paid for, and the yearly limits are wholly unused.
pub spec fn Standing.is_untouched(self, policy: Policy) -> Bool {
  @fits(policy)
    and (every i, object in policy.objects {
      @remaining_values[i] == object.insured_value and @paid_so_far[i] == 0
    })
    and every k, term in policy.terms {
      if term.kind is :yearly_limit {
        @limits_left[k] == term.amount
      } else {
        @limits_left[k] is none
      }
    }
}

// How things stand before the year's first event.
pub fn Standing.new(policy: Policy) -> Standing {
  claim result.is_untouched(policy)

  Standing {
    remaining_values: policy.insured_values(),
    paid_so_far: List.filled(policy.objects.size, Amount(0)),
    cover_left: policy.insured_values(),
    limits_left: policy.terms.map(term => if term.kind is :yearly_limit {
      some(term.amount)
    } else {
      none
    }),
  }
}

// True if `in_force` is the policy, with what's left of each yearly limit as that limit's amount.
pub spec fn Standing.puts_in_force(self, in_force: Policy, policy: Policy) -> Bool {
  @fits(policy)
    and in_force.objects == policy.objects
    and in_force.insured_value_clause == policy.insured_value_clause
    and in_force.total_loss_at == policy.total_loss_at
    and in_force.rounding_clause == policy.rounding_clause
    and in_force.terms.size == policy.terms.size
    and every k, term in policy.terms {
      identical(in_force.terms[k], Term { ..term, amount: @limits_left[k] else term.amount })
    }
}

pub fn Standing.policy_in_force(self, policy: Policy) -> Policy {
  proved require @fits(policy)
  claim @puts_in_force(result, policy)
  claim if @is_untouched(policy) { identical(result, policy) }

  terms = List.filled_by(policy.terms.size, k => {
    Term { ..policy.terms[k], amount: @limits_left[k] else policy.terms[k].amount }
  })

  Policy { ..policy, terms }
}

// True if that's what is left of a yearly limit once so many cents are paid, or none for another
// term.
pub spec fn is_left_of(left: Amount?, term: Term, paid: Int) -> Bool {
  if term.kind is :yearly_limit {
    left is some(amount) and amount.units == term.amount.units - paid
  } else {
    left is none
  }
}

// True if this is `before`, less the value that the lines lost and with what they were paid.
pub spec fn Standing.follows(
  self,
  before: Standing,
  in_force: Policy,
  lines: [ObjectSettlement],
) -> Bool {
  @fits(in_force)
    and before.fits(in_force)
    and lines.size == in_force.objects.size
    and (every i, line in lines {
      @remaining_values[i].units
          == before.remaining_values[i].units
            - line.loss.lost_value.units
            - line.loss.set_loss.units
        and @paid_so_far[i].units == before.paid_so_far[i].units + line.paid.units
    })
    and every k, term in in_force.terms {
      is_left_of(@limits_left[k], term, paid_under(lines, term.scope))
    }
}

// How things stand after an event that the policy in force settled with these lines.
pub fn Standing.after(self, in_force: Policy, lines: [ObjectSettlement]) -> Standing {
  proved require in_force.is_valid() and are_capped(lines, in_force, self)
  proved require have_a_total(lines) and every line in lines { line.adds_up() }
  proved require every term in in_force.terms { is_within(lines, term) }
  claim result.follows(self, in_force, lines)

  remaining_values = List.filled_by(lines.size, i => {
    Amount(@remaining_values[i] - lines[i].loss.lost_value - lines[i].loss.set_loss)
  })

  paid_so_far = List.filled_by(lines.size, i => Amount(@paid_so_far[i] + lines[i].paid))
  cover_left = List.filled_by(lines.size, i => {
    Amount(min(remaining_values[i], in_force.objects[i].insured_value - paid_so_far[i]))
  })

  Standing { remaining_values, paid_so_far, cover_left, limits_left: limits_left(lines, in_force) }
}

// Returns what the lines leave of each term's amount, or none if the term isn't a yearly limit.
fn limits_left(lines: [ObjectSettlement], policy: Policy) -> List<Amount?> {
  proved require have_a_total(lines) and every line in lines { line.adds_up() }
  proved require policy.is_valid() and lines.size == policy.objects.size
  proved require every i, line in lines { line.object == policy.objects[i].id }
  proved require every term in policy.terms { is_within(lines, term) }
  claim result.size == policy.terms.size
  claim every k, term in policy.terms { is_left_of(result[k], term, paid_under(lines, term.scope)) }

  index = index_of(lines)
  var left = List<Amount?>()
  for term in policy.terms {
    if term.kind is :yearly_limit {
      left.push(term.amount - paid_in(term.scope, lines, index))
    } else {
      left.push(none)
    }
  }

  left
}

fn paid_in(scope: Scope, lines: [ObjectSettlement], index: Index) -> Amount {
  proved require is_index_of(index, lines) and is_indexed(scope, index)
  proved require have_a_total(lines) and every line in lines { line.adds_up() }
  claim result.units == paid_under(lines, scope)

  rows = rows_due(scope, lines, index)
  payments = rows.map(row => lines[row].paid)
  proof dues_fit(lines, scope, rows, payments)
  payments.sum()
}
