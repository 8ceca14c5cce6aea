// The worked answer to a claim. Before any term, each object's loss is cut to its *cap*. That's its
// cover left, which is its insured value until an earlier event in the year has lowered it.

part proofs/settlement

import ./loss { Loss }
import ./money { Amount, Money }
import ./policy { Clause, InsuredObject, Policy, Scope, max_total_cents }

// A part of an object's loss that isn't paid, and the clause that says so.
pub data Reduction {
  clause: Clause,
  // The position of the term that made it, in the policy's `terms` and the settlement's `steps`.
  // It's none for the cap at the object's cover left, which for one event is its insured value.
  term: Size?,
  amount: Amount,
}

// What one of the policy's terms did to the event as a whole.
pub data Step {
  clause: Clause,
  // What was still due for the objects in its scope when its turn came.
  due: Amount,
  // How much of that it took off. It's zero for a deductible that gave way to another.
  cut: Amount,
  // True if another order of the limits might pay more, so that the order should be checked against
  // the policy's wording. That's when this is a group limit that cut something, and later limits
  // hold some, but not all, of the objects on which it left something due.
  has_order_warning: Bool = false,
}

// What the policy's rounding clause did to a payment, after all of the terms.
pub data Rounding {
  clause: Clause,
  // It's above zero if rounding added to the payment, and below zero if it took from it.
  change: Money,
}

pub data ObjectSettlement {
  object: Text,
  loss: Loss,
  // The sum of the amounts in `loss`.
  assessed: Amount,
  // In the order that they were made.
  reductions: List<Reduction>,
  // It's none if rounding changed nothing.
  rounding: Rounding? = none,
  // The sum of the reductions, less the change that rounding made.
  unpaid: Amount,
  paid: Amount,
}

pub data Settlement {
  // One for each insured object, damaged or not, in the policy's order.
  objects: List<ObjectSettlement>,
  // One for each of the policy's terms, in the same order. The cap at the cover left isn't a
  // term, so what it takes is in `unpaid` and the objects' reductions, but in no step.
  steps: List<Step>,
  assessed: Amount,
  // The sum of the objects' roundings. It's none if that comes to nothing.
  rounding: Rounding? = none,
  unpaid: Amount,
  paid: Amount,
}

// The cents that rounding added to the payment, which are negative if it took some.
pub spec fn ObjectSettlement.rounded_by(self) -> Int { @rounding?.change.units else 0 }

// True if all of the object's loss is either paid, or accounted for by its reductions and rounding.
pub spec fn ObjectSettlement.adds_up(self) -> Bool {
  @assessed.units == @loss.restoration_cost.units + @loss.lost_value.units + @loss.set_loss.units
    and @paid.units + @unpaid.units == @assessed.units
    and @unpaid.units == @reductions.sum(reduction => reduction.amount.units) - @rounded_by()
}

// True if each reduction names the clause on insured values, or that of a term which covers this
// object and is among the first `applied`.
pub spec fn ObjectSettlement.cites(self, policy: Policy, applied: Int) -> Bool {
  every reduction in @reductions {
    if reduction.term is some(k) {
      k < applied
        and k < policy.terms.size
        and reduction.clause == policy.terms[k].clause
        and policy.terms[k].scope.covers(@object)
    } else {
      reduction.clause == policy.insured_value_clause
    }
  }
}

// True if each reduction takes something, and they're in the policy's order, with the cap first
// and at most one for each term.
pub spec fn ObjectSettlement.is_in_order(self) -> Bool {
  every i, reduction in @reductions {
    reduction.amount > 0
      and (i == 0 or (@reductions[i - 1].term else -1) < (reduction.term else -1))
  }
}

// The cents that the term at position `k` took from this object.
pub spec fn ObjectSettlement.cut_by(self, k: Int) -> Int {
  @reductions.sum(reduction => if reduction.term is some(j) and j == k {
    reduction.amount.units
  } else {
    0
  })
}

// The cents that were due after the cap and the terms before position `k`.
pub spec fn ObjectSettlement.due_before(self, k: Int) -> Int {
  @assessed.units - @reductions.sum(reduction => if reduction.term is some(j) and j >= k {
    0
  } else {
    reduction.amount.units
  })
}

// True if this settles the same loss as `earlier`, from the same start.
pub spec fn ObjectSettlement.starts_as(self, earlier: ObjectSettlement) -> Bool {
  @object == earlier.object
    and @loss == earlier.loss
    and @assessed == earlier.assessed
    and @due_before(0) == earlier.due_before(0)
}

// True if this starts as `earlier` does, has been rounded no further, and pays no more.
pub spec fn ObjectSettlement.continues(self, earlier: ObjectSettlement) -> Bool {
  @starts_as(earlier) and @rounding == earlier.rounding and @paid <= earlier.paid
}

// True if this differs from `earlier` only by rounding.
pub spec fn ObjectSettlement.has_working_of(self, earlier: ObjectSettlement) -> Bool {
  @starts_as(earlier) and @reductions == earlier.reductions
}

// True if it shows a change of so many cents under that clause, or is none for no change.
pub spec fn shows_change(rounding: Rounding?, cents: Int, clause: Clause?) -> Bool {
  if rounding is some(shown) {
    cents != 0 and shown.change.units == cents and clause == shown.clause
  } else {
    cents == 0
  }
}

// Starts an object's settlement with its loss due, as far as the cap goes.
pub fn ObjectSettlement.new(
  object: InsuredObject,
  loss: Loss,
  cap: Amount,
  policy: Policy,
) -> ObjectSettlement {
  proved require loss.restoration_cost.units + loss.lost_value.units + loss.set_loss.units
    <= Int.max_value()
  claim result.object == object.id and result.loss == loss and result.rounding is none
  claim result.paid == min(result.assessed, cap)
  claim result.due_before(0) == result.paid.units
  claim result.adds_up() and result.cites(policy, 0) and result.is_in_order()

  assessed = loss.restoration_cost + loss.lost_value + loss.set_loss
  var line = ObjectSettlement {
    object: object.id,
    loss,
    assessed,
    reductions: [],
    unpaid: 0,
    paid: assessed,
  }

  if assessed > cap {
    clause = policy.insured_value_clause
    line.reduce(Reduction { clause, term: none, amount: assessed - cap })
  }

  line
}

// Moves an amount from paid to unpaid. Only this and `round_to` change either of them.
pub fn ObjectSettlement.reduce(edit self, take reduction: Reduction) {
  require 0 < reduction.amount <= @paid
  proved require @paid.units + @unpaid.units == @assessed.units

  @unpaid += reduction.amount
  @paid -= reduction.amount
  @reductions.push(reduction)
}

// The assessed loss, as far as the cap goes.
pub fn ObjectSettlement.capped_loss(self) -> Amount {
  proved require @adds_up() and @rounding is none
  claim result.units == @due_before(0) and @paid <= result <= @assessed

  @assessed
    - @reductions.sum(reduction => if reduction.term is none { reduction.amount } else { 0 })
}

// Pays that amount in place of what the terms left.
pub fn ObjectSettlement.round_to(edit self, payment: Amount, clause: Clause) {
  proved require payment <= @assessed and @adds_up() and @rounding is none
  claim @paid == payment and @adds_up() and @has_working_of(old self)
  claim shows_change(@rounding, payment.units - (old @paid).units, clause)

  @rounding = rounding_of(payment - @paid, clause)
  @unpaid = @assessed - payment
  @paid = payment
}

fn rounding_of(change: Money, clause: Clause) -> Rounding? {
  if change == 0 { none } else { Rounding { clause, change } }
}

// True if the term at that position took something. This looks at the latest reductions first.
pub fn ObjectSettlement.was_cut_by(self, position: Size) -> Bool {
  claim if @is_in_order() { result == (@cut_by(position) > 0) }

  @reductions.last_where(reduction => (reduction.term else -1) <= position)?.term == position
}

// True if something was still due once the term at that position had been applied.
pub fn ObjectSettlement.was_due_after(self, position: Size) -> Bool {
  claim if @adds_up() and @is_in_order() and @rounding is none {
    result == (@due_before(position + 1) > 0)
  }

  @paid > 0 or (@reductions.last()?.term is some(last) and last > position)
}

pub fn Settlement.new(
  take objects: List<ObjectSettlement>,
  take steps: List<Step>,
  policy: Policy,
) -> Settlement {
  proved require have_a_total(objects) and every line in objects { line.adds_up() }
  proved require every line in objects {
    -5 < line.rounded_by() < 5
      and shows_change(line.rounding, line.rounded_by(), policy.rounding_clause)
  }

  claim result.objects == objects and result.steps == steps
  claim result.assessed.units == objects.sum(line => line.assessed.units)
  claim result.paid.units == objects.sum(line => line.paid.units)
  claim result.paid.units + result.unpaid.units == result.assessed.units
  claim shows_change(
    result.rounding,
    objects.sum(line => line.rounded_by()),
    policy.rounding_clause,
  )

  assessed = objects.sum(line => line.assessed)
  unpaid = objects.sum(line => line.unpaid)
  paid = objects.sum(line => line.paid)
  rounding = if policy.rounding_clause is some(clause) {
    rounding_of(objects.sum(line => line.rounding?.change else 0), clause)
  } else {
    none
  }

  Settlement { objects, steps, assessed, rounding, unpaid, paid }
}

// The cents that are finally paid for the objects in the scope.
pub spec fn paid_under(lines: [ObjectSettlement], scope: Scope) -> Int {
  lines.sum(line => if scope.covers(line.object) { line.paid.units } else { 0 })
}

// True if the sum of the losses fits in 64 bits.
pub spec fn have_a_total(lines: [ObjectSettlement]) -> Bool {
  lines.sum(line => line.assessed.units) <= Int.max_value()
}
