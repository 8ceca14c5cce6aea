// Compares whole settlements with a slow, plain model, which counts in cents and calls nothing of
// the library's.

import random
import ./artclaim { settle, settle_year }
import ./findings { Findings, ObjectFinding, SetFinding }
import ./loss { Damage }
import ./money { Money, Percent }
import ./policy { InsuredObject, Policy, Term, TermKind }
import ./problem { Problem }
import ./samples { with_rounding }
import ./settlement { Rounding, Settlement }
import ./standing { Standing }
import ./year { Event, YearProblem }

// Small amounts give ties and rounding, and large ones give wide products.
const scales = [12, 1000, 1_000_000_000_000_000]

// Makes a claim that doesn't contradict itself, though any of its sets may have no finding.
fn random_claim(edit rng: random.Rng) -> (Policy, Findings) {
  scale = scales[rng.below(3)]
  policy = random_policy(edit rng, scale)
  findings = random_findings(edit rng, scale, policy.objects)
  (policy, findings)
}

fn random_policy(edit rng: random.Rng, scale: Int) -> Policy {
  set_names = ["pair", "pair", "trio", "trio", "trio"]
  var objects = List<InsuredObject>()
  for i in 0..5 + rng.below(4) {
    insured_value = Money.units(1 + rng.below(scale))
    objects.push(InsuredObject {
      id: "#{i}",
      insured_value,
      set: set_names.get(i).map(name => Text(name)),
    })
  }

  rng.shuffle(edit objects)
  var terms = List<Term>()
  for k in 0..rng.below(7) {
    var ids = List<Text>()
    for object in objects {
      if rng.below(2) == 0 { ids.push(object.id) }
    }

    rng.shuffle(edit ids)
    terms.push(Term {
      clause: "Art. {k}",
      kind: TermKind.all[rng.below(TermKind.all.size)],
      amount: Money.units(rng.below(scale) * rng.below(4)),
      scope: if rng.below(3) == 0 { :all_objects } else { :objects(Set.of(ids)) },
    })
  }

  total_loss_at: Percent = if rng.below(2) == 0 { 100 } else { max(random_rate(edit rng), 0.01) }
  Policy { objects, insured_value_clause: "value", terms, total_loss_at }
}

fn random_findings(edit rng: random.Rng, scale: Int, objects: [InsuredObject]) -> Findings {
  is_small_event = rng.below(3) == 0
  var found = List<ObjectFinding>()
  for object in objects {
    if is_small_event and rng.below(3) > 0 { continue }

    estimate = Damage.restorable(Money.units(rng.below(scale / 2)), random_rate(edit rng))
    match rng.below(5) {
      0 => {}
      1 => found.push(ObjectFinding { object: object.id, damage: :destroyed })
      else => found.push(ObjectFinding { object: object.id, damage: estimate })
    }
  }

  rng.shuffle(edit found)
  var sets = List<SetFinding>()
  for set in ["trio", "pair"] {
    if rng.below(3) > 0 {
      sets.push(SetFinding { set, depreciation: random_rate(edit rng) })
    }
  }

  Findings { objects: found, sets }
}

fn random_rate(edit rng: random.Rng) -> Percent {
  Percent.units(if rng.below(2) == 0 { 2500 * rng.below(5) } else { rng.below(10_001) })
}

fn part(cents: Int, rate: Percent) -> Int { Int((i128(cents) * rate.units + 5000) / 10_000) }

// The cents that earlier events took from each object's value, and paid for it.
data Past { lost: Map<Text, Int> = Map(), paid: Map<Text, Int> = Map() }

fn Past.value_of(self, object: InsuredObject) -> Int {
  object.insured_value.units - (@lost.get(object.id) else 0)
}

fn Past.paid_for(self, object: InsuredObject) -> Int { @paid.get(object.id) else 0 }

fn Past.cover_for(self, object: InsuredObject) -> Int {
  min(@value_of(object), object.insured_value.units - @paid_for(object))
}

fn Past.amount_of(self, term: Term, policy: Policy) -> Int {
  if term.kind is not :yearly_limit { return term.amount.units }

  term.amount.units
    - policy.objects.filter(object => covers(term, object)).sum(object => @paid_for(object))
}

// Returns the restoration cost and the lost value, or none for a total loss.
fn repair(policy: Policy, past: Past, findings: Findings, object: InsuredObject) -> (Int, Int)? {
  finding = findings.objects.first_where(each => each.object == object.id) else return (0, 0)
  :restorable(cost, depreciation) = finding.damage else return none
  value = past.value_of(object)
  lost = part(value, depreciation)
  if cost == 0 and lost == 0 { return (0, 0) }
  if cost.units + lost < part(value, policy.total_loss_at) { (cost.units, lost) } else { none }
}

// Returns the restoration cost, and the value that's lost to the damage and the set together.
fn assessed(policy: Policy, past: Past, findings: Findings, object: InsuredObject) -> (Int, Int) {
  (cost, lost) = repair(policy, past, findings, object) else return (0, past.value_of(object))
  for finding in findings.sets {
    members = policy.objects.filter(other => other.set == finding.set)
    if members.has(object) and members.any(other => repair(policy, past, findings, other) is none) {
      return (cost, lost + part(past.value_of(object) - lost, finding.depreciation))
    }
  }

  (cost, lost)
}

// Returns the set of the first survivor whose loss can't be worked out.
fn unassessed_set(policy: Policy, past: Past, findings: Findings) -> Text? {
  for object in policy.objects {
    name = object.set else continue
    members = policy.objects.filter(other => other.set == name)
    is_survivor = past.value_of(object) > 0
      and repair(policy, past, findings, object) is not none
      and members.any(other => repair(policy, past, findings, other) is none)
    if is_survivor and findings.sets.all(finding => finding.set != name) { return name }
  }

  none
}

fn refusal(policy: Policy, past: Past, findings: Findings) -> Problem? {
  for finding in findings.objects {
    if policy.objects.any(object => object.id == finding.object and past.value_of(object) == 0) {
      return :object_is_gone(finding.object)
    }
  }

  :set_not_assessed(try unassessed_set(policy, past, findings))
}

// Rounds each share down, and then hands out the spare cents one at a time.
fn shared_out(total: Int, dues: [Int]) -> List<Int> {
  whole = i128(dues.sum())
  var shares = dues.map(due => if total == 0 { 0 } else { Int(i128(total) * due / whole) })
  while shares.sum() < total {
    var neediest = 0
    for i in 0..dues.size {
      if i128(total) * (dues[i] - dues[neediest]) > whole * (shares[i] - shares[neediest]) {
        neediest = i
      }
    }

    shares[neediest] += 1
  }

  shares
}

// Returns what each term cuts from each object, if only the given deductible is taken.
fn cuts_with(policy: Policy, past: Past, capped: [Int], deductible: Int) -> List<List<Int>> {
  var cuts = List<List<Int>>()
  for k, term in policy.terms {
    dues = List.filled_by(capped.size, i => {
      is_outside = not covers(term, policy.objects[i])
      if is_outside { 0 } else { capped[i] - cuts.sum(earlier => earlier[i]) }
    })

    amount = past.amount_of(term, policy)
    cuts.push(match term.kind {
      :deductible => shared_out(if k == deductible { min(amount, dues.sum()) } else { 0 }, dues)
      :limit | :yearly_limit => shared_out(max(dues.sum() - amount, 0), dues)
      :limit_per_object => dues.map(due => max(due - amount, 0))
    })
  }

  cuts
}

fn covers(term: Term, object: InsuredObject) -> Bool {
  :objects(ids) = term.scope else return true
  ids.has(object.id)
}

fn is_for_group(term: Term) -> Bool { term.kind is :limit | :yearly_limit }

fn has_warning(policy: Policy, capped: [Int], cuts: [List<Int>], k: Int) -> Bool {
  if not is_for_group(policy.terms[k]) or cuts[k].sum() == 0 { return false }

  var held = 0, free = 0
  for i, object in policy.objects {
    left = capped[i] - cuts[..k + 1].sum(cut => cut[i])
    if left == 0 or not covers(policy.terms[k], object) { continue }

    var is_held = false
    for j in k + 1..cuts.size {
      later = policy.terms[j]
      if later.kind is :limit_per_object and cuts[j][i] > 0 { is_held = true }
      if is_for_group(later) and covers(later, object) and cuts[j].sum() > 0 { is_held = true }
    }

    if is_held { held += 1 } else { free += 1 }
  }

  held > 0 and free > 0
}

// Returns the payments, given what the terms left of the capped losses.
fn rounded(policy: Policy, past: Past, capped: [Int], left: [Int]) -> List<Int> {
  if policy.rounding_clause is none { return left }

  nearest = left.map(cents => (cents + 2) / 5 * 5)
  if can_pay(policy, past, capped, nearest) { return nearest }

  var paid = left.map(cents => cents / 5 * 5)
  for needed in [1, 2] {
    for i in 0..left.size {
      if nearest[i] - left[i] != needed { continue }

      paid[i] += 5
      if not can_pay(policy, past, capped, paid) { paid[i] -= 5 }
    }
  }

  paid
}

fn can_pay(policy: Policy, past: Past, capped: [Int], paid: [Int]) -> Bool {
  for i, cents in paid {
    if cents > capped[i] { return false }
  }

  policy.terms.all(term => {
    covered =
      List.filled_by(paid.size, i => if covers(term, policy.objects[i]) { paid[i] } else { 0 })
    amount = past.amount_of(term, policy)
    match term.kind {
      :deductible => true
      :limit | :yearly_limit => covered.sum() <= amount
      :limit_per_object => covered.all(cents => cents <= amount)
    }
  })
}

fn rounding_by(cents: Int) -> Rounding? {
  if cents == 0 { none } else { Rounding { clause: "Art. 20", change: Money.units(cents) } }
}

fn problem_with(policy: Policy, findings: Findings) -> Problem? {
  _ = settle(policy, findings) catch problem { return problem }
  none
}

// Checks an event's settlement, and returns the past with that event in it.
fn expect_agreement(
  policy: Policy,
  past: Past,
  findings: Findings,
  settlement: Settlement,
) -> Past {
  parts = policy.objects.map(object => assessed(policy, past, findings, object))
  losses = parts.map(((cost, lost)) => cost + lost)
  capped = List.filled_by(losses.size, i => min(losses[i], past.cover_for(policy.objects[i])))

  var chosen = -1, lowest = 0, most = 0
  for k, term in policy.terms {
    alone = cuts_with(policy, past, capped, k)
    taken = alone[k].sum()
    if term.kind is not :deductible or taken == 0 { continue }

    paid = capped.sum() - alone.sum(cut => cut.sum())
    if chosen == -1 or paid < lowest or (paid == lowest and taken > most) {
      (chosen, lowest, most) = (k, paid, taken)
    }
  }

  cuts = cuts_with(policy, past, capped, chosen)
  expect settlement.steps.map(step => step.cut.units) == cuts.map(cut => cut.sum())
  expect settlement.steps.map(step => step.has_order_warning)
    == List.filled_by(cuts.size, k => has_warning(policy, capped, cuts, k))
  expect settlement.objects.map(line => line.assessed.units) == losses

  left = List.filled_by(capped.size, i => capped[i] - cuts.sum(cut => cut[i]))
  payments = rounded(policy, past, capped, left)
  expect settlement.paid.units == payments.sum()
  expect settlement.unpaid.units == losses.sum() - payments.sum()
  expect settlement.rounding == rounding_by(payments.sum() - left.sum())
  for i, line in settlement.objects {
    var reductions: List<(Text, Int)> = [("value", losses[i] - capped[i])]
    for k, term in policy.terms { reductions.push((term.clause, cuts[k][i])) }
    reductions.retain(reduction => reduction.1 != 0)
    expect line.reductions.map(each => (Text(each.clause), each.amount.units)) == reductions
    expect line.rounding == rounding_by(payments[i] - left[i])
    expect line.paid.units == payments[i] and line.unpaid.units == losses[i] - payments[i]
  }

  var after = copy past
  for i, object in policy.objects {
    after.lost.get_or_insert(object.id, 0) += parts[i].1
    after.paid.get_or_insert(object.id, 0) += payments[i]
  }

  after
}

test "settlements agree with a plain model" (seed: Int) {
  var rng = random.new(seed)
  for _ in 0..30 {
    (unrounded, findings) = random_claim(edit rng)
    for policy in [unrounded, with_rounding(unrounded)] {
      problem = refusal(policy, Past {}, findings)
      expect problem_with(policy, findings) == problem
      if problem is none {
        _ = expect_agreement(policy, Past {}, findings, settle(policy, findings))
      }
    }
  }
}

test "rounding changes nothing that comes before it" (seed: Int) {
  var rng = random.new(seed)
  for _ in 0..30 {
    (policy, findings) = random_claim(edit rng)
    if refusal(policy, Past {}, findings) is not none { continue }

    without = settle(policy, findings)
    settlement = settle(with_rounding(policy), findings)
    expect settlement.steps == without.steps
    for i, line in settlement.objects {
      before = without.objects[i]
      expect line.loss == before.loss and line.reductions == before.reductions
      expect line.paid.units % 5 == 0 and (line.paid - before.paid).units.abs() < 5
    }
  }
}

fn problem_in_year(policy: Policy, events: [Event]) -> YearProblem? {
  _ = settle_year(policy, events) catch problem { return problem }
  none
}

// An event that's refused is left out of the year, and the next one is tried in its place.
test "years agree with a plain model, and no event changes an earlier one" (seed: Int) {
  var rng = random.new(seed)
  for run in 0..10 {
    scale = scales[rng.below(3)]
    unrounded = random_policy(edit rng, scale)
    policy = if run < 5 { unrounded } else { with_rounding(unrounded) }
    var events = List<Event>(), year = settle_year(policy, []), past = Past {}
    for n in 0..8 {
      hit = policy.objects.filter(
        object => rng.below(if past.value_of(object) > 0 { 2 } else { 20 }) == 0
      )
      findings = random_findings(edit rng, scale, hit)
      event = Event { name: "event {n}", findings }
      if refusal(policy, past, findings) is some(problem) {
        expect problem_in_year(policy, events + [event]) == :in_event(event.name, problem)
        continue
      }

      events.push(event)
      earlier = year
      year = settle_year(policy, events)
      expect year.size == events.size and year[..earlier.size] == earlier

      settled = year[earlier.size]
      if earlier.is_empty() { expect settled.settlement == settle(policy, findings) }
      past = expect_agreement(policy, past, findings, settled.settlement)
      expect_standing(policy, past, settled.standing)
    }
  }
}

fn expect_standing(policy: Policy, past: Past, standing: Standing) {
  expect standing.remaining_values.map(value => value.units)
    == policy.objects.map(object => past.value_of(object))
  expect standing.paid_so_far.map(paid => paid.units)
    == policy.objects.map(object => past.paid_for(object))
  expect standing.cover_left.map(cover => cover.units)
    == policy.objects.map(object => past.cover_for(object))
  expect standing.limits_left.map(left => left?.units) == policy.terms.map(term => {
    if term.kind is :yearly_limit { some(past.amount_of(term, policy)) } else { none }
  })
}

test "striking out the other deductibles never lowers the payment" (seed: Int) {
  var rng = random.new(seed)
  for _ in 0..30 {
    (policy, findings) = random_claim(edit rng)
    if refusal(policy, Past {}, findings) is not none { continue }

    paid = settle(policy, findings).paid
    for kept in policy.terms.filter(term => term.kind is :deductible) {
      terms = policy.terms.filter(term => term.kind is not :deductible or term == kept)
      alone = settle(Policy { ..policy, terms }, findings)
      if alone.steps.any(step => step.clause == kept.clause and step.cut > 0) {
        expect paid <= alone.paid
      }
    }
  }
}

test "the order of the findings makes no difference" (seed: Int) {
  var rng = random.new(seed)
  (policy, findings) = random_claim(edit rng)
  var shuffled = copy findings
  rng.shuffle(edit shuffled.objects)
  rng.shuffle(edit shuffled.sets)
  problem = problem_with(policy, findings)
  expect problem_with(policy, shuffled) == problem
  if problem is none { expect settle(policy, shuffled) == settle(policy, findings) }
}
