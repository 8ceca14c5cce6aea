// Settles an art insurance claim for one event, or for each event in a policy year.

// So no sum of money can overflow, whatever the input.
must only panic explicitly

import ./assess { are_assessed, covers_broken_sets }
import ./deductible {
  bears_a_deductible, is_candidate, takes_best_deductible, takes_one_deductible, would_pay,
}
import ./event { settle_event }
import ./findings { Findings }
import ./name { are_unalike, find_alike }
import ./policy { Policy }
import ./problem { Problem }
import ./rounding { are_rounded }
import ./settlement { Settlement, shows_change }
import ./standing { Standing }
import ./terms { is_within, was_applied }
import ./warning { needs_warning }
import ./year {
  Event, SettledEvent, YearProblem, are_settled, settle_next, standing_after, sums_up, total_lost,
  total_paid, total_under,
}

// Settles all the damage that one event did, as if no other had come before it.
export fn settle(policy: Policy, findings: Findings) -> Settlement fails Problem {
  // The other claims would all hold of a call that never came back.
  claim terminates

  // Input is refused just if it contradicts itself, or a broken set's survivors have no finding.
  spec is_valid = policy.is_valid() and findings.is_valid(policy)
  spec insured_values = policy.insured_values()

  claim succeeds == (is_valid and covers_broken_sets(policy, insured_values, findings))

  // So a set that the event never touched doesn't hold up the claim.
  spec covers_touched_sets = every object in policy.objects {
    if object.set is some(name) and findings.damage_to(object) is not none {
      findings.covers_set(name)
    }
  }

  claim if is_valid and covers_touched_sets { succeeds }

  // No set is paid in part because some of its members have it under another spelling.
  claim if succeeds { policy.spells_sets_one_way() }

  // A refusal never sends the caller looking for a mistake that isn't there.
  claim if fails Problem(problem) {
    problem.is_in_policy(policy) or problem.is_in_findings(policy, insured_values, findings)
  }

  // Each object's loss follows from the findings.
  claim if succeeds {
    are_assessed(result.objects.map(line => line.loss), policy, insured_values, findings)
  }

  // The policyholder is never given figures for a total loss that don't bear it out.
  claim if succeeds {
    every i, line in result.objects {
      if line.loss.outcome is :not_worth_restoring(cost, lost_value, threshold) {
        cost + lost_value >= threshold
          and lost_value <= policy.objects[i].insured_value
          and threshold <= policy.objects[i].insured_value
      }
    }
  }

  // An object that's found unharmed is restored, and has no loss of its own.
  claim if succeeds {
    every i, line in result.objects {
      if findings.damage_to(policy.objects[i]) is some(:restorable(cost, depreciation))
          and cost == 0
          and depreciation == 0 {
        line.loss.outcome is :restored and line.assessed == line.loss.set_loss
      }
    }
  }

  // Nor is any other written off for figures that come to nothing.
  claim if succeeds {
    every line in result.objects {
      if line.loss.outcome is :not_worth_restoring(cost, lost_value, _) {
        cost > 0 or lost_value > 0
      }
    }
  }

  // No object is paid above its insured value, and none loses more value than it had.
  claim if succeeds {
    result.objects.size == policy.objects.size and every i, line in result.objects {
      line.object == policy.objects[i].id
        and line.paid <= policy.objects[i].insured_value
        and line.loss.lost_value + line.loss.set_loss <= policy.objects[i].insured_value
    }
  }

  // The cap at the insured value takes only the excess.
  claim if succeeds {
    every i, line in result.objects {
      line.due_before(0) == min(line.assessed, policy.objects[i].insured_value).units
    }
  }

  // Paid and unpaid amounts add up to the assessed loss, with a clause for every reduction.
  claim if succeeds {
    every line in result.objects { line.adds_up() and line.cites(policy, policy.terms.size) }
  }

  // The working reads in the order that it was done, and has no empty or repeated entries.
  claim if succeeds {
    every line in result.objects { line.is_in_order() }
  }

  claim if succeeds {
    result.assessed.units == result.objects.sum(line => line.assessed.units)
      and result.paid.units == result.objects.sum(line => line.paid.units)
      and result.paid.units + result.unpaid.units == result.assessed.units
  }

  // Each term takes just what it has to from what the earlier ones left, and no limit is exceeded.
  claim if succeeds {
    result.steps.size == policy.terms.size and every k, step in result.steps {
      was_applied(result.objects, policy.terms[k], k, step, is_chosen: step.cut > 0)
    }
  }

  claim if succeeds {
    every term in policy.terms { is_within(result.objects, term) }
  }

  // A warning is on just the group limits whose objects later limits hold in part.
  claim if succeeds {
    every k, step in result.steps {
      step.has_order_warning == needs_warning(result.objects, policy.terms, result.steps, k)
    }
  }

  // The deductible is taken once.
  claim if succeeds { takes_one_deductible(policy.terms, result.steps) }

  // It's the one that leaves the lowest payment, or in a tie takes the most, or then is the first.
  claim if succeeds {
    takes_best_deductible(result.objects, policy.terms, result.steps)
  }

  // No deductible that had something to take would have left a lower payment before rounding.
  claim if succeeds {
    every k in 0..policy.terms.size {
      if is_candidate(result.objects, policy.terms, k) {
        result.objects.sum(line => line.paid.units - line.rounded_by())
          <= would_pay(result.objects, policy.terms, k)
      }
    }
  }

  // However it's chosen, some deductible is borne if any one covers an object that's paid.
  claim if succeeds {
    bears_a_deductible(result.objects, policy.terms, result.steps)
  }

  // Under a rounding clause, each payment is a multiple of 0.05, and less than 0.05 from what the
  // terms left. Without one, it's just what they left.
  claim if succeeds {
    every line in result.objects {
      change = line.paid.units - line.due_before(policy.terms.size)
      shows_change(line.rounding, change, policy.rounding_clause)
        and if policy.rounding_clause is none {
          change == 0
        } else {
          line.paid.units % 5 == 0 and -5 < change < 5
        }
    }
  }

  // It's the nearest multiple, unless that would break a rule.
  claim if succeeds { are_rounded(result.objects, policy) }

  // Rounding never pays for more than was lost.
  claim if succeeds {
    every line in result.objects { line.paid <= line.assessed }
  }

  // The event's rounding is the sum of the objects'.
  claim if succeeds {
    shows_change(
      result.rounding,
      result.objects.sum(line => line.rounded_by()),
      policy.rounding_clause,
    )
  }

  // It's the same working as for a year's first event.
  claim if succeeds {
    settle_event(policy, Standing(policy), findings) returns same and identical(same, result)
  }

  policy.check()
  settle_event(policy, Standing(policy), findings)
}

// Settles each of a year's events under the policy as it's written. They have to be in the order
// that they happened.
export fn settle_year(policy: Policy, events: [Event]) -> List<SettledEvent> fails YearProblem {
  claim terminates

  // A year is refused just if it has a problem, and the refusal says truly where that is.
  claim if succeeds {
    policy.is_valid() and events.all_distinct(event => event.name)
  }

  claim if fails YearProblem(problem) { problem.is_true_of(policy, events) }

  // No set is paid in part because some of its members have it under another spelling.
  claim if succeeds { policy.spells_sets_one_way() }

  // No event is paid twice because it was entered again under another spelling.
  claim if succeeds { are_unalike(events.map(event => event.name)) }

  // Each event keeps every rule for an event, from what the one before it left.
  claim if succeeds {
    result.size == events.size and are_settled(result, policy, events)
  }

  // The first is worked out just as `settle` does it.
  claim if succeeds and events.size > 0 {
    settle_event(policy, Standing(policy), events[0].findings) returns same
      and identical(same, result[0].settlement)
  }

  // Nothing else goes into an event's settlement, and so no later event does.
  claim if succeeds {
    every e, settled in result {
      settle_next(policy, standing_after(result, e, policy), events[e]) returns same
        and identical(same, settled)
    }
  }

  // The figures after each event account for it and all the earlier ones, as the policy is written.
  claim if succeeds {
    every e, settled in result { sums_up(settled.standing, result[..e + 1], policy) }
  }

  // An object's cover left is exactly the cap that the next event puts on it.
  claim if succeeds {
    every e in 1..result.size {
      every i, line in result[e].settlement.objects {
        line.due_before(0) == min(line.assessed, result[e - 1].standing.cover_left[i]).units
      }
    }
  }

  // Over the whole year, no object is paid above its insured value or loses more value than it had.
  claim if succeeds {
    every i, object in policy.objects {
      total_paid(result, i) <= object.insured_value.units
        and total_lost(result, i) <= object.insured_value.units
    }
  }

  // No yearly limit is exceeded.
  claim if succeeds {
    every term in policy.terms {
      if term.kind is :yearly_limit { total_under(result, term.scope) <= term.amount.units }
    }
  }

  policy.check() catch problem { fail YearProblem.in_policy(problem) }
  if find_alike(events.map(event => event.name)) is some((_, later)) {
    fail YearProblem.event_listed_twice(events[later].name)
  }

  var year = List<SettledEvent>(), standing = Standing(policy)
  for at, event in events {
    invariant year.size == at and are_settled(year, policy, events)
    invariant standing == standing_after(year, at, policy) and sums_up(standing, year, policy)
    invariant every e, earlier in year { sums_up(earlier.standing, year[..e + 1], policy) }
    invariant every e, earlier in year {
      settle_next(policy, standing_after(year, e, policy), events[e]) returns same
        and identical(same, earlier)
    }

    settled = settle_next(policy, standing, event)
    standing = settled.standing
    year.push(settled)
  }

  year
}
