// Settles an art insurance claim for one event, or for each event in a policy year.

// So no sum of money can overflow, whatever the input.
must only panic explicitly

import ./assess { are_assessed, covers_broken_sets }
import ./checks {
  bear_out_total_losses, covers_touched_sets, restore_the_unharmed, stay_within_a_coin,
}
import ./deductible { bears_a_deductible, pays_least, takes_best_deductible, takes_one_deductible }
import ./event { settle_event }
import ./findings { Findings }
import ./name { are_unalike, find_alike }
import ./policy { Policy }
import ./problem { Problem }
import ./rounding { are_rounded }
import ./settlement { Settlement, shows_change }
import ./standing { Standing }
import ./terms { is_within, was_applied }
import ./warning { needs_warning }
import ./year {
  Event, SettledEvent, YearProblem, are_settled, settle_next, standing_after, sums_up, total_lost,
  total_paid, total_under,
}

// Settles all the damage that one event did, as if no other had come before it.
export fn settle(policy: Policy, findings: Findings) -> Settlement fails Problem {
  // The four rules in SPEC.md come first. No object is paid above its insured value.
  claim if succeeds {
    result.objects.size == policy.objects.size and every i, line in result.objects {
      line.object == policy.objects[i].id and line.paid <= policy.objects[i].insured_value
    }
  }

  // Loss to a set is never counted twice, so no object loses more value than it had.
  claim if succeeds {
    every i, line in result.objects {
      line.loss.lost_value + line.loss.set_loss <= policy.objects[i].insured_value
    }
  }

  // The deductible is taken once.
  claim if succeeds { takes_one_deductible(policy.terms, result.steps) }

  // Paid and unpaid amounts add up to the assessed loss, with a clause for every reduction.
  claim if succeeds {
    every line in result.objects {
      line.adds_up() and line.cites(policy, policy.terms.size) and line.is_in_order()
    }
  }

  claim if succeeds {
    result.assessed.units == result.objects.sum(line => line.assessed.units)
      and result.paid.units == result.objects.sum(line => line.paid.units)
      and result.paid.units + result.unpaid.units == result.assessed.units
  }

  // Losses: each follows from the findings.
  spec values = policy.insured_values()

  claim if succeeds {
    are_assessed(result.objects.map(line => line.loss), policy, values, findings)
  }

  // This is a plain check on `are_assessed`.
  claim if succeeds {
    bear_out_total_losses(result.objects, policy)
      and restore_the_unharmed(result.objects, policy, findings)
  }

  // Limits: the cap and then each term take just what they have to, and no limit is exceeded.
  claim if succeeds {
    every i, line in result.objects {
      line.due_before(0) == min(line.assessed, policy.objects[i].insured_value).units
    }
  }

  claim if succeeds {
    result.steps.size == policy.terms.size and every k, step in result.steps {
      was_applied(result.objects, policy.terms[k], k, step, is_chosen: step.cut > 0)
        and is_within(result.objects, policy.terms[k])
    }
  }

  // Warnings: one is on just the group limits whose objects later limits hold in part.
  claim if succeeds {
    every k, step in result.steps {
      step.has_order_warning == needs_warning(result.objects, policy.terms, result.steps, k)
    }
  }

  // Which deductible: the one that leaves the lowest payment, then takes the most, then is first.
  claim if succeeds {
    takes_best_deductible(result.objects, policy.terms, result.steps)
  }

  // This is a plain check on `takes_best_deductible`.
  claim if succeeds {
    pays_least(result.objects, policy.terms)
      and bears_a_deductible(result.objects, policy.terms, result.steps)
  }

  // Rounding: each payment is the nearest multiple that breaks no rule, and the event's rounding is
  // the sum of the objects'.
  claim if succeeds { are_rounded(result.objects, policy) }
  claim if succeeds {
    change = result.objects.sum(line => line.rounded_by())
    shows_change(result.rounding, change, policy.rounding_clause)
  }

  // This is a plain check on `are_rounded`.
  claim if succeeds { stay_within_a_coin(result.objects, policy) }

  // Refusals: input is refused just if it contradicts itself, or a broken set's survivors have no
  // finding, and the problem that's given is one that it really has.
  spec is_valid = policy.is_valid() and findings.is_valid(policy)

  claim succeeds == (is_valid and covers_broken_sets(policy, values, findings))
  claim if fails Problem(problem) {
    problem.is_in_policy(policy) or problem.is_in_findings(policy, values, findings)
  }

  // This is a plain check on `covers_broken_sets`.
  claim if is_valid and covers_touched_sets(policy, findings) { succeeds }

  // The call comes back, with the same working as for a year's first event.
  claim terminates
  claim if succeeds {
    settle_event(policy, Standing(policy), findings) returns same and identical(same, result)
  }

  policy.check()
  settle_event(policy, Standing(policy), findings)
}

// Settles each of a year's events under the policy as it's written. They have to be in the order
// that they happened.
export fn settle_year(policy: Policy, events: [Event]) -> List<SettledEvent> fails YearProblem {
  // Each event keeps every rule for an event, from what the one before it left.
  claim if succeeds {
    result.size == events.size and are_settled(result, policy, events)
  }

  // Over the whole year, no object is paid above its insured value or loses more value than it had,
  // and no yearly limit is exceeded. These are plain checks on `sums_up`, below.
  claim if succeeds {
    every i, object in policy.objects {
      total_paid(result, i) <= object.insured_value.units
        and total_lost(result, i) <= object.insured_value.units
    }
  }

  claim if succeeds {
    every term in policy.terms {
      if term.kind is :yearly_limit { total_under(result, term.scope) <= term.amount.units }
    }
  }

  // Standing: the figures after each event account for it and all the earlier ones, and an object's
  // cover left is exactly the cap that the next event puts on it.
  claim if succeeds {
    every e, settled in result { sums_up(settled.standing, result[..e + 1], policy) }
  }

  claim if succeeds {
    every e in 1..result.size {
      every i, line in result[e].settlement.objects {
        line.due_before(0) == min(line.assessed, result[e - 1].standing.cover_left[i]).units
      }
    }
  }

  // Order: the first event is worked out just as `settle` does it, and each from only the standing
  // before it. proved.stet shows from these that no event changes an earlier one.
  claim if succeeds and events.size > 0 {
    settle_event(policy, Standing(policy), events[0].findings) returns same
      and identical(same, result[0].settlement)
  }

  claim if succeeds {
    every e, settled in result {
      settle_next(policy, standing_after(result, e, policy), events[e]) returns same
        and identical(same, settled)
    }
  }

  // Refusals: a year is refused just if it has a problem, and the refusal says truly where that is.
  // So no event is paid twice because it was entered again under a name that's alike.
  claim if succeeds {
    policy.is_valid() and are_unalike(events.map(event => event.name))
  }

  claim if fails YearProblem(problem) { problem.is_true_of(policy, events) }

  // The other claims would all hold of a call that never came back.
  claim terminates

  policy.check() catch problem { fail YearProblem.in_policy(problem) }
  if find_alike(events.map(event => event.name)) is some((_, later)) {
    fail YearProblem.event_listed_twice(events[later].name)
  }

  var year = List<SettledEvent>(), standing = Standing(policy)
  for at, event in events {
    invariant year.size == at and are_settled(year, policy, events)
    invariant standing == standing_after(year, at, policy) and sums_up(standing, year, policy)
    invariant every e, earlier in year { sums_up(earlier.standing, year[..e + 1], policy) }
    invariant every e, earlier in year {
      settle_next(policy, standing_after(year, e, policy), events[e]) returns same
        and identical(same, earlier)
    }

    settled = settle_next(policy, standing, event)
    standing = settled.standing
    year.push(settled)
  }

  year
}
