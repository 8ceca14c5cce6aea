// The events of a policy year, and how each follows from the one before.

import ./event { can_be_settled, is_settled, settle_event }
import ./findings { Findings }
import ./name { is_first_alike }
import ./policy { Policy, Scope }
import ./problem { Problem }
import ./settlement { Settlement, paid_under }
import ./standing { Standing, is_left_of }

pub data Event {
  // The caller's name for the event. No other in the year may have it, or one that differs only in
  // case, in white space at either end, or in whether an accented letter is one character or two.
  name: Text,
  findings: Findings,
}

pub data SettledEvent {
  name: Text,
  settlement: Settlement,
  // How things stand after this event.
  standing: Standing,
}

// Why a year can't be settled.
pub type YearProblem =
  // The policy has this problem, whatever the events are.
  | in_policy(Problem)
  // This is the first event whose name is the same as an earlier one's, or alike to it.
  | event_listed_twice(Text)
  // This is the first event whose findings have a problem.
  | in_event(event: Text, problem: Problem)

YearProblem is Shown {
  fn text(self) -> Text {
    match self {
      :in_policy(problem) => "{problem}"
      :event_listed_twice(name) => "more than one event is named \"{name}\""
      :in_event(name, problem) => "in the event \"{name}\", {problem}"
    }
  }
}

// Settles the year's next event, which finds things standing as `before` says.
pub fn settle_next(policy: Policy, before: Standing, event: Event) -> SettledEvent
    fails YearProblem {
  proved require policy.is_valid() and before.fits(policy)
  claim succeeds == can_be_settled(policy, before, event.findings)
  claim if fails YearProblem(refusal) {
    refusal is :in_event(name, problem)
      and name == event.name
      and problem.is_in_findings(policy, before.remaining_values, event.findings)
  }

  claim if succeeds { result.settles(event, policy, before) }
  claim if succeeds and before.is_untouched(policy) {
    settle_event(policy, before, event.findings) returns same and identical(same, result.settlement)
  }

  in_force = before.policy_in_force(policy)
  settlement = settle_event(in_force, before, event.findings) catch problem {
    fail YearProblem.in_event(event.name, problem)
  }

  standing = before.after(in_force, settlement.objects)
  SettledEvent { name: event.name, settlement, standing }
}

// True if this settles the event by every rule, under the policy that `before` puts in force.
pub spec fn SettledEvent.settles(self, event: Event, policy: Policy, before: Standing) -> Bool {
  opaque

  @name == event.name and can_be_settled(policy, before, event.findings) and any in_force: Policy {
    before.puts_in_force(in_force, policy)
      and is_settled(@settlement, in_force, before, event.findings)
      and @standing.follows(before, in_force, @settlement.objects)
  }
}

// How things stand after the first `n` events.
pub spec fn standing_after(year: [SettledEvent], n: Int, policy: Policy) -> Standing {
  require 0 <= n <= year.size

  if n == 0 { Standing(policy) } else { year[n - 1].standing }
}

// True if these settle the first so many events, each from what the one before it left.
pub spec fn are_settled(year: [SettledEvent], policy: Policy, events: [Event]) -> Bool {
  year.size <= events.size and every e, settled in year {
    settled.settles(events[e], policy, standing_after(year, e, policy))
  }
}

// True if the input really has this problem, and an event that's named is the first to have one.
pub spec fn YearProblem.is_true_of(self, policy: Policy, events: [Event]) -> Bool {
  match self {
    :in_policy(problem) => problem.is_in_policy(policy)
    :event_listed_twice(name) => policy.is_valid() and any e, event in events {
      event.name == name and is_first_alike(events.map(other => other.name), e)
    }
    :in_event(name, problem) => policy.is_valid()
      and any earlier: List<SettledEvent> { stops_at(earlier, policy, events, name, problem) }
  }
}

// True if the earlier events can be settled like this, and the next has that name and that problem.
pub spec fn stops_at(
  earlier: [SettledEvent],
  policy: Policy,
  events: [Event],
  name: Text,
  problem: Problem,
) -> Bool {
  event = events.get(earlier.size) else return false
  before = standing_after(earlier, earlier.size, policy)
  are_settled(earlier, policy, events)
    and event.name == name
    and before.fits(policy)
    and not can_be_settled(policy, before, event.findings)
    and problem.is_in_findings(policy, before.remaining_values, event.findings)
}

// The cents that these events paid for the object at `i`.
pub spec fn total_paid(year: [SettledEvent], i: Int) -> Int {
  year.sum(settled => settled.settlement.objects.get(i)?.paid.units else 0)
}

// The cents of its value that the object at `i` lost in these events, to damage or to its set.
pub spec fn total_lost(year: [SettledEvent], i: Int) -> Int {
  year.sum(settled => if settled.settlement.objects.get(i) is some(line) {
    line.loss.lost_value.units + line.loss.set_loss.units
  } else {
    0
  })
}

// The cents that these events finally paid for the objects in the scope.
pub spec fn total_under(year: [SettledEvent], scope: Scope) -> Int {
  year.sum(settled => paid_under(settled.settlement.objects, scope))
}

// True if the standing is what the policy gave, less all that these events lost and paid.
pub spec fn sums_up(standing: Standing, year: [SettledEvent], policy: Policy) -> Bool {
  standing.fits(policy)
    and (every i, object in policy.objects {
      standing.remaining_values[i].units == object.insured_value.units - total_lost(year, i)
        and standing.paid_so_far[i].units == total_paid(year, i)
    })
    and every k, term in policy.terms {
      is_left_of(standing.limits_left[k], term, total_under(year, term.scope))
    }
}
