// The events of a policy year, and how each follows from the one before.

import ./event { can_be_settled, is_settled, settle_event }
import ./findings { Findings }
import ./policy { Policy, Scope }
import ./problem { Problem }
import ./settlement { Settlement }
import ./standing { Standing }
import ./terms { is_left_of, paid_under }

pub data Event {
  // The caller's name for the event, which no other in the year may have. It's compared exactly.
  name: Text,
  findings: Findings,
}

pub data SettledEvent {
  name: Text,
  settlement: Settlement,
  // How things stand after this event.
  standing: Standing,
}

// Why a year can't be settled.
pub type YearProblem =
  // The policy has this problem, whatever the events are.
  | in_policy(Problem)
  // More than one event has this name.
  | event_listed_twice(Text)
  // This is the first event whose findings have a problem.
  | in_event(event: Text, problem: Problem)

YearProblem is Shown {
  fn text(self) -> Text {
    match self {
      :in_policy(problem) => "{problem}"
      :event_listed_twice(name) => "more than one event is named \"{name}\""
      :in_event(name, problem) => "in the event \"{name}\", {problem}"
    }
  }
}

// Settles the year's next event, which finds things standing as `before` says.
pub fn settle_next(policy: Policy, before: Standing, event: Event) -> SettledEvent
    fails YearProblem {
  proved require policy.is_valid() and before.fits(policy)
  claim succeeds == can_be_settled(policy, before, event.findings)
  claim if fails YearProblem(refusal) {
    refusal is :in_event(name, problem)
      and name == event.name
      and problem.is_in_findings(policy, before.remaining_values, event.findings)
  }

  claim if succeeds { result.settles(event, policy, before) }

  in_force = before.policy_in_force(policy)
  settlement = settle_event(in_force, before, event.findings) catch problem {
    fail YearProblem.in_event(event.name, problem)
  }

  standing = before.after(in_force, settlement.objects)
  SettledEvent { name: event.name, settlement, standing }
}

// True if this settles the event by every rule, under the policy that `before` puts in force.
pub spec fn SettledEvent.settles(self, event: Event, policy: Policy, before: Standing) -> Bool {
  @name == event.name and can_be_settled(policy, before, event.findings) and any in_force: Policy {
    before.puts_in_force(in_force, policy)
      and is_settled(@settlement, in_force, before, event.findings)
      and @standing.follows(before, in_force, @settlement.objects)
  }
}
