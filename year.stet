// The events of a policy year, and how each follows from the one before.

import ./event { settle_event }
import ./findings { Findings }
import ./policy { Policy }
import ./problem { Problem }
import ./settlement { Settlement }
import ./standing { Standing }

pub data Event {
  // The caller's name for the event, which no other in the year may have. It's compared exactly.
  name: Text,
  findings: Findings,
}

pub data SettledEvent {
  name: Text,
  settlement: Settlement,
  // How things stand after this event.
  standing: Standing,
}

// Why a year can't be settled.
pub type YearProblem =
  // The policy has this problem, whatever the events are.
  | in_policy(Problem)
  // More than one event has this name.
  | event_listed_twice(Text)
  // This is the first event whose findings have a problem.
  | in_event(event: Text, problem: Problem)

YearProblem is Shown {
  fn text(self) -> Text {
    match self {
      :in_policy(problem) => "{problem}"
      :event_listed_twice(name) => "more than one event is named \"{name}\""
      :in_event(name, problem) => "in the event \"{name}\", {problem}"
    }
  }
}

// Settles the year's next event, which finds things standing as `before` says.
pub fn settle_next(policy: Policy, before: Standing, event: Event) -> SettledEvent
    fails YearProblem {
  proved require policy.is_valid() and before.fits(policy)

  in_force = before.policy_in_force(policy)
  settlement = settle_event(in_force, before, event.findings) catch problem {
    fail YearProblem.in_event(event.name, problem)
  }

  standing = before.after(in_force, settlement.objects)
  SettledEvent { name: event.name, settlement, standing }
}
