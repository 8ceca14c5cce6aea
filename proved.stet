// The rules that compare one call with another.

import ./artclaim { settle, settle_year }
import ./policy { Policy }
import ./year { Event }

// A year's first event is settled just as it would be alone.
pub proof fn first_event_is_as_alone(policy: Policy, events: [Event]) {
  require events.size > 0
  claim if settle_year(policy, events) returns year
      and settle(policy, events[0].findings) returns alone {
    year[0].settlement == alone
  }
}

// If two years begin with the same events, those are settled the same in both.
pub proof fn later_events_change_nothing(
  policy: Policy,
  events: [Event],
  others: [Event],
  n: Size,
) {
  require n <= events.size and n <= others.size and events[..n] == others[..n]
  claim if settle_year(policy, events) returns year and settle_year(policy, others) returns other {
    year[..n] == other[..n]
  }

  if n > 0 { later_events_change_nothing(policy, events, others, n - 1) }
}
