import ./artclaim { settle_year }
import ./samples {
  chairs, cuts, deductible, destroyed, event, if_broken, limit, limit_per_object, only, payments,
  pictures, restorable, vases, yearly_limit,
}
import ./settlement { Reduction }

test "the second vase is worth only what the broken set left, and each event bears a deductible" {
  year = settle_year(Policy { ..vases(30_000), terms: [deductible("general", 700)] }, [
    event("pipe", [destroyed("left")], [if_broken("vases", 40)]),
    event("fire", [destroyed("right")]),
  ])
  expect year.map(settled => settled.name) == ["pipe", "fire"]
  expect payments(year[0].settlement) == [29_500, 11_800]
  expect year[0].standing.remaining_values == [0, 18_000]
  expect year[1].settlement.objects.map(line => line.assessed) == [0, 18_000]
  expect payments(year[1].settlement) == [0, 17_300]
  expect year[1].standing.paid_so_far == [29_500, 29_100]
}

test "a set loses value again only when another member is lost" {
  earlier: List<Event> = [
    event("first", [destroyed("A")], [if_broken("chairs", 20)]),
    event("second", [restorable("B", 500, 0)], [if_broken("chairs", 20)]),
  ]
  year =
    settle_year(chairs, earlier + [event("third", [destroyed("C")], [if_broken("chairs", 25)])])
  expect payments(year[0].settlement) == [10_000, 2000, 2000, 2000]
  expect payments(year[1].settlement) == [0, 500, 0, 0]
  expect payments(year[2].settlement) == [0, 2000, 8000, 2000]
  expect year[2].standing.remaining_values == [0, 6000, 0, 6000]

  unassessed = earlier + [event("third", [destroyed("C")])]
  expect settle_year(chairs, unassessed) fails :in_event("third", :set_not_assessed("chairs"))
}

test "earlier payments lower the cap, and the remaining value lowers the threshold" {
  events: List<Event> = [
    event("first", [restorable("painting", 40_000, 10)]),
    event("second", [restorable("painting", 45_000, 50)]),
  ]
  year = settle_year(pictures([]), events)
  expect payments(year[0].settlement) == [50_000, 0]
  expect year[0].standing.remaining_values == [90_000, 400_000]

  line = year[1].settlement.objects[0]
  expect line.loss.outcome == :not_worth_restoring(45_000, 45_000, 90_000)
  expect line.assessed == 90_000 and line.paid == 50_000
  expect line.reductions == [Reduction { clause: "value", term: none, amount: 40_000 }]

  third = event("third", [each(destroyed("painting"), restorable("painting", 0, 0))])
  expect settle_year(pictures([]), events + [third]) fails :in_event(
    "third",
    :object_is_gone("painting"),
  )
}

test "the policy's threshold is a percentage of the remaining value" {
  policy = Policy { ..pictures([]), total_loss_at: 60 }
  first = event("first", [restorable("painting", 0, 50)])

  lost = settle_year(policy, [first, event("second", [restorable("painting", 30_000, 0)])])
  expect lost.map(settled => settled.settlement.paid) == [50_000, 50_000]
  expect lost[1].settlement.objects[0].loss.outcome == :not_worth_restoring(30_000, 0, 30_000)

  kept = settle_year(policy, [first, event("second", [restorable("painting", 29_999.99, 0)])])
  expect kept[1].settlement.objects[0].loss.outcome == :restored
  expect kept[1].settlement.paid == 29_999.99 and kept[1].standing.cover_left[0] == 20_000.01
}

test "value that was lost is lost even if it wasn't paid, and a limit starts afresh" {
  year = settle_year(pictures([limit("event", 10_000)]), [
    event("first", [restorable("drawing", 0, 50)]),
    event("second", [destroyed("drawing")]),
  ])
  expect year.map(settled => settled.settlement.assessed) == [200_000, 200_000]
  expect year.map(settled => settled.settlement.paid) == [10_000, 10_000]
  expect year.map(settled => settled.standing.remaining_values[1]) == [200_000, 0]
}

test "a limit per object starts afresh, and only what it pays uses up the cover" {
  both = [restorable("painting", 15_000, 0), restorable("drawing", 4000, 0)]
  events = [event("first", both), event("second", both)]
  year = settle_year(pictures([limit_per_object("each", 10_000)]), events)
  expect year.map(settled => payments(settled.settlement)) == [[10_000, 4000], [10_000, 4000]]
  expect year[1].standing.cover_left == [80_000, 392_000]
}

test "a loss above both the remaining value and what's left to pay has one reduction" {
  policy = Policy { ..chairs, terms: [limit("low", 1000, only(["B"]))] }
  year = settle_year(policy, [
    event("first", [restorable("B", 0, 50)]),
    event("second", [destroyed("A"), restorable("B", 4500, 0)], [if_broken("chairs", 100)]),
  ])
  expect year[1].settlement.objects[1].reductions == [
    Reduction { clause: "value", term: none, amount: 4500 },
    Reduction { clause: "low", term: 0, amount: 4000 },
  ]
}

test "restoring an object uses up its cover, and not its value" {
  year = settle_year(pictures([]), [
    event("first", [restorable("painting", 60_000, 0)]),
    event("second", [restorable("painting", 40_000, 0)]),
    event("third", [destroyed("painting")]),
  ])
  expect year.map(settled => settled.standing.remaining_values[0]) == [100_000, 100_000, 0]
  expect year.map(settled => settled.standing.cover_left[0]) == [40_000, 0, 0]
  expect year.all(settled => settled.standing.cover_left[1] == 400_000)
  expect payments(year[2].settlement) == [0, 0]
}

test "a member with no cover left is paid nothing, and still breaks its set" {
  year = settle_year(vases(30_000), [
    event("first", [restorable("left", 20_000, 0)]),
    event("second", [restorable("left", 10_000, 0)]),
    event("third", [destroyed("left")], [if_broken("vases", 40)]),
  ])
  expect payments(year[2].settlement) == [0, 12_000]
  expect year[2].settlement.objects[0].reductions
    == [Reduction { clause: "value", term: none, amount: 30_000 }]
}

test "lost value lowers the cover, even if it wasn't paid" {
  events = [event("pipe", [restorable("drawing", 0, 50)])]
  year = settle_year(pictures([limit("event", 10_000)]), events)
  expect payments(year[0].settlement) == [0, 10_000]
  expect year[0].standing.cover_left == [100_000, 200_000]
}

test "a yearly limit is used up by what's paid after all of the terms" {
  year = settle_year(pictures([yearly_limit("year", 100_000), deductible("general", 2000)]), [
    event("first", [restorable("painting", 60_000, 0)]),
    event("second", [restorable("painting", 10_000, 0), restorable("drawing", 40_000, 0)]),
  ])
  expect payments(year[0].settlement) == [58_000, 0]
  expect year[0].standing.limits_left == [42_000, none]
  expect cuts(year[1].settlement) == [8000, 2000]
  expect payments(year[1].settlement) == [8000, 32_000]
  expect year[1].standing.limits_left == [2000, none]
}

test "a yearly limit that's used up pays nothing more, even beside another with the same clause" {
  terms = [yearly_limit("year", 1000, only(["painting"])), yearly_limit("year", 9000)]
  both = [restorable("painting", 3000, 0), restorable("drawing", 3000, 0)]
  year = settle_year(pictures(terms), ["1", "2", "3", "4"].map(name => event(name, both)))
  expect year.map(settled => payments(settled.settlement))
    == [[1000, 3000], [0, 3000], [0, 2000], [0, 0]]
  expect year.map(settled => settled.standing.limits_left) == [[0, 5000], [0, 2000], [0, 0], [0, 0]]
}

test "a yearly limit that lists no objects is never used" {
  policy = pictures([yearly_limit("year", 5000, only([]))])
  year = settle_year(policy, [event("fire", [destroyed("painting")])])
  expect payments(year[0].settlement) == [100_000, 0] and year[0].standing.limits_left == [5000]
}

test "a survivor that loses all of its value to the set is gone" {
  pipe = event("pipe", [destroyed("left")], [if_broken("vases", 100)])
  year = settle_year(vases(30_000), [pipe, event("fire", [], [if_broken("vases", 50)])])
  expect payments(year[0].settlement) == [30_000, 30_000]
  expect year[0].standing.remaining_values == [0, 0]
  expect year[1].settlement.assessed == 0 and year[1].standing == year[0].standing

  fire = event("fire", [destroyed("right")])
  expect settle_year(vases(30_000), [pipe, fire]) fails :in_event("fire", :object_is_gone("right"))
}

test "a year may have no events" { expect settle_year(vases(30_000), []) == [] }

test "a problem in the policy names no event" {
  policy = Policy { ..vases(30_000), terms: [limit("some", 5, only(["urn"]))] }
  expect settle_year(policy, []) fails :in_policy(:unknown_object("urn"))
  expect settle_year(policy, [event("pipe", [destroyed("urn")])]) fails :in_policy(
    :unknown_object("urn")
  )
}

test "the first event that has a problem is named, whatever kind a later one has" {
  events = [event("pipe", [destroyed("left")]), event("fire", [destroyed("urn")])]
  expect settle_year(vases(30_000), events) fails :in_event("pipe", :set_not_assessed("vases"))
  expect settle_year(vases(30_000), events.reversed()) fails :in_event(
    "fire",
    :unknown_object("urn"),
  )
}

fn year_message(problem: YearProblem) -> Text { "{problem}" }

test year_message {
  :in_policy(:set_of_one("s"))      => `the set "s" has only one member`
  :event_listed_twice("e")          => `more than one event is named "e"`
  :in_event("e", :unknown_set("s")) => `in the event "e", the policy doesn't have the set "s"`
}
