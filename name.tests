import random
import ./artclaim { settle, settle_year }
import ./findings { Findings }
import ./policy { Policy }
import ./problem { Problem }
import ./samples {
  deductible, destroyed, event, if_broken, insured, member, payments, pictures, policy_for,
  restorable, vases,
}
import ./year { SettledEvent }

// Chairs A and B are in "Stühle", with the ü as one character. C and D are in the set that's given.
fn chairs_with(set: Str) -> Policy {
  policy_for(
    ["A", "B"].map(id => member(id, 10_000, "St\u{fc}hle"))
      + ["C", "D"].map(id => member(id, 10_000, set))
  )
}

const broken_chair = Findings { objects: [destroyed("A")], sets: [if_broken("St\u{fc}hle", 40)] }

test "a set that's spelled in two ways is refused by both calls, whatever the findings are" {
  spelling = each("Stu\u{308}hle", "ST\u{dc}HLE", "St\u{fc}hle ")
  findings = each(broken_chair, Findings { objects: [] }, Findings { objects: [destroyed("E")] })
  policy = chairs_with(spelling)
  both = Problem.sets_alike("St\u{fc}hle", spelling)
  events = [event("pipe", findings.objects, findings.sets)]
  expect settle(policy, findings) fails Problem(problem) and problem == both
  expect settle_year(policy, events) fails :in_policy(problem) and problem == both
  expect settle_year(policy, []) fails :in_policy(problem) and problem == both
}

test "both spellings are given, even if one of them has only one member" {
  policy = policy_for([member("left", 1, "vases"), member("right", 1, "Vases")])
  expect settle(policy, Findings { objects: [] }) fails :sets_alike("vases", "Vases")
}

test "a sharp s is alike to its capitals" {
  policy = policy_for([member("left", 1, "Gefäße"), member("right", 1, "GEFÄSSE")])
  expect settle(policy, Findings { objects: [] }) fails :sets_alike("Gefäße", "GEFÄSSE")
}

test "a set that's spelled in one way is paid as a whole" {
  settlement = settle(chairs_with("St\u{fc}hle"), broken_chair)
  expect payments(settlement) == [10_000, 4000, 4000, 4000]
}

test "an accent tells two sets apart" {
  settlement = settle(chairs_with("Stuhle"), broken_chair)
  expect payments(settlement) == [10_000, 4000, 0, 0]
}

test "a finding has to name its set exactly" {
  spelling = each("Stu\u{308}hle", "ST\u{dc}HLE", "St\u{fc}hle ")
  findings = Findings { ..broken_chair, sets: [if_broken(spelling, 40)] }
  expect settle(chairs_with("St\u{fc}hle"), findings) fails :unknown_set(name) and name == spelling
}

test "ids that are alike are two objects" {
  policy = policy_for([insured("12a", 1000), insured("12A", 1000)])
  settlement = settle(policy, Findings { objects: [destroyed("12a"), destroyed("12A")] })
  expect payments(settlement) == [1000, 1000]
}

test "two events can't have exactly the same name" {
  expect settle_year(vases(30_000), [
    event("pipe", []),
    event("pipe", []),
  ]) fails :event_listed_twice("pipe")
  expect settle_year(
    vases(30_000),
    ["pipe", "pipe 2", "pip\u{e9}", ""].map(name => event(name, [])),
  ) succeeds
}

// In each event the painting costs 20,000 to restore, under a deductible of 700.
fn settle_events_named(names: [Text]) -> List<SettledEvent> {
  events = names.map(name => event(name, [restorable("painting", 20_000, 0)]))
  settle_year(pictures([deductible("general", 700)]), events)
}

test "an event whose name is alike to an earlier one's is refused, and named as it was entered" {
  expect settle_events_named(["pipe", "fire", "Pipe"]) fails :event_listed_twice("Pipe")
  expect settle_events_named(["pipe", "pipe "]) fails :event_listed_twice("pipe ")
  expect settle_events_named(["pipe", "fire", "FIRE", "pipe"]) fails :event_listed_twice("FIRE")
  expect settle_events_named(["", " "]) fails :event_listed_twice(" ")
}

test "events whose names differ in more than that are each paid" {
  expect settle_events_named(["pipe", "pipe 2"]).map(settled => settled.settlement.paid)
    == [19_300, 19_300]
}

test "case is as Unicode has it, for no language in particular" {
  expect settle_events_named(["KIR", "k\u{131}r"]).map(settled => settled.settlement.paid)
    == [19_300, 19_300]
  expect settle_events_named(["Straße", "STRASSE"]) fails :event_listed_twice("STRASSE")
}

test "a repeated name is refused before any findings, so the event that's named is never in doubt" {
  events = [event("pipe", [destroyed("urn")]), event("fire", []), event("pipe", [])]
  expect settle_year(vases(30_000), events) fails :event_listed_twice("pipe")
}

// The rest draws names, and types each in many ways. Which of them are alike follows from how they
// were made, so these tests ask nothing of the unicode library.

// Each row has the ways to type one part of a name.
const parts: List<List<Text>> = [
  ["u", "U"],
  ["\u{fc}", "\u{dc}", "u\u{308}", "U\u{308}"],
  ["\u{fa}", "\u{da}", "u\u{301}", "U\u{301}"],
  ["\u{3c3}", "\u{3c2}", "\u{3a3}"],
  ["n2", "N2"],
  ["n 2", "N 2"],
  ["n  2", "N  2"],
]

const margins: List<Text> = ["", "", "", " ", "\t", "\r\n", "\u{a0}", " \u{3000}"]

// Two names are alike just if they have the same rows of `parts`.
data Name { rows: List<Int>, typed: Text }

fn random_name(edit rng: random.Rng) -> Name {
  var rows = List<Int>(), typed = copy margins[rng.below(margins.size)]
  for _ in 0..rng.below(3) {
    row = rng.below(parts.size)
    rows.push(row)
    typed += parts[row][rng.below(parts[row].size)]
  }

  Name { rows, typed: typed + margins[rng.below(margins.size)] }
}

fn random_names(edit rng: random.Rng) -> List<Name> {
  var names = List<Name>()
  for _ in 0..2 + rng.below(5) { names.push(random_name(edit rng)) }
  names
}

fn are_two_spellings(first: Str, second: Str, names: [Name]) -> Bool {
  first != second
    and names.any(a => names.any(b => a.typed == first and b.typed == second and a.rows == b.rows))
}

test "a policy is refused just if two of its sets are alike, with both spellings" (seed: Int) {
  var rng = random.new(seed)
  for _ in 0..30 {
    names = random_names(edit rng)
    var objects =
      List.filled_by(2 * names.size, i => member("#{i}", 1000, names[i % names.size].typed))
    rng.shuffle(edit objects)
    policy = policy_for(objects)
    if names.any(a => names.any(b => a.rows == b.rows and a.typed != b.typed)) {
      expect settle(policy, Findings { objects: [] }) fails :sets_alike(first, second)
        and are_two_spellings(first, second, names)
      expect settle_year(policy, []) fails :in_policy(:sets_alike(first, second))
        and are_two_spellings(first, second, names)
    } else {
      expect settle(policy, Findings { objects: [] }) succeeds
      expect settle_year(policy, []) succeeds
    }
  }
}

fn first_alike(names: [Name]) -> Text? {
  for i, name in names {
    if names[..i].any(earlier => earlier.rows == name.rows) { return name.typed }
  }

  none
}

test "a year is refused just if two of its events are alike, at the first repeat" (seed: Int) {
  var rng = random.new(seed)
  for _ in 0..30 {
    names = random_names(edit rng)
    events = names.map(name => event(name.typed, []))
    if first_alike(names) is some(repeated) {
      expect settle_year(policy_for([]), events) fails :event_listed_twice(name)
        and name == repeated
    } else {
      year = settle_year(policy_for([]), events)
      expect year.map(settled => settled.name) == names.map(name => name.typed)
    }
  }
}
