// Draws names, and types each in many ways. Which of them are alike follows from how they were
// made, so these tests ask nothing of the unicode library.

import random
import ./artclaim { settle, settle_year }
import ./findings { Findings }
import ./samples { member, policy_for }
import ./year { Event }

// Each row has the ways to type one part of a name.
const parts: List<List<Text>> = [
  ["u", "U"],
  ["\u{fc}", "\u{dc}", "u\u{308}", "U\u{308}"],
  ["\u{fa}", "\u{da}", "u\u{301}", "U\u{301}"],
  ["\u{3c3}", "\u{3c2}", "\u{3a3}"],
  ["n2", "N2"],
  ["n 2", "N 2"],
  ["n  2", "N  2"],
]

const margins: List<Text> = ["", "", "", " ", "\t", "\r\n", "\u{a0}", " \u{3000}"]

// Two names are alike just if they have the same rows of `parts`.
data Name { rows: List<Int>, typed: Text }

fn random_name(edit rng: random.Rng) -> Name {
  var rows = List<Int>(), typed = copy margins[rng.below(margins.size)]
  for _ in 0..rng.below(3) {
    row = rng.below(parts.size)
    rows.push(row)
    typed += parts[row][rng.below(parts[row].size)]
  }

  Name { rows, typed: typed + margins[rng.below(margins.size)] }
}

fn random_names(edit rng: random.Rng) -> List<Name> {
  var names = List<Name>()
  for _ in 0..2 + rng.below(5) { names.push(random_name(edit rng)) }
  names
}

fn are_two_spellings(first: Str, second: Str, names: [Name]) -> Bool {
  first != second
    and names.any(a => names.any(b => a.typed == first and b.typed == second and a.rows == b.rows))
}

test "a policy is refused just if two of its sets are alike, with both spellings" (seed: Int) {
  var rng = random.new(seed)
  for _ in 0..30 {
    names = random_names(edit rng)
    var objects =
      List.filled_by(2 * names.size, i => member("#{i}", 1000, names[i % names.size].typed))
    rng.shuffle(edit objects)
    policy = policy_for(objects)
    if names.any(a => names.any(b => a.rows == b.rows and a.typed != b.typed)) {
      expect settle(policy, Findings { objects: [] }) fails :sets_alike(first, second)
        and are_two_spellings(first, second, names)
      expect settle_year(policy, []) fails :in_policy(:sets_alike(first, second))
        and are_two_spellings(first, second, names)
    } else {
      expect settle(policy, Findings { objects: [] }) succeeds
      expect settle_year(policy, []) succeeds
    }
  }
}

fn first_repeated(names: [Name]) -> Text? {
  for i, name in names {
    if names[..i].any(earlier => earlier.rows == name.rows) { return name.typed }
  }

  none
}

test "a year is refused just if two of its events are alike, at the first repeat" (seed: Int) {
  var rng = random.new(seed)
  for _ in 0..30 {
    names = random_names(edit rng)
    events = names.map(name => Event { name: name.typed, findings: Findings { objects: [] } })
    if first_repeated(names) is some(repeated) {
      expect settle_year(policy_for([]), events) fails :event_listed_twice(name)
        and name == repeated
    } else {
      year = settle_year(policy_for([]), events)
      expect year.map(settled => settled.name) == names.map(name => name.typed)
    }
  }
}
