// Finds names that repeat: exactly, as for ids, or just alike, as for sets and events.

import unicode

// Returns the first name that's exactly the same as an earlier one.
pub fn first_exact_repeat(names: [Text]) -> Text? {
  claim (result is none) == names.all_distinct(name => name)
  claim if result is some(repeated) { names.count(name => name == repeated) > 1 }

  var seen = Set<Text>()
  for at, name in names {
    invariant every other: Text { seen.has(other) == names[..at].has(other) }

    if seen.has(name) { return name }
    seen.add(name)
  }

  none
}

// True if they differ only in case, in white space at either end, or in whether an accented letter
// is one character or two. A name is alike to itself.
pub spec fn are_alike(name: Text, other: Text) -> Bool {
  unicode.name_key(name) == unicode.name_key(other)
}

// True if no name is alike to an earlier one.
pub spec fn are_unalike(names: [Text]) -> Bool {
  every i, name in names {
    every j in 0..i { not are_alike(names[j], name) }
  }
}

// True if the name at `at` is the first that's alike to an earlier one.
pub spec fn is_first_alike(names: [Text], at: Int) -> Bool {
  0 <= at < names.size
    and are_unalike(names[..at])
    and any j in 0..at { are_alike(names[j], names[at]) }
}

// Finds the first name that's alike to an earlier one, and returns the positions of both, in order.
pub fn find_alike(names: [Text]) -> (Size, Size)? {
  claim (result is none) == are_unalike(names)
  claim if result is some((earlier, later)) {
    earlier < later and is_first_alike(names, later) and are_alike(names[earlier], names[later])
  }

  var seen = Map<Text, Size>()
  for at, name in names {
    invariant are_unalike(names[..at])
    invariant every j in 0..at { seen.has(unicode.name_key(names[j])) }
    invariant every key, j in seen { j < at and key == unicode.name_key(names[j]) }

    key = unicode.name_key(name)
    if seen.get(key) is some(earlier) { return (earlier, at) }
    seen[key] = at
  }

  none
}
