// Compares the names that people type for sets and events.

import unicode

// True if they differ only in case, in white space at either end, or in whether an accented letter
// is one character or two. A name is alike to itself.
pub spec fn are_alike(name: Text, other: Text) -> Bool {
  unicode.name_key(name) == unicode.name_key(other)
}
