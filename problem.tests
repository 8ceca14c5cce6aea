fn message(problem: Problem) -> Text { "{problem}" }

test message {
  :object_listed_twice("a")   => `the policy lists the object "a" more than once`
  :set_of_one("s")            => `the set "s" has only one member`
  :values_too_large           => "the insured values add up to too large an amount"
  :unknown_object("a")        => `the policy doesn't list the object "a"`
  :object_assessed_twice("a") => `the object "a" has more than one finding`
  :unknown_set("s")           => `the policy doesn't have the set "s"`
  :set_assessed_twice("s")    => `the set "s" has more than one finding`
  :set_not_assessed("s")      => `the set "s" is broken, and needs a finding`
  :object_is_gone("a")        => `the object "a" has a finding, but no value left to lose`
  :sets_alike("s", "S")       => `the sets "s" and "S" differ only in case, spaces or encoding`
}
