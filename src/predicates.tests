fn parsed(text: Str) -> Predicate { read_predicate(words.split_words(text)) }

expect parsed("races") == Predicate { verb: "race" }
expect parsed("still races these days") == Predicate { verb: "race", assumes_past: true }

expect parsed("doesn't race any more")
  == Predicate { helper: "do", verb: "race", is_negated: true, assumes_past: true }

expect parsed("is no longer racing")
  == Predicate { helper: "be", verb: "race", is_negated: true, assumes_past: true }

expect parsed("has never raced")
  == Predicate { helper: "have", verb: "race", is_negated: true, is_never: true, is_perfect: true }

expect parsed("has been racing") == Predicate { helper: "have", verb: "race" }
expect parsed("used to") == Predicate { is_past: true, is_lapsed: true }
expect parsed("hasn't") == Predicate { helper: "have", is_negated: true, is_perfect: true }
expect parsed("might race").is_hedged and parsed("is going to race").is_hedged
expect parsed("can't swim") == Predicate { helper: "do", verb: "swim", is_negated: true }

test "do, have and be can be main verbs" {
  (text, verb, complement) = each(
    ("does yoga", "do", "yoga"),
    ("has a llama", "have", "a llama"),
    ("has got a llama", "have", "a llama"),
    ("doesn't have a llama", "have", "a llama"),
    ("is very boring", "be", "boring"),
    ("is called Theo", "be", "called theo"),
  )
  found = parsed(text)
  expect found.verb == verb and plain_text(found.complement) == complement
}
