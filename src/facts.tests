const races = Fact { who: ["brother"], verb: "race" }
const has_brother = Fact { who: [], verb: "have", object: "brother" }

test "a broad denial rules out a narrow statement, but not the other way round" {
  on_sundays = Fact { ..races, object: "bike", detail: "on sundays" }
  expect conflicts(on_sundays, races.opposite())
  expect not conflicts(on_sundays.opposite(), races)
  expect on_sundays.implies(races) and not races.implies(on_sundays)
}

test "someone with no siblings has no brother" {
  has_sibling = Fact { ..has_brother, object: "sibling" }
  expect conflicts(has_sibling.opposite(), has_brother)
  expect not conflicts(has_sibling, has_brother.opposite())
}

test "a person has one name, home and job now, but may have had others" {
  first = Fact { who: [], verb: each(Attribute.all).verb, object: "a" }
  second = Fact { ..first, object: "b" }
  expect conflicts(first, second)
  expect not conflicts(first.at(:before), second.at(:before))
  expect not conflicts(has_brother, Fact { ..has_brother, object: "sister" })
}

test "what's said of a brother, or of his dog, rests on having a brother" {
  expect races.rests_on(has_brother)
  expect Fact { who: ["brother", "dog"], verb: "bark" }.rests_on(has_brother)
  expect not Fact { who: ["sister"], verb: "race" }.rests_on(has_brother)
  expect not has_brother.rests_on(has_brother)
}

test kind_of {
  "cousin Sue"     => "cousin"
  "other dog"      => "dog"
  "friend request" => "friend request"
  "ex wife"        => "ex wife"
  "other"          => "other"
}
