import ./helpers { ride_at, say }

test "a clause can open with a time or an adverb" {
  (line, meant) = each(
    ("Last year I bit a swan", "you bit a swan last year"),
    ("At night I write poems", "you write poems at night"),
    ("Sometimes I smoke", "you smoke"),
  )
  var ride = ride_at(:letter)
  expect say(edit ride, line).starts_with("[Taken as said: {meant}.]")
  expect ride_at(:swimming, [each("Sometimes I swim", "No, but sometimes I swim")]).slips.size == 1
}
