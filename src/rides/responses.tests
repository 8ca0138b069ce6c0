import ../helpers { racing_granted, ride_at, say }

test "the note of lost words comes before the notes of what was taken" {
  var ride = ride_at(:racing)
  expect say(edit ride, "No. Blorp!").starts_with(
    "[Lost in the traffic: 'Blorp'.] {racing_granted} [Taken as said: your brother races.]"
  )
}

test "her retort follows what you meant, and the scenery moves on" {
  (line, retort) =
    each(("He gave it up", "That's a mercy."), ("He still does", "I was afraid of that."))
  var ride = ride_at(:racing)
  expect say(edit ride, line).contains("\"{retort}\" The doors lock themselves.")
}

test "she quotes both lines of a queried reply" {
  var ride = ride_at(:letter, ["My llama spits", "Yes"])
  expect say(edit ride, "I don't have a llama").starts_with(
    "\"You don't have a llama? But I asked you 'What's something about you that never gets into the Christmas letter?' and you said 'My llama spits ... Yes', so you have a llama.\""
  )
}

test "she cuts a long quotation short" {
  hobby = "juggle with flaming torches on most weekday afternoons in the garden"
  var ride = ride_at(:letter, ["I {hobby}"])
  expect say(edit ride, "I don't juggle").contains(
    "and you said 'I juggle with flaming torches on most weekday afternoons ...', so you {hobby}.\""
  )
}
