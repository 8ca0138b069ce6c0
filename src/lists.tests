import ./helpers { after, ride_at, say }

test "each thing in a list counts, named or not" {
  var ride = ride_at(:letter)
  expect after(ride, "I have a dog and a sister called Jill").slips.size == 1
  expect say(edit ride, "I have a dog called Rex and a goat called Tom").starts_with(
    "[Taken as said: you have a dog; your dog is called Rex; you have a goat; your goat is called Tom.]"
  )
  expect after(ride, "I don't have a goat").slips.size == 1
}

test "the second half of a sentence isn't turned into its opposite" {
  line = each("I can't sing or swim", "I'm not a baker but a dentist", "I have no cat and a ferret")
  expect ride_at(:letter, [line]).slips == []
}
