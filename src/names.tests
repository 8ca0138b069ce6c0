// Telling one name from another, and from an ordinary word, through a ride.
import ./helpers { after, gain_from, ride_at, say, shrug_until, story_of }
import ./words

test "two friends aren't one friend with two names" {
  var ride = ride_at(:racing)
  _ = say(
    edit ride,
    each("I have a friend called Bob.", "Bob is my friend.") + " My friend Bob smokes.",
  )
  _ = say(edit ride, "I have a friend called Sue. My friend Sue doesn't smoke.")
  expect ride.slips == []
  expect ["your friend Bob smokes", "your friend Sue doesn't smoke"].all(
    fact => story_of(ride).has(fact)
  )
}

test "another dog can have another name" {
  ride = ride_at(:letter, ["I have a dog called Rex"])
  expect after(ride, "I have another dog called Fido").slips == []
  queried = after(ride, "My other dog barks")
  expect story_of(after(queried, "Yes")).has("you have another dog")
}

test "a pet's name is still an ordinary word" {
  expect ride_at(:pet_name, ["Lucky", "No, I'm lucky"]).slips == []
  expect story_of(ride_at(:pet_name, ["Olive", "I like olives"])).has("you like olives")
}

test "whatever the pet is called, a remark about something else is taken the same way" {
  line = each(
    "I am happy",
    "my brother is lucky",
    "my brother nibbles biscuits",
    "I eat pudding",
    "the road is wet",
  )
  ride = ride_at(:pet_name)
  for word in line.words().filter(word => word is not "I" | "am" | "is" | "my") {
    named = after(ride, "He's called {words.capitalized(word)}")
    expect (word, gain_from(named, line)) == (word, gain_from(after(ride, "He's called Bob"), line))
  }
}

test "a title may have a full stop" {
  var ride = ride_at(:pet_name)
  expect say(edit ride, each("Mr. Bites", "He's called Mr. Bites"))
    .starts_with("[Taken as said: your ferret is called Mr Bites.]")
}

test "a name doesn't go by its title" {
  var ride = ride_at(:pet_name, ["The Admiral"])
  shrug_until(edit ride, "One last thing")
  expect after(ride, "The Bishop").slips.size == 1
  expect ride_at(:pet_name, ["Mr Bites", "My ferret Mr Bites snores"]).slips == []
}

test "whatever comes before two names, she tells them apart and knows each again" {
  title = each("The", "Little", "Old", "Mr", "Sir", "Captain", "Princess", "The Old")
  (name, slip_count) = each(("{title} Tom", 0), ("{title} Jim", 1))
  var ride = ride_at(:pet_name, ["{title} Tom"])
  expect after(ride, "My ferret is called {name}").slips.size == slip_count
  if not title.starts_with("The") {
    expect after(ride, "My ferret {name} snores").slips.size == slip_count
  }

  with_cousin = after(ride, "I have a cousin called {title} Tom")
  expect after(with_cousin, "I have no cousin called {name}").slips.size == 1 - slip_count
  shrug_until(edit ride, "One last thing")
  expect after(ride, name).slips.size == slip_count
}
