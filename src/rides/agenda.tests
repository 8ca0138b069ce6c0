import random
import ../helpers { asked, ride_at, say, shrug_until }
import ../players

test "gossip that you've already ruled out isn't raised" {
  var ride = ride_at(:racing)
  _ = say(edit ride, "No. I'm not married.")
  shrug_until(edit ride, "another of Maud's")
  expect ride.question is none
}

test "she skips a question that you've just answered, unless it has something to give away" {
  expect asked(ride_at(:racing, ["No. I don't pull teeth"])) == "Do you still pull teeth?"
  expect asked(ride_at(:keys, ["No. My ferret is called Bob"])) == "Do you regret stealing a swan?"
  expect asked(ride_at(:pet_name, ["Bob. I don't regret"])) == "Do you still wear armbands?"
}

test "whatever you type, she assumes only what she believes, but for Maud's gossip and tricks" {
  seed = each(0..100)
  var ride = start(seed).0, rng = random.new(~seed)
  while copy ride.question is some(question) {
    beliefs = ride.life.known + ride.memory.story
    unfounded = question.assumptions.filter(fact => not beliefs.any(each => each.implies(fact)))
    is_trick = players.is_trick(ride) and unfounded is [only] and question.premise() == only
    expect unfounded == [] or question.preamble.contains("Maud") or is_trick
    _ = ride.reply(players.next_line(edit rng, ride))
  }
}

test "she builds her next question on what you invent" {
  (line, follow_up) = each(
    ("No. I have a llama.", "What is your llama called?"),
    ("No. I have a llama called Gerald.", "Where does your llama live?"),
    ("No. I juggle.", "Does your mother know that you juggle?"),
  )
  var ride = ride_at(:racing)
  _ = say(edit ride, line)
  expect asked(ride) == follow_up
}

test "she follows up three inventions, and no more" {
  var ride = ride_at(:racing), follow_ups = List<Text>()
  for hobby in ["juggle", "knit", "ski", "surf"] {
    _ = say(edit ride, "No. I {hobby}.")
    if asked(ride).contains(hobby) { follow_ups.push(hobby) }
  }

  expect follow_ups == ["juggle", "knit", "ski"]
}

test "endless inventions don't make an endless ride" {
  var ride = ride_at(:racing)
  for at in 0..40 {
    if ride.question is not none { _ = say(edit ride, "I juggle {at} eggs") }
  }

  expect ride.question is none
}

test "her last question checks a name that you made up" {
  (name, slip_count) = each(("Gerald", 0), ("Gordon", 1))
  var ride = ride_at(:racing)
  _ = say(edit ride, "No. I have a llama called Gerald.")
  shrug_until(edit ride, "One last thing")
  expect asked(ride) == "What is your llama called?"
  _ = say(edit ride, name)
  expect ride.slips.size == slip_count and ride.question is none
}

test "her last question isn't about a name that's in the past" {
  line = each("I once had a dog called Rex", "My dog Rex died", "I was called Bob")
  var ride = ride_at(:racing, ["No. {line}", "Yes"])
  expect ride.memory.story.any(fact => fact.verb == "be called")
  shrug_until(edit ride, "One last thing")
  expect ride.question is none
}
