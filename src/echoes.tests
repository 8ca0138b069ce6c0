import ./helpers { Stop, after, in_first_person, ride_at, say, stops, story_of, takes_alike }

test "being surprised at a husband doesn't accept him" {
  var ride = ride_at(:husband)
  expect say(edit ride, each("My husband?", "My husband writes limericks?"))
    == "\"Mm. But you haven't told me. Does your husband still write limericks?\""
  expect story_of(after(ride, "Yes")).has("your husband writes limericks")
  expect say(edit ride, "What husband?").contains("you never had a husband") and ride.slips == []
}

test "any stretch of any question, asked back, is small talk" {
  set_time_limit(120s)
  (seed, frame) = each((0, "_?"), (1, "Sorry, _?!"), (2, "What? _, dear?"), (6, "_!? Really?"))
  for (ride, question) in stops(seed) {
    turned = in_first_person(question.words)
    hers = words.split_words(turned.replace("What's", "What is"))
    for end in 1..=hers.size {
      for start in 0..end {
        // A bare "What?" asks her to say it again.
        part = words.typed_text(hers[start..end])
        if part != "What" {
          expect takes_alike(ride, frame.replace("_", part), "The road is wet")
        }
      }
    }
  }
}

test "her words can be asked back in another form, but not with anything added" {
  (stop, line, is_small_talk) = each(
    (Stop.swan, "Me, steal a swan?", true),
    (Stop.swan, "I regretted stealing it?", true),
    (Stop.husband, "He still writes them?", true),
    (Stop.husband, "My husband's limericks?", true),
    (Stop.husband, "My husband? Yes", false),
    (Stop.husband, "My husband", false),
    (Stop.husband, "He does, right?", false),
    (Stop.husband, "My husband snores?", false),
    (Stop.husband, "My llama?", false),
    (Stop.racing, "Have I stopped racing?", false),
  )
  expect takes_alike(ride_at(stop), line, "The road is wet") == is_small_talk
}
