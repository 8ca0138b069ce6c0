import ./helpers {
  Stop, after, asked, queried_news, ride_at, say, stops, story_of, swan_denied, takes_alike,
}
import ./rides { reading_of }
import ./wording

const lie_callings: List<Text> = [
  "That's a lie",
  "That's not true",
  "I did no such thing",
  "No, that isn't true!",
  "Not true",
  "it's a lie",
  "Well, that's just not true, auntie",
  "That's a complete lie",
  "That's wrong",
]

const maud_blamings: List<Text> = [
  "Maud is wrong",
  "maud's lying",
  "Cousin Maud is mistaken",
  "No, Maud lied",
  "She's wrong",
  "I think Maud must be mistaken",
  "Maud was quite wrong about that",
]

test "calling the gossip a lie is no confession" {
  var ride = ride_at(:swan)
  expect asked(ride) == "Do you regret stealing a swan?"
  expect say(
    edit ride,
    each("That's a lie", "That's not true", "I did no such thing", "Maud is wrong"),
  ).starts_with("[Taken as said: you never stole a swan.] \"No? Then Maud has muddled you")
  expect ride.slips == [] and not story_of(ride).has("you once stole a swan")
  expect asked(ride) == "Do you still wear armbands?"
}

test "gossip in two parts stays open until you name the part that's wrong" {
  var ride = ride_at(:husband)
  expect asked(ride) == "Does your husband still write limericks?"
  for _ in 0..3 {
    expect say(edit ride, "Maud is wrong").contains("Name the part")
  }

  expect ride == ride_at(:husband)
  expect say(edit ride, each("What husband?", "My husband never did"))
    .contains("Maud has muddled you")
}

test "she objects if you call what she knows a lie" {
  var ride = ride_at(:racing)
  expect say(edit ride, "That's a lie")
    .contains("But your brother once raced! I know that for a fact.")
  expect story_of(ride) == ["you have a brother"] and ride.slips.size == 1
}

test "at every question, calling it a lie never accepts the past that it assumes" {
  for (ride, question) in stops(each(0..8)) {
    has_past = question.assumptions.any(fact => fact.time == :before)
    names_maud = question.preamble.contains("Maud")
    for line in if names_maud { lie_callings + maud_blamings } else { lie_callings } {
      if question.preamble.contains("another of Maud's") {
        expect after(ride, line) == ride
      } else {
        is_challenge = has_past or question.is_check()
        expect takes_alike(ride, line, if is_challenge { "That never happened" } else { "No" })
      }
    }
  }
}

test "blaming Maud is small talk where she wasn't named" {
  for (ride, question) in stops(0) {
    if question.preamble.contains("Maud") { continue }
    for fault in ["wrong", "lying", "mistaken"] {
      expect takes_alike(ride, "Maud is {fault}", "The road is wet")
    }
  }
}

test "calling a queried reply a lie takes it back" {
  ride = ride_at(each(Stop.racing, Stop.swan, Stop.husband), [
    each("No, my llama is worse", "No, I still smoke"),
  ])
  expect queried_news(ride) is not none and lie_callings.all(line => takes_alike(ride, line, "No"))
}

test "lies and filthy lies are lies" {
  var ride = ride_at(:swan)
  expect say(edit ride, each("Lies!", "All lies", "That's a filthy lie")).starts_with(swan_denied)
}

test "at every question, a lie is a lie whatever it's called" {
  var lines: List<Text> = ["Lies", "All lies!", "Lies, all lies", "It's all lies", "Oh, just lies"]
  for lie in ["a filthy", "an outrageous", "an utter", "a bare-faced", "a stinking", "a blorpish"] {
    for start in ["That's", "It is", "What"] { lines.push("{start} {lie} lie") }
  }

  lead = each("", "No, ", "My brother snores. ")
  for (ride, _) in stops(0) {
    for line in lines {
      expect takes_alike(ride, "{lead}{line}", "{lead}That's a lie")
    }
  }
}

test "saying that somebody lies isn't calling her question a lie" {
  line =
    each("He lies", "He cheats and lies", "He cheats, lies and snores", "He won, but lies about it")
  ride = ride_at(:racing, [line])
  expect ride.slips == [] and ride.memory.believes(nouns.doing(["brother"], "lie"))
}

test "putting Maud right is no confession" {
  var ride = ride_at(:swan)
  expect story_of(after(ride, "Yes, it was my brother's idea")).has("you once stole a swan")
  line = each("That was my brother", "No, it was my brother", "No, seeing as I never did")
  expect say(edit ride, line).starts_with(swan_denied)
  expect takes_alike(ride_at(:husband), "You mean my wife", "I have a wife, not a husband")
}

test "however it's put, pinning Maud's gossip on somebody else never accepts it" {
  set_time_limit(120s)
  for (ride, question) in stops(each(0..4)) {
    if question.kind is not :gossip { continue }

    name = ride.memory.story.first_where(fact => fact.verb == "be called") else {
      ride.life.known.last_where(fact => fact.verb == "be called") else panic("there's a sibling")
    }

    for lead in [
      "That was",
      "No, it was",
      "That's",
      "Oh, that must have been",
      "You mean",
      "Don't you mean",
    ] {
      for whom in [
        "my {name.who[0]}",
        name.wording,
        "my mother, dear",
        "my cousin",
        "somebody else",
        "Maud",
        "Bob",
      ] {
        line = "{lead} {whom}"
        next = after(ride, line)
        settled = if queried_news(next) is none { next } else { after(next, "Yes") }
        expect (line, settled.slips) == (line, [])
        expect (
          line,
          question.assumptions.filter(part => story_of(settled).has(wording.describe(part))),
        ) == (line, [])

        // Where the gossip has two parts, she asks which is wrong.
        past = question.assumptions[question.assumptions.size - 1]
        expect (line, next == ride or settled.memory.believes(past.opposite())) == (line, true)
      }
    }
  }
}

test "naming another partner challenges the one that Maud gave you" {
  (seed, whom) = (each(0..8), each("wife", "husband", "girlfriend", "partner"))
  (ride, question) = stops(seed)[Stop.husband.shrugs_before()]
  [spouse] = question.subject() else panic("she doesn't ask about one")
  line = each("You mean my _", "No, you must mean my _", "Do you mean my _?", "That's my _")
    .replace("_", whom)
  if whom == spouse {
    expect not reading_of(ride, line).is_challenge
  } else {
    expect takes_alike(ride, line, "I have a {whom}, not a {spouse}")
  }
}

test "somebody else can have a part in it without taking the blame" {
  line =
    each("Yes, it was my brother who told Maud", "No, it was my fault", "Maybe it was my brother")
  expect story_of(ride_at(:swan, [line])).has("you once stole a swan")
}

test "not guilty is no confession, however often it's said" {
  var ride = ride_at(:swan)
  line = each("No, not guilty", "No, not my doing")
  for _ in 0..3 {
    expect say(edit ride, line).contains("She didn't catch that")
  }

  expect not story_of(ride).any(fact => fact.contains("swan"))
  expect story_of(after(ride, "Yes, not a day goes by")).has("you regret stealing a swan")
  expect story_of(after(ride, "No")).has("you once stole a swan")
  expect say(edit ride, "I never did").starts_with(swan_denied) and ride.slips == []
}

// The game loses some of these, takes some for small talk, and can't tell what the rest point at.
pub const unread_protests: List<Text> = [
  "not blorp",
  "never blorp",
  "blorp not",
  "never in my life",
  "that isn't what happened",
  "it's not my doing",
  "the story was never true",
  "I never touched that thing",
  "I told you I never did",
]

test "an unread protest at gossip or a check is free, unless the line challenges her or says yes" {
  set_time_limit(120s)
  for (ride, question) in stops(each(0..4)) {
    for protest in unread_protests {
      if not question.preamble.contains("Maud") and not question.is_check() {
        expect if question.asks is :whether(_) { after(ride, "No, {protest}") != ride }
        continue
      }

      for start in [ride, after(ride, "The road is wet")] {
        for rest in ["", "No", "Not really", "Maybe", "I juggle", "No. My llama spits"] {
          expect after(start, "{rest}. {protest}") == start
          expect after(start, "{protest}. {rest}") == start
        }

        for rest in ["Yes", "Every day", "That never happened"] {
          expect after(start, "{rest}, {protest}") != start
        }
      }
    }
  }
}

test "a no to gossip accepts it if every not is read" {
  line = each(
    "No, I don't",
    "No, not really",
    "No, never",
    "Not anymore",
    "No, blorp",
    "No. I don't ski",
  )
  expect story_of(ride_at(:swan, [line])).has("you once stole a swan")
}
