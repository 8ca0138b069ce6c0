// Sentences that deny what her question takes for granted, as they go in a ride.
import ./facts { Fact, conflicts }
import ./helpers {
  Stop, after, asked, gain_from, racing_granted, ride_at, say, stops, story_of, takes_alike,
}
import ./nouns
import ./rides { Ride, reading_of }
import ./verbs
import ./wording

test "an emphatic or roundabout challenge is no confession" {
  (stop, line) = each(
    (Stop.swan, "I have never stolen a swan in my life"),
    (Stop.husband, "My husband doesn't exist"),
    (Stop.husband, "Never been married"),
    (Stop.husband, "I never married"),
    (Stop.husband, "I didn't have a husband"),
  )
  var ride = ride_at(stop)
  printed = say(edit ride, line)
  expect printed.contains("Maud has muddled you") and not printed.contains("Taken for granted")
}

// Whether the line escapes this assumption, and draws an objection only if she knows better.
fn is_challenge_to(ride: Ride, part: Fact, line: Str) -> Bool {
  next = after(ride, line)
  if ride.memory.believes(part) {
    next.slips.size == 1 and not gain_from(ride, line).has(part)
  } else {
    next.slips == [] and next.memory.believes(part.opposite())
  }
}

test "at every question, denying the past that it assumes is a challenge, however it's stressed" {
  for (ride, question) in stops(each(0..8)) {
    past = question.assumptions.first_where(fact => fact.time == :before) else continue
    subject = if past.who is [noun] { "My {noun}" } else { "I" }
    start = "{subject} never {verbs.past(past.verb)}"
    expect is_challenge_to(ride, past, "{start} anything")
    if past.object != "" {
      expect is_challenge_to(ride, past, "{start} that {past.object}")
    }

    for end in [
      "", "ever", "before", "once", "in my life", "in his whole life", "before in my life",
    ] {
      expect is_challenge_to(ride, past, "{start} {past.wording} {end}")
    }
  }
}

test "at every question about somebody, denying that they exist is a challenge" {
  line = each(
    "My _ doesn't exist",
    "They don't exist",
    "There is no _",
    "There's no such _",
    "They aren't my _",
    "I don't have one",
    "I never had one",
    "Never had one",
    "Don't have a _",
    "I didn't have a _",
    "I've never had a _ in my life",
  )
  for (ride, question) in stops(each(0..4)) {
    [noun] = question.subject() else continue
    expect is_challenge_to(ride, nouns.having([], noun), line.replace("_", noun))
  }
}

test "you can repeat her words in order to challenge them" {
  (stop, line) = each(
    (Stop.husband, "My husband? I'm not married"),
    (Stop.husband, "No he doesn't, I have no husband"),
    (Stop.swan, "I don't regret stealing a swan, because I never stole one"),
  )
  expect ride_at(stop, [line]).slips == []
}

test "a challenge to gossip stands beside a denial or an echo, but not beside an affirmation" {
  (stop, remark, is_affirmed) = each(
    (Stop.husband, "My husband?", false),
    (Stop.husband, "He doesn't.", false),
    (Stop.husband, "He never wrote limericks.", false),
    (Stop.husband, "My husband doesn't write anything.", false),
    (Stop.husband, "How could my husband write limericks?", false),
    (Stop.husband, "I've never met my husband.", false),
    (Stop.husband, "He does.", true),
    (Stop.husband, "My husband snores.", true),
    (Stop.husband, "I love my husband.", true),
    (Stop.swan, "I don't regret stealing a swan.", false),
    (Stop.swan, "I don't remember stealing a swan.", false),
    (Stop.swan, "I regret stealing a swan.", true),
  )
  ride = ride_at(stop)
  gossip = (ride.question else panic("no gossip")).assumptions[0]
  challenge = if stop == :swan {
    each("What swan?", "I never stole a swan.")
  } else {
    each("What husband?", "I'm single.", "I have no husband.")
  }

  line = each("{remark} {challenge}", "{challenge} {remark}")
  expect is_challenge_to(ride, gossip, line) == not is_affirmed
  expect after(ride, line).slips.size == if is_affirmed { 1 } else { 0 }
}

test "a challenge to the past stands beside a denial that assumes it" {
  remark =
    each("He hasn't started again", "He doesn't anymore", "He hasn't written limericks for years")
  expect ride_at(:husband, ["{remark}, because he never did"]).slips == []
}

test "not having raced lately is no challenge" {
  var ride = ride_at(:racing)
  expect say(
    edit ride,
    each("He hasn't raced lately", "He never raced again", "He never started again"),
  ).starts_with("{racing_granted} [Taken as said: your brother doesn't race.]")
}

test "he can be a boyfriend and not a husband" {
  var ride = ride_at(:husband)
  expect say(edit ride, "He's not my husband, he's my boyfriend")
    .contains("Wait. You have a boyfriend?")
}

test "once he isn't your husband, nothing that's said of him makes him one" {
  rest = each("he's my lodger", "he just lives here", "his name is Bob", "I like him", "he does")
  line = "He isn't my husband, {each("", "but")} {rest}"
  ride = ride_at(:husband, [line])
  expect ride.slips == [] and not story_of(ride).has("you have a husband")
}

test "a wife and not a husband isn't both" {
  ride = ride_at(:husband)
  line = "I have a wife, not a husband"
  expect wording.summarize(gain_from(ride, line)) == ["you have a wife", "you don't have a husband"]
  expect after(ride, line).slips == [] and asked(after(ride, line)) == "Do you swim?"
}

test "having one thing and not another denies the other just where she assumes it" {
  start = each("I have a boat", "No, I've got two boats", "I own a goat called Sue")
  end = each(", not a _", " not a _", " and not a _", ", but not a _ actually", ". Not a _!")
  for (ride, question) in stops(each(0, 1)) {
    for noun in ["brother", "sister", "husband", "wife", "ferret"] {
      (line, owned) = (start + end.replace("_", noun), nouns.having([], noun))
      if question.assumptions.has(owned) {
        expect takes_alike(ride, line, "{start}. I don't have a {noun}")
      } else {
        expect not reading_of(ride, line).speech.facts().any(fact => conflicts(fact, owned))
      }
    }
  }
}
