import ./players
import ./remarks
import ./rides { Ride }
import ./wording

// What's printed, without the line breaks.
fn say(edit ride: Ride, line: Str) -> Text {
  remarks.layout(ride.reply(line)).words().list().join(" ")
}

// The ride at her first check, or at its end if she has none. You shrug once the lines run out.
fn up_to_checks(seed: Int, lines: [Text]) -> Ride {
  var ride = rides.start(seed).0, at = 0
  while ride.question is some(question) and question.detail is none {
    _ = ride.reply(lines.get(at) else "maybe")
    at += 1
  }

  ride
}

// The ride at each of her checks from here on, if you pass them.
fn at_checks(start: Ride) -> List<Ride> {
  var ride = copy start, found = List<Ride>()
  while ride.question is not none {
    passing = players.passing_line(ride)
    if passing is not none { found.push(ride) }
    _ = ride.reply(passing else "maybe")
  }

  found
}

fn asked(ride: Ride) -> Text { ride.prompt()?.words else "" }

fn detail_of(ride: Ride) -> Fact { ride.question?.detail else panic("it isn't a check") }

// What each check is about, put so that a trick can't be told from an honest one.
fn topics(start: Ride) -> List<Text> {
  at_checks(start).map(ride => {
    detail = detail_of(ride)
    wording.describe(Fact {
      ..detail,
      holds: true,
      wording: if is_particular(detail) { "" } else { detail.object },
    })
  })
}

// The first ride in which she asks this check, after these lines.
fn asking(words: Str, lines: [Text] = []) -> Ride {
  for seed in 0..2000 {
    found = at_checks(up_to_checks(seed, lines))
    if found.first_where(ride => asked(ride) == words) is some(ride) { return ride }
  }

  panic("she never asks that")
}

test "someone who only shrugs gets one check, on what she hasn't just asked" {
  (seed, topic) = each((0, "your brother is called"), (6, "you live in"))
  var ride = rides.start(seed).0
  for _ in 0..12 { _ = ride.reply("maybe") }
  expect say(edit ride, "maybe")
    .starts_with("\"Suit yourself.\" She gets out the notes for her speech.")
  expect topics(ride) == [topic]
}

test "she checks just the things that qualify" {
  (lines, expected): (List<Text>, List<Text>) = each(
    (["No"], ["your brother races"]),
    (["maybe", "I'm a good dentist", "maybe"], ["you work as"]),
    (["I collect spoons. I collect spoons"], ["you collect spoon"]),

    // The past, what she knew, and the name for the Christmas card.
    (["I once skied", "maybe", "I can't swim. I have a mother"], []),
    (["maybe", "maybe", "maybe", "Bob"], []),
    (["My dog Rex died", "Yes"], []),
  )
  expect Set.of(topics(up_to_checks(0, lines))) == Set.of(expected + ["your brother is called"])
}

test "a second name that you made up is checked, and the first is kept for the card" {
  lines: List<Text> = ["maybe", "maybe", "maybe", "Bob. My mother is called Sue", "maybe"]
  var ride = up_to_checks(0, lines)
  expect Set.of(topics(ride)) == Set.of<Text>(["your brother is called", "your mother is called"])
  while players.passing_line(ride) is some(line) { _ = ride.reply(line) }
  expect asked(ride) == "What is your ferret called?"
}

test "after a follow-up, she leaves its subject alone, and may check what came before it" {
  lines = List.filled(12, Text("maybe")) + ["Pellwick. I juggle", "Yes"]
  expect Set.of(topics(up_to_checks(0, lines)))
    == Set.of<Text>(["your brother is called", "you live in"])
}

test "one of the three is always something that you made up" {
  seed = each(0..40)
  job = rides.start(seed).0.life.known.first_where(fact => fact.verb == "work as")?.wording else ""
  lines = List.filled(8, Text("maybe"))
    + ["I collect spoons", "maybe", job]
    + List.filled(2, Text("maybe"))
    + ["I juggle", "maybe", "maybe"]
  found = topics(up_to_checks(seed, lines))
  expect found.size == 3 and found.has("you collect spoon")
}

test "an honest check is an ordinary question" {
  var ride = asking("Do you like living in Pellwick?")
  (line, meant) = each(("Yes", "you like"), ("No", "you don't like"))
  expect say(edit ride, line).starts_with("[Taken as said: {meant} living in Pellwick.]")
  expect ride.slips == [] and ride.question is none
}

test "challenging an honest check draws an objection" {
  (check, line) = each(
    ("Do you like living in Pellwick?", each("That's not true", "You mean Saltby")),
    ("Is your brother Conrad coming to the wedding?", "Who's Conrad?"),
  )
  var ride = asking(check)
  expect say(edit ride, line).contains("I know that for a fact.") and ride.slips.size == 1
}

test "a bare word at an honest check is no answer" {
  check = "Do you like living in Pellwick?"
  var ride = asking(check)
  expect say(edit ride, each("Pellwick", "Immensely")) == "\"Mm. But you haven't told me. {check}\""
  expect ride.slips == []
}
