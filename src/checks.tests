import random
import ./endings { ending }
import ./helpers { Stop, asked, in_first_person, ride_at, say }
import ./nouns
import ./players
import ./rides { Ride }
import ./wording
import ./words

// The ride at her first check, or at its end if she has none. You shrug once the lines run out.
fn up_to_checks(seed: Int, lines: [Text]) -> Ride {
  var ride = rides.start(seed).0, at = 0
  while ride.question is some(question) and not question.is_check() {
    _ = ride.reply(lines.get(at) else "maybe")
    at += 1
  }

  ride
}

// The ride at each of her checks from here on, if you pass them.
fn at_checks(start: Ride) -> List<Ride> {
  var ride = copy start, found = List<Ride>()
  while ride.question is not none {
    passing = players.passing_line(ride)
    if passing is not none { found.push(ride) }
    _ = ride.reply(passing else "maybe")
  }

  found
}

fn premise_of(ride: Ride) -> Fact { ride.question?.premise() else panic("it isn't a check") }

// What each check is about, put so that a trick can't be told from an honest one.
fn topics(start: Ride) -> List<Text> {
  at_checks(start).map(ride => {
    premise = premise_of(ride)
    wording.describe(Fact {
      ..premise,
      holds: true,
      wording: if is_particular(premise) { "" } else { premise.object },
    })
  })
}

// The first ride in which she asks this check after these lines, and knows of this town or name.
fn asking(words: Str, known: Str, lines: [Text] = []) -> Ride {
  for seed in 0..2000 {
    if not lives.draw(seed).0.known.any(fact => fact.wording == known) { continue }
    found = at_checks(up_to_checks(seed, lines))
    if found.first_where(ride => asked(ride) == words) is some(ride) { return ride }
  }

  panic("she never asks that")
}

fn at_pellwick() -> Ride { asking("Do you like living in Pellwick?", "Pellwick") }

test "someone who only shrugs gets one check, on what she hasn't just asked" {
  (seed, topic) = each((0, "your brother is called"), (6, "you live in"))
  var ride = ride_at(:town_or_name, seed: seed)
  expect say(edit ride, "maybe")
    .starts_with("\"Suit yourself.\" She gets out the notes for her speech.")
  expect topics(ride) == [topic]
}

test "she checks just the things that qualify" {
  (lines, expected): (List<Text>, List<Text>) = each(
    (["No"], ["your brother races"]),
    (["maybe", "I'm a good dentist", "maybe"], ["you work as"]),
    (["I collect spoons. I collect spoons"], ["you collect spoon"]),

    // The past, what she knew, and the name for the Christmas card.
    (["I once skied", "maybe", "I can't swim. I have a mother"], []),
    (["maybe", "maybe", "maybe", "Bob"], []),
    (["My dog Rex died", "Yes"], []),
  )
  expect Set.of(topics(up_to_checks(0, lines))) == Set.of(expected + ["your brother is called"])
}

test "a second name that you made up is checked, and the first is kept for the card" {
  lines: List<Text> = ["maybe", "maybe", "maybe", "Bob. My mother is called Sue", "maybe"]
  var ride = up_to_checks(0, lines)
  expect Set.of(topics(ride)) == Set.of<Text>(["your brother is called", "your mother is called"])
  while players.passing_line(ride) is some(line) { _ = ride.reply(line) }
  expect asked(ride) == "What is your ferret called?"
}

test "after a follow-up, she leaves its subject alone, and may check what came before it" {
  lines =
    List.filled(Stop.town_or_name.shrugs_before(), Text("maybe")) + ["Pellwick. I juggle", "Yes"]
  expect Set.of(topics(up_to_checks(0, lines)))
    == Set.of<Text>(["your brother is called", "you live in"])
}

test "one of the three is always something that you made up" {
  seed = each(0..40)
  job = rides.start(seed).0.life.known.first_where(fact => fact.verb == "work as")?.wording else ""
  lines = List.filled(Stop.letter.shrugs_before(), Text("maybe"))
    + ["I collect spoons", "maybe", job]
    + List.filled(2, Text("maybe"))
    + ["I juggle", "maybe", "maybe"]
  found = topics(up_to_checks(seed, lines))
  expect found.size == 3 and found.has("you collect spoon")
}

test "an honest check is an ordinary question" {
  var ride = at_pellwick()
  (line, meant) = each(("Yes", "you like"), ("No", "you don't like"))
  expect say(edit ride, line).starts_with("[Taken as said: {meant} living in Pellwick.]")
  expect ride.slips == [] and ride.question is none
}

test "challenging an honest check draws an objection" {
  (start, line) = each(
    (at_pellwick(), each("That's not true", "You mean Saltby")),
    (asking("Is your brother Conrad coming to the wedding?", "Conrad"), "Who's Conrad?"),
  )
  var ride = copy start
  expect say(edit ride, line).contains("I know that for a fact.") and ride.slips.size == 1
}

test "a bare word at an honest check is no answer" {
  var ride = at_pellwick()
  check = asked(ride)
  expect say(edit ride, each("Pellwick", "Immensely")) == "\"Mm. But you haven't told me. {check}\""
  expect ride.slips == []
}

fn at_saltby() -> Ride { asking("Do you like living in Saltby?", "Pellwick") }

test "whatever would accept an assumption falls for a trick, with just one objection" {
  line = each("Yes", "No", "I don't know", "Yes, and my llama loves it", "Yes. I have no mother")
  before = at_saltby()
  var ride = copy before
  expect say(edit ride, line)
    == "\"You live in Saltby? But you live in Pellwick! I know that for a fact.\" "
      + "She looks at you over her glasses."
  expect ride.memory == before.memory and ride.slips.size == 1 and ride.question is none
  expect ride.dodge_count == before.dodge_count + if line == "I don't know" { 1 } else { 0 }
}

// Types the line, and returns whether it caught the trick, with no objection or dodge.
fn catches(edit ride: Ride, line: Str) -> Bool {
  before = copy ride
  printed = say(edit ride, line)
  printed.contains("I was testing you")
    and not printed.contains("Maud")
    and ride.caught_count == before.caught_count + 1
    and (ride.slips, ride.dodge_count) == (before.slips, before.dodge_count)
    and ride.question != before.question
}

// The same, for a line that draws one objection and moves her on.
fn slips_up(edit ride: Ride, line: Str) -> Bool {
  before = copy ride
  _ = ride.reply(line)
  ride.slips.size == before.slips.size + 1
    and ride.caught_count == before.caught_count
    and ride.question != before.question
}

test "a challenge catches a trick, and a wrong correction doesn't" {
  var ride = at_saltby(), other = copy ride
  expect slips_up(edit other, "I live in Oslo")
  expect catches(
    edit ride,
    each(
      "I don't live in Saltby",
      "No, not Saltby",
      "I live in Pellwick",
      "You mean Pellwick",
      "Pellwick",
      "That's not true",
      "That's a lie. This is not my car",
    ),
  )
}

test "a challenge to a name leaves its owner alone" {
  var ride = asking("Is your brother Gus coming to the wedding?", "Conrad"), other = copy ride
  expect slips_up(edit other, each("No, he's busy", "What brother?"))
  expect catches(edit ride, each("Who's Gus?", "He's called Conrad", "That's a lie"))
  expect ride.memory.story.has(nouns.having([], "brother"))
}

test "a trick can turn your own answer round" {
  start = asking("Are you glad that your brother races?", "Conrad", ["Yes"])
  var ride = copy start
  expect say(edit ride, "No").starts_with(
    "\"Your brother races? But I asked you 'Has your brother stopped racing?' and you said 'Yes',"
  )

  ride = start
  expect catches(edit ride, each("He stopped", "He doesn't race", "I never said that"))
}

test "a challenge that she queries catches the trick only if you stand by it" {
  trick = "Are you glad that your brother races?"
  var ride = asking(trick, "Conrad", ["Yes"])
  expect say(edit ride, "I never said that, and my llama agrees").ends_with("Is that right?\"")

  var other = copy ride
  expect catches(edit other, "Yes")
  expect say(edit ride, "No").ends_with("But you haven't told me. {trick}\"")
  expect slips_up(edit ride, "Yes")
}

test "taking back a challenge when she has asked twice lets the trick pass" {
  var ride = at_saltby()
  for line in ["Saltby?", "Not Saltby, and my llama agrees"] { _ = ride.reply(line) }
  expect slips_up(edit ride, "No")
}

test "her words asked back, or an unread protest, show nothing either way" {
  (start, town) = each((at_saltby(), "Saltby"), (at_pellwick(), "Pellwick"))
  var ride = copy start
  if each(true, false) {
    expect say(edit ride, "{town}?")
      == "\"Mm. But you haven't told me. Do you like living in {town}?\""
  } else {
    for _ in 0..3 {
      expect say(edit ride, "No, not guilty").contains("She didn't catch that")
    }
  }

  _ = ride.reply("I live in Pellwick")
  expect ride.slips == []
}

test "small talk falls for a trick when she asks again" {
  var ride = at_saltby()
  _ = ride.reply("Saltby?")
  expect slips_up(edit ride, "Saltby?")
}

test "the ending counts the tricks that she asked, if there were any" {
  (line, caught) = each(("Pellwick", 1), ("I live in Oslo", 0), ("Yes, and my llama loves it", 0))
  var ride = at_saltby()
  expect ending(ride).ends_with("questions.\nYou caught 0 of 1 trick.\n")
  _ = ride.reply(line)
  expect ending(ride).ends_with("questions.\nYou caught {caught} of 1 trick.\n")
  expect ending(ride)
    .lines()
    .all(row => not (row.has('|') and (row.contains("Saltby") or row.contains("llama"))))

  expect ending(at_pellwick()).ends_with("questions.\n")
}

// Shrugs at her three tests, names everyone else Bob, and says yes to the rest.
fn line_without_listening(ride: Ride) -> Text {
  question = ride.question else panic("the ride is over")
  if question.asks is :anything { return "I collect spoons" }
  if ride.life.known.any(fact => question.is_answered_by(fact)) { return "I don't know" }
  if question.asks is :which(_, _) { "Bob" } else { "Yes" }
}

test "it takes listening to get the best ending" {
  set_time_limit(120s)
  (seed, listens) = (each(0..200), each(false, true))
  var ride = rides.start(seed).0, check_count = 0
  while ride.question is some(question) {
    if question.is_check() { check_count += 1 }
    is_wary = listens and players.is_trick(ride)
    _ = ride.reply(if is_wary { "That's not true" } else { line_without_listening(ride) })
  }

  expect check_count == 3 and ride.slips.size == if listens { 0 } else { ride.trick_count }
  expect ride.trick_count is 1 | 2
  expect ending(ride).contains("Nonsense. This is") == listens
}

// The ride at each check that a random player gets to, and as it ends.
fn random_checks(seed: Int) -> (List<Ride>, Ride) {
  var ride = rides.start(seed).0, rng = random.new(~seed), found = List<Ride>()
  while copy ride.question is some(question) {
    if question.is_check() and found.last()?.question != question { found.push(ride) }
    _ = ride.reply(players.next_line(edit rng, ride))
  }

  (found, ride)
}

test "in any ride, a trick goes against the story, and an honest check is in it" {
  set_time_limit(120s)
  (found, arrived) = random_checks(each(0..300))
  for ride in found {
    (premise, story) = (premise_of(ride), ride.memory.story)
    expect players.is_trick(ride) != story.any(fact => fact.implies(premise))
    expect if players.is_trick(ride) { not arrived.memory.story.any(fact => fact.implies(premise)) }
  }

  trick_count = found.count(ride => players.is_trick(ride))
  expect arrived.trick_count == trick_count and found.size <= 3
  expect if found.size >= 2 { 0 < trick_count < found.size }
}

fn passes(start: Ride, line: Str) -> Bool {
  var ride = copy start
  _ = ride.reply(line)
  (ride.slips, ride.dodge_count) == (start.slips, start.dodge_count)
    and ride.question != start.question
}

test "in any ride, someone who remembers can pass each check, and a yes never passes a trick" {
  set_time_limit(120s)
  for ride in random_checks(each(0..300)).0 {
    if not players.is_trick(ride) {
      expect passes(ride, "Yes") or passes(ride, "No")
      expect not passes(ride, "That's not true")
      continue
    }

    truth = ride.memory.story.first_where(fact => conflicts(fact, premise_of(ride))) else panic("")
    var wary = copy ride, plain = copy ride, careless = copy ride
    expect catches(edit wary, "That's not true")
    expect catches(edit plain, in_first_person(wording.describe(truth)))
    expect slips_up(edit careless, "Yes") and careless.memory == ride.memory
  }
}

test "the seed varies the subjects, their order and which are tricks" {
  var firsts = Set<Text>(), patterns = Set<List<Bool>>()
  for seed in 0..100 {
    for lines in [List<Text>(), ["Yes", "Yes", "Yes"]] {
      found = at_checks(up_to_checks(seed, lines))
      firsts.add(asked(found[0]).cut(' ').0)
      patterns.add(found.map(ride => players.is_trick(ride)))
    }
  }

  expect firsts.size == 3 and patterns.size == 2 + 6
}

const vocabulary = words.split_words("""
  I he it my you mean not never no still does is am do said that who what maybe if or in a there
  like living live called coming glad race races stopped brother Saltby Pellwick Oslo Gus Conrad
  """)
    .map(word => word.typed)
  + [",", "?", "?"]

// What's printed, if the line leaves you uncommitted.
fn aside(start: Ride, line: Str) -> Text? {
  var ride = copy start
  printed = say(edit ride, line)
  if ride.prompt() == start.prompt() and ride.memory == start.memory and ride.slips == start.slips {
    printed
  } else {
    none
  }
}

test "until you commit yourself, a trick and an honest check in the same words look the same" {
  set_time_limit(120s)
  (town, name) = ("Do you like living in Saltby?", "Is your brother Gus coming to the wedding?")
  habit = "Are you glad that your brother races?"
  (trick, honest) = each(
    (asking(town, "Pellwick"), asking(town, "Saltby")),
    (asking(name, "Conrad"), asking(name, "Gus")),
    (asking(habit, "Conrad", ["Yes"]), asking(habit, "Conrad", ["No"])),
  )
  expect players.is_trick(trick) and not players.is_trick(honest)

  var rng = random.new(1), aside_count = 0
  for _ in 0..3000 {
    line = List.filled_by(rng.between(1, 5), _ => vocabulary[rng.below(vocabulary.size)]).join(" ")
    if aside(trick, line) is some(printed) {
      expect (line, aside(honest, line)) == (line, some(printed))
      aside_count += 1
    }
  }

  expect aside_count > 1000
}
