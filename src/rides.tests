import random
import ./facts { conflicts }
import ./helpers {
  Stop, Stop, after, asked, gain_from, in_first_person, queried_news, racing_granted, ride_at, say,
  shrug_until, stops, story_of, swan_denied, takes_alike,
}
import ./idioms
import ./players
import ./verbs
import ./words

// These two let other tests see what's private to a ride.
pub fn without_exchanges(take ride: Ride) -> Ride { Ride { ..ride, exchanges: [] } }

pub fn reading_of(ride: Ride, line: Str) -> Reading { ride.reading_of(line) }

test "saying no accepts the brother and his past" {
  var ride = ride_at(:racing)
  expect asked(ride) == "Has your brother stopped racing?"
  expect say(edit ride, "No").starts_with(
    "[Taken for granted: you have a brother; your brother once raced.] [Taken as said: your brother races.]"
  )
}

test "in every ride, yes and no both accept all that a question takes for granted, but a trick" (
  seed: Int,
  answers: [Bool; 20],
) {
  var ride = start(seed).0
  for is_yes in answers {
    question = ride.question else break
    before = copy ride
    _ = say(edit ride, if is_yes { "Yes" } else { "No" })
    if players.is_trick(before) {
      expect ride.memory == before.memory and ride.slips.size == before.slips.size + 1
    } else if question.asks is :whether(_) {
      expect question.assumptions.all(fact => ride.memory.story.has(fact))
    }
  }
}

test "she objects to a challenge of what she knows" {
  var ride = ride_at(:racing)
  expect say(edit ride, "I don't have a brother")
    .contains("But you have a brother! I know that for a fact.")
  expect story_of(ride) == [] and ride.slips.size == 1
}

test "she gives way on gossip, whether or not it's true" {
  var ride = start(each(0..10)).0
  shrug_until(edit ride, "Cousin Maud")
  gossip = (ride.question else panic("no gossip")).assumptions[0]
  _ = say(edit ride, "The road is wet")
  expect say(edit ride, "I never did").contains("Maud has muddled you")
  expect ride.memory.story.has(gossip.opposite()) and ride.slips == []
}

test "an invention stays true, and she quotes it back" {
  var ride = ride_at(:racing)
  expect say(edit ride, "No. I juggle.").contains("You juggle!")
  shrug_until(edit ride, "Christmas")
  expect say(edit ride, "I don't juggle").contains(
    "But I asked you 'Has your brother stopped racing?' and you said 'No. I juggle.', so you juggle."
  )
}

test "what you let pass counts as your earlier words" {
  var ride = ride_at(:racing)
  shrug_until(edit ride, "another of Maud's")
  _ = say(edit ride, "No")
  expect say(edit ride, "I'm single").contains("and you said 'No', so you have a")
}

test "a queried reply is accepted if you stand by it" {
  var ride = ride_at(:racing)
  expect say(edit ride, "No, and my llama is worse").contains("Wait. You have a llama?")
  expect story_of(ride) == ["you have a brother", "your brother once raced"]
  _ = say(edit ride, each("Yes", "I do", "He's called Gerald"))
  expect ["you have a llama", "your brother races"].all(fact => story_of(ride).has(fact))
  expect ride.slips == [] and not asked(ride).contains("racing")
}

test "a queried reply can be taken back, and then she asks again" {
  var ride = ride_at(:racing)
  _ = say(edit ride, "No, and my llama is worse")
  _ = say(edit ride, each("No", "just kidding", "I don't have a llama", "I don't know"))
  expect not story_of(ride).has("you have a llama") and not story_of(ride).has("your brother races")
  expect ride.slips == [] and asked(ride) == "Has your brother stopped racing?"
}

test "she presses once, and then moves on" {
  var ride = ride_at(:racing)
  expect say(edit ride, "The road is wet").contains("But you haven't told me.")
  expect not say(edit ride, "The road is wet").contains("racing?")
  expect ride.dodge_count == 1 and story_of(ride).has("you have a brother")
}

const vocabulary = words.split_words("""
  I he she it my his no yes not never still again stopped have has is am do does a and or but if
  brother wife llama parrot Theo name called race racing smoke live in Saltby dentist know that
  what who to used up gave regret maybe you for like hate them work as married 's
  """)
    .map(word => word.typed)
  + [",", ".", "?", "'s"]

const sentences: List<Text> = [
  "yes",
  "no",
  "maybe",
  "I never did",
  "what wife?",
  "I'm single",
  "my wife smokes",
  "I have a llama",
  "my llama spits",
  "I have no pets",
  "I still smoke",
  "I have never smoked",
  "Theo",
  "blorp blorp blorp blorp blorp",
]

type Typed = sentence(u8) | jumble(List<u8>)

fn Typed.text(self) -> Text {
  match self {
    :sentence(at) => sentences[Int(at) % sentences.size]
    :jumble(picks) => picks.map(at => vocabulary[Int(at) % vocabulary.size]).join(" ")
  }
}

test "whatever you type, the story only grows, and a line that isn't understood costs nothing" (
  seed: u8,
  lines: List<Typed>,
) {
  var ride = start(seed).0
  for line in lines {
    if ride.question is none { break }
    before = copy ride
    printed = say(edit ride, line.text())
    expect ride.memory.story.starts_with(before.memory.story)
    if printed.contains("didn't catch that") { expect ride == before }
  }
}

test "a ride of jumbled words still arrives" {
  set_time_limit(120s)
  var rng = random.new(1)
  for seed in 0..300 {
    var ride = start(seed).0
    for _ in 0..200 {
      if ride.question is none { break }
      _ = say(edit ride, Typed.jumble(rng.bytes(rng.between(1, 7))).text())
    }

    expect ride.question is none
  }
}

test "two friends aren't one friend with two names" {
  var ride = ride_at(:racing)
  _ = say(
    edit ride,
    each("I have a friend called Bob.", "Bob is my friend.") + " My friend Bob smokes.",
  )
  _ = say(edit ride, "I have a friend called Sue. My friend Sue doesn't smoke.")
  expect ride.slips == []
  expect ["your friend Bob smokes", "your friend Sue doesn't smoke"].all(
    fact => story_of(ride).has(fact)
  )
}

test "calling the gossip a lie is no confession" {
  var ride = ride_at(:swan)
  expect asked(ride) == "Do you regret stealing a swan?"
  expect say(
    edit ride,
    each("That's a lie", "That's not true", "I did no such thing", "Maud is wrong"),
  ).starts_with("[Taken as said: you never stole a swan.] \"No? Then Maud has muddled you")
  expect ride.slips == [] and not story_of(ride).has("you once stole a swan")
  expect asked(ride) == "Do you still wear armbands?"
}

test "gossip in two parts stays open until you name the part that's wrong" {
  var ride = ride_at(:husband)
  expect asked(ride) == "Does your husband still write limericks?"
  for _ in 0..3 {
    expect say(edit ride, "Maud is wrong").contains("Name the part")
  }

  expect ride == ride_at(:husband)
  expect say(edit ride, each("What husband?", "My husband never did"))
    .contains("Maud has muddled you")
}

test "she objects if you call what she knows a lie" {
  var ride = ride_at(:racing)
  expect say(edit ride, "That's a lie")
    .contains("But your brother once raced! I know that for a fact.")
  expect story_of(ride) == ["you have a brother"] and ride.slips.size == 1
}

const lie_callings: List<Text> = [
  "That's a lie",
  "That's not true",
  "I did no such thing",
  "No, that isn't true!",
  "Not true",
  "it's a lie",
  "Well, that's just not true, auntie",
  "That's a complete lie",
  "That's wrong",
]

const maud_blamings: List<Text> = [
  "Maud is wrong",
  "maud's lying",
  "Cousin Maud is mistaken",
  "No, Maud lied",
  "She's wrong",
  "I think Maud must be mistaken",
  "Maud was quite wrong about that",
]

test "at every question, calling it a lie never accepts the past that it assumes" {
  for (ride, question) in stops(each(0..8)) {
    has_past = question.assumptions.any(fact => fact.time == :before)
    names_maud = question.preamble.contains("Maud")
    for line in if names_maud { lie_callings + maud_blamings } else { lie_callings } {
      if question.preamble.contains("another of Maud's") {
        expect after(ride, line) == ride
      } else {
        is_challenge = has_past or question.is_check()
        expect takes_alike(ride, line, if is_challenge { "That never happened" } else { "No" })
      }
    }
  }
}

test "blaming Maud is small talk where she wasn't named" {
  for (ride, question) in stops(0) {
    if question.preamble.contains("Maud") { continue }
    for fault in ["wrong", "lying", "mistaken"] {
      expect takes_alike(ride, "Maud is {fault}", "The road is wet")
    }
  }
}

test "calling a queried reply a lie takes it back" {
  ride = ride_at(each(Stop.racing, Stop.swan, Stop.husband), [
    each("No, my llama is worse", "No, I still smoke"),
  ])
  expect queried_news(ride) is not none and lie_callings.all(line => takes_alike(ride, line, "No"))
}

test "a name, a town or a job is picked out of a short answer" {
  (seed, stop, line, answer) = each(
    (0, Stop.town_or_name, "Still in Pellwick", "you live in Pellwick"),
    (0, Stop.town_or_name, "Still Pellwick", "you live in Pellwick"),
    (0, Stop.town_or_name, "Good old Pellwick", "you live in Pellwick"),
    (6, Stop.town_or_name, "Little Conrad", "your brother is called Conrad"),
    (0, Stop.pet_name, "Just Bob", "your ferret is called Bob"),
    (0, Stop.job, "Still a dentist", "you work as a dentist"),
  )
  var ride = ride_at(stop, seed: seed)
  expect say(edit ride, line).starts_with("[Taken as said: {answer}.]") and ride.slips == []
}

test "she objects to a different town or name" {
  (seed, line, objection) = each(
    (0, "Oslo", "You live in Oslo? But"),
    (0, "Still in Oslo", "You live in Oslo? But"),
    (6, "Theo", "Your brother is called Theo? But"),
  )
  var ride = ride_at(:town_or_name, seed: seed)
  expect say(edit ride, line).contains(objection) and ride.slips.size == 1
}

test "an evasion isn't a town or a job" {
  (stop, line) = each(
    (Stop.town_or_name, "Same as before"),
    (Stop.town_or_name, "Somewhere nice"),
    (Stop.job, "Same as always"),
  )
  ride = ride_at(stop)
  expect gain_from(ride, line) == [] and after(ride, line).slips == []
}

test "having no clue is a shrug" {
  expect takes_alike(
    ride_at(:town_or_name, seed: each(0, 6)),
    each("No clue", "Can't remember"),
    "I don't know",
  )
}

// Each point in a ride at which she asks for a name, a town or a job that she already has, with
// that answer. The llama's name is one that she has only from you.
fn quizzes(seed: Int) -> List<(Ride, Fact)> {
  name = ["Gerald", "Mr Bites", "Mary Jane"][seed % 3]
  var ride = after(start(seed).0, "No. I have a llama called {name}."), found = List<(Ride, Fact)>()
  while copy ride.question is some(question) {
    if question.asks is :which(_, _)
        and (ride.life.known + ride.memory.story).first_where(fact => question.is_answered_by(fact))
          is some(answer) {
      found.push((ride, answer))
    }

    _ = ride.reply(players.passing_line(ride) else "maybe")
  }

  expect found.size == 3
  found
}

// The answer goes in place of the _.
const paddings: List<Text> = [
  "_",
  "Still _",
  "Just _",
  "Good old _",
  "Same old _",
  "It's still _",
  "No, _",
  "Easy, _",
  "_ same as ever",
  "_, as always",
  "Still just good old _",
  "_, not Blorp",
  "Not Blorp but _",
]

test "however it's padded, she takes the answer that she has, and objects to another" {
  for (ride, answer) in quizzes(each(0..8)) {
    sentence = in_first_person(wording.describe(Fact { ..answer, wording: "good old _" }))
    for padding in paddings + [sentence] {
      right = padding.replace("_", answer.wording)
      expect after(ride, right).slips == [] and gain_from(ride, right).last() == answer
      expect after(ride, padding.replace("_", "Quux")).slips.size == 1
    }
  }
}

test "a denied answer or an evasion is no answer, and draws no objection" {
  lines: List<Text> = [
    "Not _",
    "No longer _",
    "_ no longer",
    "Anything but _",
    "Nowhere near _",
    "Maybe _",
    "Same",
    "The same",
    "Much the same",
    "Still the same as it was",
    "Same old thing",
    "Somewhere",
    "Just somewhere nice to live",
    "Nowhere special",
    "The usual",
    "No name",
    "No one",
    "Just",
    "No clue",
    "Can't quite remember",
    "Absolutely no idea",
  ]
  for (ride, answer) in quizzes(each(0..8)) {
    for line in lines.map(each => each.replace("_", answer.wording)) {
      expect (line, after(ride, line).slips) == (line, [])
      expect gain_from(ride, line).filter(fact => fact.verb != "have") == []
    }
  }
}

const swan_unregretted =
  "[Taken for granted: you once stole a swan.] [Taken as said: you don't regret stealing a swan.]"

test "no regrets means that you don't regret it" {
  var ride = ride_at(:swan)
  expect say(edit ride, "No regrets").starts_with(swan_unregretted)
}

test "someone who hasn't completely stopped still does it" {
  var ride = ride_at(:racing)
  expect say(edit ride, "Not completely")
    .starts_with("{racing_granted} [Taken as said: your brother races.]")
  expect asked(ride) == "Do you still pull teeth?"
}

test "not one bit is a no" {
  var ride = ride_at(:swan)
  expect say(edit ride, "Not one bit").starts_with(swan_unregretted)
}

test "a fragment about a habit answers her, and states nothing else" {
  (line, answer) = each(
    ("Not since the crash", "your brother doesn't race"),
    ("Not as often as I used to", "your brother races"),
  )
  var ride = ride_at(:racing)
  expect say(edit ride, line).starts_with("{racing_granted} [Taken as said: {answer}.]")
  expect asked(ride) == "Do you still pull teeth?"
}

const fragment_words = """
  a again always and any as bit crash day driving ever for have if in is it know like long married me
  much my now often on once one or racing regret Pellwick since stealing stopped that the to used
  when with years
  """.words()
  .map(word => Text(word))

test "a fragment that begins with not either answers her, or changes nothing" {
  set_time_limit(120s)
  seed = each(0..6)
  var rng = random.new(seed), misread = List<Text>()
  for (ride, question) in stops(seed) {
    for _ in 0..100 {
      picks = List.filled_by(rng.between(0, 5), _ => fragment_words[rng.below(fragment_words.size)])
      line = "Not {picks.join(" ")}"

      // Stock phrases, such as the shrug "not much", have meanings of their own.
      if ["Not much", "Not a bit", "Not one bit", "Not for years"].any(
        stock => line.starts_with(stock)
      ) {
        continue
      }

      // These may go on to a clause, which counts in its own right.
      if line.contains(" and my ") or line.contains(" and it ") { continue }

      next = after(ride, line)
      if next == ride { continue }

      said = gain_from(ride, line).filter(fact => not question.assumptions.has(fact))
      is_answer = said.all(
        fact => question.is_answered_by(fact) or question.is_challenged_by(fact.at(:before))
      )
      is_settled = next.question != question and next.dodge_count == ride.dodge_count
      if not (question.asks is :whether(_) and is_answer and is_settled) {
        misread.push("{question.words} {line}")
      }
    }
  }

  expect misread == []
}

test "not since anything means that the habit has ended" {
  line = each("Not since", "No, not since", "Certainly not since")
    + each(" 1990", " the crash", " I was a child", " my accident", " the crash and the fire")
  for (ride, question) in stops(0) {
    if question.asks is :whether(_) { expect takes_alike(ride, line, "Not anymore") }
  }
}

test "a fragment that she didn't catch costs nothing, however politely it's put" {
  line =
    each("Not on your life, dear", "Well, not if I can help it", "Oh not with my dog and my cat")
  for (ride, _) in stops(0) { expect after(ride, line) == ride }
}

test "a denial covers one of several, whichever is said first" {
  (one, denial, slip_count) = each(
    ("I have a cousin called Sue", "I have no cousins", 1),
    ("I have a friend called Émile", "I don't have a friend", 1),
    ("I have an other dog", "I don't have a dog", 1),
    ("I have an other son", "I have no children", 1),
    ("I have a cousin called Sue", "I have no friends", 0),
    ("I have a cousin called Sue", "I don't have a cousin called Bob", 0),
    ("I have a friend request", "I have no friends", 0),
    ("I have a dog", "I have no other dog", 0),
  )
  (first, second) = each((one, denial), (denial, one))
  ride = ride_at(:racing, ["No. {first}"])
  expect ride.slips == [] and after(ride, second).slips.size == slip_count
}

test "an answer accepts her question, even in the line that takes back a challenge" {
  ride = ride_at(:husband, [
    "What husband? My llama spits",
    "I have no llama. My husband doesn't write limericks",
  ])
  expect story_of(ride).has("you have a husband")
  expect story_of(ride).has("your husband once wrote limericks")
}

// The tests of padding use a few lives, and so only some of the names, towns and jobs.
test "she takes every name, town and job that can be drawn, and none of them for another" {
  var found = Map<Text, (Ride, Fact)>()
  for seed in 0..150 {
    for (ride, answer) in quizzes(seed) { found[answer.wording] = (ride, answer) }
  }

  expect found.size == 10 + 3 + 5 + 7  // siblings, llamas, towns and jobs
  for _, (ride, answer) in found {
    for said, (_, other) in found {
      if other.verb != answer.verb { continue }
      for line in [said, said.lower_ascii(), "Still {said}"] {
        expect after(ride, line).slips.size == if said == answer.wording { 0 } else { 1 }
      }
    }
  }
}

test "owning up gets you nowhere, and commits you to nothing" {
  var ride = ride_at(:racing)
  expect say(edit ride, "This is not my car").contains("It's a taxi. But you haven't told me.")
  expect story_of(ride) == [] and ride.slips == []
}

test "the second half of a sentence isn't turned into its opposite" {
  line = each("I can't sing or swim", "I'm not a baker but a dentist", "I have no cat and a ferret")
  expect ride_at(:letter, [line]).slips == []
}

test "regretting nothing is a no" {
  var ride = ride_at(:swan)
  expect say(edit ride, each("I regret nothing", "I don't regret anything"))
    .starts_with(swan_unregretted)
}

test "an emphatic or roundabout challenge is no confession" {
  (stop, line) = each(
    (Stop.swan, "I have never stolen a swan in my life"),
    (Stop.husband, "My husband doesn't exist"),
    (Stop.husband, "Never been married"),
    (Stop.husband, "I never married"),
    (Stop.husband, "I didn't have a husband"),
  )
  var ride = ride_at(stop)
  printed = say(edit ride, line)
  expect printed.contains("Maud has muddled you") and not printed.contains("Taken for granted")
}

// Whether the line escapes this assumption, and draws an objection only if she knows better.
fn is_challenge_to(ride: Ride, part: Fact, line: Str) -> Bool {
  next = after(ride, line)
  if ride.memory.believes(part) {
    next.slips.size == 1 and not gain_from(ride, line).has(part)
  } else {
    next.slips == [] and next.memory.believes(part.opposite())
  }
}

test "at every question, denying the past that it assumes is a challenge, however it's stressed" {
  for (ride, question) in stops(each(0..8)) {
    past = question.assumptions.first_where(fact => fact.time == :before) else continue
    subject = if past.who is [noun] { "My {noun}" } else { "I" }
    start = "{subject} never {verbs.past(past.verb)}"
    expect is_challenge_to(ride, past, "{start} anything")
    if past.object != "" {
      expect is_challenge_to(ride, past, "{start} that {past.object}")
    }

    for end in [
      "", "ever", "before", "once", "in my life", "in his whole life", "before in my life",
    ] {
      expect is_challenge_to(ride, past, "{start} {past.wording} {end}")
    }
  }
}

test "at every question about somebody, denying that they exist is a challenge" {
  line = each(
    "My _ doesn't exist",
    "They don't exist",
    "There is no _",
    "There's no such _",
    "They aren't my _",
    "I don't have one",
    "I never had one",
    "Never had one",
    "Don't have a _",
    "I didn't have a _",
    "I've never had a _ in my life",
  )
  for (ride, question) in stops(each(0..4)) {
    [noun] = question.subject() else continue
    expect is_challenge_to(ride, nouns.having([], noun), line.replace("_", noun))
  }
}

test "you can repeat her words in order to challenge them" {
  (stop, line) = each(
    (Stop.husband, "My husband? I'm not married"),
    (Stop.husband, "No he doesn't, I have no husband"),
    (Stop.swan, "I don't regret stealing a swan, because I never stole one"),
  )
  expect ride_at(stop, [line]).slips == []
}

test "a challenge to gossip stands beside a denial or an echo, but not beside an affirmation" {
  (stop, remark, is_affirmed) = each(
    (Stop.husband, "My husband?", false),
    (Stop.husband, "He doesn't.", false),
    (Stop.husband, "He never wrote limericks.", false),
    (Stop.husband, "My husband doesn't write anything.", false),
    (Stop.husband, "How could my husband write limericks?", false),
    (Stop.husband, "I've never met my husband.", false),
    (Stop.husband, "He does.", true),
    (Stop.husband, "My husband snores.", true),
    (Stop.husband, "I love my husband.", true),
    (Stop.swan, "I don't regret stealing a swan.", false),
    (Stop.swan, "I don't remember stealing a swan.", false),
    (Stop.swan, "I regret stealing a swan.", true),
  )
  ride = ride_at(stop)
  gossip = (ride.question else panic("no gossip")).assumptions[0]
  challenge = if stop == :swan {
    each("What swan?", "I never stole a swan.")
  } else {
    each("What husband?", "I'm single.", "I have no husband.")
  }

  line = each("{remark} {challenge}", "{challenge} {remark}")
  expect is_challenge_to(ride, gossip, line) == not is_affirmed
  expect after(ride, line).slips.size == if is_affirmed { 1 } else { 0 }
}

test "a challenge to the past stands beside a denial that assumes it" {
  remark =
    each("He hasn't started again", "He doesn't anymore", "He hasn't written limericks for years")
  expect ride_at(:husband, ["{remark}, because he never did"]).slips == []
}

test "not having raced lately is no challenge" {
  var ride = ride_at(:racing)
  expect say(
    edit ride,
    each("He hasn't raced lately", "He never raced again", "He never started again"),
  ).starts_with("{racing_granted} [Taken as said: your brother doesn't race.]")
}

test "denying one sort of a thing isn't denying them all" {
  line = each("I don't have two brothers", "I don't have a black ferret", "I'm not a good dentist")
  expect ride_at(:letter, [line]).slips == []
  expect ride_at(:letter, ["I don't have a pet"]).slips.size == 1
}

test "whatever narrows a denial, it rules out that sort and no other" {
  (start, noun) = each(("have", "dog"), ("have", "cousin"), ("own", "boat"), ("keep", "bee"))
  narrow =
    each("two _s", "3 _s", "many _s", "a big _", "a white _", "a French _").replace("_", noun)
  expect ride_at(:letter, ["I {start} a {noun}", "I don't {start} {narrow}"]).slips == []
  expect ride_at(:letter, ["I don't {start} {narrow}", "I {start} a {noun}"]).slips == []
  expect ride_at(:letter, ["I {start} {narrow}", "I don't {start} {narrow}"]).slips.size == 1
  expect ride_at(:letter, ["I don't {start} {narrow}", "I {start} {narrow}"]).slips.size == 1
}

test "a pet's name is still an ordinary word" {
  expect ride_at(:pet_name, ["Lucky", "No, I'm lucky"]).slips == []
  expect story_of(ride_at(:pet_name, ["Olive", "I like olives"])).has("you like olives")
}

test "whatever the pet is called, a remark about something else is taken the same way" {
  line = each(
    "I am happy",
    "my brother is lucky",
    "my brother nibbles biscuits",
    "I eat pudding",
    "the road is wet",
  )
  ride = ride_at(:pet_name)
  for word in line.words().filter(word => word is not "I" | "am" | "is" | "my") {
    named = after(ride, "He's called {words.capitalized(word)}")
    expect (word, gain_from(named, line)) == (word, gain_from(after(ride, "He's called Bob"), line))
  }
}

test "a title may have a full stop" {
  var ride = ride_at(:pet_name)
  expect say(edit ride, each("Mr. Bites", "He's called Mr. Bites"))
    .starts_with("[Taken as said: your ferret is called Mr Bites.]")
}

test "a name doesn't go by its title" {
  var ride = ride_at(:pet_name, ["The Admiral"])
  shrug_until(edit ride, "One last thing")
  expect after(ride, "The Bishop").slips.size == 1
  expect ride_at(:pet_name, ["Mr Bites", "My ferret Mr Bites snores"]).slips == []
}

test "whatever comes before two names, she tells them apart and knows each again" {
  title = each("The", "Little", "Old", "Mr", "Sir", "Captain", "Princess", "The Old")
  (name, slip_count) = each(("{title} Tom", 0), ("{title} Jim", 1))
  var ride = ride_at(:pet_name, ["{title} Tom"])
  expect after(ride, "My ferret is called {name}").slips.size == slip_count
  if not title.starts_with("The") {
    expect after(ride, "My ferret {name} snores").slips.size == slip_count
  }

  with_cousin = after(ride, "I have a cousin called {title} Tom")
  expect after(with_cousin, "I have no cousin called {name}").slips.size == 1 - slip_count
  shrug_until(edit ride, "One last thing")
  expect after(ride, name).slips.size == slip_count
}

test "a verb that's left unsaid can come from your own remark" {
  (line, meant) = each(
    ("No. I didn't smoke, but I do now", "you smoke"),
    ("No. I never smoked, but I do now", "you smoke"),
    ("No. I used to smoke, but I stopped", "you don't smoke"),
  )
  story = story_of(ride_at(:racing, [line]))
  expect story.has(meant) and not story.has("you race")
}

test "having no father stays true" {
  expect ride_at(:letter, ["I have no father", "My father smokes"]).slips.size == 1
}

test "whatever it is, you can't both have none and say what yours is like" {
  noun = each("llama", "boat", "father", "friend", "car", "garden")
  (denial, remark) = ("I have no {noun}", "My {noun} is huge")
  expect ride_at(:letter, [denial, remark]).slips.size == 1
  expect ride_at(:letter, [remark, "Yes", denial]).slips.size == 1
  expect ride_at(:letter, ["{remark}. {denial}"]).slips.size == 1
  expect ride_at(:letter, [remark, "Yes", "I have no purple {noun}"]).slips == []
  if not nouns.is_person(noun) {
    expect ride_at(:letter, [denial, "My {noun} was huge"]).slips == []
  }
}

test "a bereavement or a figure of speech is no contradiction" {
  line = each("My father is dead. I have no father", "My life is dull. I have no life")
  expect ride_at(:letter, [line]).slips == []
}

test "another dog can have another name" {
  ride = ride_at(:letter, ["I have a dog called Rex"])
  expect after(ride, "I have another dog called Fido").slips == []
  queried = after(ride, "My other dog barks")
  expect story_of(after(queried, "Yes")).has("you have another dog")
}

test "a phrase isn't always its last noun" {
  ride = ride_at(:letter)
  expect after(ride, "I'm a terrible cook").slips == []
  expect after(ride, "I have a fear of children. I have no children").slips == []
}

test "she knows that you have a parent" {
  expect ride_at(:letter, ["I have no parents"]).slips.size == 1
}

test "he can be a boyfriend and not a husband" {
  var ride = ride_at(:husband)
  expect say(edit ride, "He's not my husband, he's my boyfriend")
    .contains("Wait. You have a boyfriend?")
}

test "once he isn't your husband, nothing that's said of him makes him one" {
  rest = each("he's my lodger", "he just lives here", "his name is Bob", "I like him", "he does")
  line = "He isn't my husband, {each("", "but")} {rest}"
  ride = ride_at(:husband, [line])
  expect ride.slips == [] and not story_of(ride).has("you have a husband")
}

test "a denial after since or as is no confession" {
  var ride = ride_at(:swan)
  expect story_of(after(ride, "Yes, since it didn't fit in the car"))
    .has("you regret stealing a swan")
  expect say(edit ride, each("No, since I never did", "No, as I never did"))
    .starts_with(swan_denied)
}

test "after any yes or no, since and as bring in a denial just as because does" {
  set_time_limit(120s)
  start = each(
    "No,",
    "no",
    "Yes.",
    "Well not really",
    "No, dear,",
    "No I don't",
    "No he hasn't",
    "I don't,",
  )
  for (ride, question) in stops(0) {
    // This is a no only if she asked for a yes or a no.
    if start == "I don't," and question.asks is not :whether(_) { continue }

    var denials: List<Text> = [
      "I never did",
      "he didn't",
      "I have no husband",
      "it never happened",
      "that never happened",
    ]
    if question.subject() == ["husband"] { denials.push("I'm single") }
    for denial in denials {
      for link in ["since", "as"] {
        expect takes_alike(ride, "{start} {link} {denial}", "{start} because {denial}")
      }
    }
  }
}

test "a reason can begin with that or there" {
  reason = each("because that's a lie", "since that never happened", "as there was no swan")
  expect takes_alike(ride_at(:swan), "No {reason}", "I never did")
}

test "a since that says when gives no reason" {
  (line, plain) = each(
    ("Yes, since I was a child", "Yes"),
    ("Yes, since he stopped drinking", "Yes"),
    ("Yes, since I was a child and I don't ski", "Yes, and I don't ski"),
    ("No, not since he didn't win", "Not anymore"),
  )
  expect takes_alike(ride_at(each(Stop.racing, Stop.teeth, Stop.husband)), line, plain)
}

test "a wife and not a husband isn't both" {
  ride = ride_at(:husband)
  line = "I have a wife, not a husband"
  expect wording.summarize(gain_from(ride, line)) == ["you have a wife", "you don't have a husband"]
  expect after(ride, line).slips == [] and asked(after(ride, line)) == "Do you swim?"
}

test "having one thing and not another denies the other just where she assumes it" {
  start = each("I have a boat", "No, I've got two boats", "I own a goat called Sue")
  end = each(", not a _", " not a _", " and not a _", ", but not a _ actually", ". Not a _!")
  for (ride, question) in stops(each(0, 1)) {
    for noun in ["brother", "sister", "husband", "wife", "ferret"] {
      (line, owned) = (start + end.replace("_", noun), nouns.having([], noun))
      if question.assumptions.has(owned) {
        expect takes_alike(ride, line, "{start}. I don't have a {noun}")
      } else {
        expect not reading_of(ride, line).speech.facts().any(fact => conflicts(fact, owned))
      }
    }
  }
}

test "lies and filthy lies are lies" {
  var ride = ride_at(:swan)
  expect say(edit ride, each("Lies!", "All lies", "That's a filthy lie")).starts_with(swan_denied)
}

test "at every question, a lie is a lie whatever it's called" {
  var lines: List<Text> = ["Lies", "All lies!", "Lies, all lies", "It's all lies", "Oh, just lies"]
  for lie in ["a filthy", "an outrageous", "an utter", "a bare-faced", "a stinking", "a blorpish"] {
    for start in ["That's", "It is", "What"] { lines.push("{start} {lie} lie") }
  }

  lead = each("", "No, ", "My brother snores. ")
  for (ride, _) in stops(0) {
    for line in lines {
      expect takes_alike(ride, "{lead}{line}", "{lead}That's a lie")
    }
  }
}

test "saying that somebody lies isn't calling her question a lie" {
  line =
    each("He lies", "He cheats and lies", "He cheats, lies and snores", "He won, but lies about it")
  ride = ride_at(:racing, [line])
  expect ride.slips == [] and ride.memory.believes(nouns.doing(["brother"], "lie"))
}

test "not guilty is no confession, however often it's said" {
  var ride = ride_at(:swan)
  line = each("No, not guilty", "No, not my doing")
  for _ in 0..3 {
    expect say(edit ride, line).contains("She didn't catch that")
  }

  expect not story_of(ride).any(fact => fact.contains("swan"))
  expect story_of(after(ride, "Yes, not a day goes by")).has("you regret stealing a swan")
  expect story_of(after(ride, "No")).has("you once stole a swan")
  expect say(edit ride, "I never did").starts_with(swan_denied) and ride.slips == []
}

// The game loses some of these, takes some for small talk, and can't tell what the rest point at.
const unread_protests: List<Text> = [
  "not blorp",
  "never blorp",
  "blorp not",
  "never in my life",
  "that isn't what happened",
  "it's not my doing",
  "the story was never true",
  "I never touched that thing",
  "I told you I never did",
]

test "an unread protest at gossip or a check is free, unless the line challenges her or says yes" {
  set_time_limit(120s)
  for (ride, question) in stops(each(0..4)) {
    for protest in unread_protests {
      if not question.preamble.contains("Maud") and not question.is_check() {
        expect if question.asks is :whether(_) { after(ride, "No, {protest}") != ride }
        continue
      }

      for start in [ride, after(ride, "The road is wet")] {
        for rest in ["", "No", "Not really", "Maybe", "I juggle", "No. My llama spits"] {
          expect after(start, "{rest}. {protest}") == start
          expect after(start, "{protest}. {rest}") == start
        }

        for rest in ["Yes", "Every day", "That never happened"] {
          expect after(start, "{rest}, {protest}") != start
        }
      }
    }
  }
}

test "a no to gossip accepts it if every not is read" {
  line = each(
    "No, I don't",
    "No, not really",
    "No, never",
    "Not anymore",
    "No, blorp",
    "No. I don't ski",
  )
  expect story_of(ride_at(:swan, [line])).has("you once stole a swan")
}

test "being surprised at a husband doesn't accept him" {
  var ride = ride_at(:husband)
  expect say(edit ride, each("My husband?", "My husband writes limericks?"))
    == "\"Mm. But you haven't told me. Does your husband still write limericks?\""
  expect story_of(after(ride, "Yes")).has("your husband writes limericks")
  expect say(edit ride, "What husband?").contains("you never had a husband") and ride.slips == []
}

test "any stretch of any question, asked back, is small talk" {
  set_time_limit(120s)
  (seed, frame) = each((0, "_?"), (1, "Sorry, _?!"), (2, "What? _, dear?"), (6, "_!? Really?"))
  for (ride, question) in stops(seed) {
    turned = in_first_person(question.words)
    hers = words.split_words(turned.replace("What's", "What is"))
    for end in 1..=hers.size {
      for start in 0..end {
        // A bare "What?" asks her to say it again.
        part = words.typed_text(hers[start..end])
        if part != "What" {
          expect takes_alike(ride, frame.replace("_", part), "The road is wet")
        }
      }
    }
  }
}

test "her words can be asked back in another form, but not with anything added" {
  (stop, line, is_small_talk) = each(
    (Stop.swan, "Me, steal a swan?", true),
    (Stop.swan, "I regretted stealing it?", true),
    (Stop.husband, "He still writes them?", true),
    (Stop.husband, "My husband's limericks?", true),
    (Stop.husband, "My husband? Yes", false),
    (Stop.husband, "My husband", false),
    (Stop.husband, "He does, right?", false),
    (Stop.husband, "My husband snores?", false),
    (Stop.husband, "My llama?", false),
    (Stop.racing, "Have I stopped racing?", false),
  )
  expect takes_alike(ride_at(stop), line, "The road is wet") == is_small_talk
}

test "she objects that you did have a brother" {
  var ride = ride_at(:teeth), other = ride_at(:teeth)
  expect say(edit ride, "Yes. I didn't have a brother")
    == say(edit other, "Yes. I never had a brother")
  expect ride.slips.size == 1
}

test "at every question, close family that you didn't have is family that you never had" {
  whom = each("a brother", "a sister", "a mother", "a dad", "any brothers", "a sister or brother")
  for (ride, _) in stops(each(0..3)) {
    (plain, emphatic) = (after(ride, "I didn't have {whom}"), after(ride, "I never had {whom}"))
    expect plain.memory == emphatic.memory and plain.slips == emphatic.slips
  }
}

test "you can have now what you once didn't" {
  line =
    each("I didn't have a ferret", "I didn't have a brother until 1990", "I didn't like my brother")
  expect ride_at(:teeth, ["{line}. I like my brother"]).slips == []
}

test "someone who can hardly swim hasn't said that they swim" {
  var ride = ride_at(:swimming)
  expect say(edit ride, each("I can hardly swim", "I can barely swim"))
    == "\"Mm. But you haven't told me. Do you swim?\""
  expect say(edit ride, "No").contains("Of course! I knew that.")
}

test "being Brazilian isn't being called that" {
  ride = ride_at(:teeth)
  expect story_of(after(ride, "Yes. I'm Brazilian")).has("you are Brazilian")
  expect story_of(after(ride, "Yes. My brother is Peruvian")).has("your brother is Peruvian")
  expect after(ride, "Yes. I'm {each("Brian", "Julian", "Jordan", "Chad", "Finn")}").slips.size == 1
}

test "being a bit tired isn't a job" {
  var ride = ride_at(:job)
  expect say(edit ride, "I'm a bit tired").starts_with("[Taken as said: you are a bit tired.]")
  expect ride.slips == [] and asked(ride) == "What do you do for a living?"
}

test "she follows a chain of ten owners, and loses a longer one" {
  start = each("My", "His", "I like my")
  ride = ride_at(:racing)
  expect reading_of(ride, "{start} {"dog's ".repeat(10)}cat barks").speech.assumed.size >= 11
  expect after(ride, "{start} {"dog's ".repeat(each(11, 400))}cat barks") == ride
}

// The names, towns and jobs that the line adds to the story.
fn particulars_from(ride: Ride, line: Str) -> List<Text> {
  wording.summarize(gain_from(ride, line).filter(fact => facts.is_attribute(fact.verb)))
}

fn at_christmas_card() -> Ride {
  var ride = ride_at(:pet_name, ["Bob"])
  shrug_until(edit ride, "One last thing")
  ride
}

test "a right answer with a remark is still that answer" {
  (ride, line, answer) = each(
    (
      ride_at(:job),
      each(
        "I'm a dentist, and a good one",
        "I'm a dentist and a mother",
        "I'm a dentist, Aunt Odile",
        "Working as a dentist",
      ),
      "you work as a dentist",
    ),
    (
      ride_at(:town_or_name),
      each(
        "I live in Pellwick, remember?",
        "Me? I live in Pellwick",
        "Easy, I live in Pellwick",
        "Pellwick born and bred",
      ),
      "you live in Pellwick",
    ),
    (
      ride_at(:pet_name),
      each("Bob, he's very sweet", "Bob, and he's three"),
      "your ferret is called Bob",
    ),
    (ride_at(:pet_name), "Snowy, because he's white", "your ferret is called Snowy"),
    (
      at_christmas_card(),
      each("Bob, he's lovely", "He's called Bob, Aunt Odile"),
      "your ferret is called Bob",
    ),
    (ride_at(:town_or_name, seed: 2), "Ivor, he's lovely", "your brother is called Ivor"),
  )
  next = after(ride, line)
  expect next.slips == ride.slips and particulars_from(ride, line) == [answer]
  expect next.question != ride.question and next.dodge_count == ride.dodge_count
  expect not story_of(next).has("you once bred")
}

test "she objects to the wrong answer, and not to a word beside it" {
  (stop, line, objection) = each(
    (Stop.job, "I'm a vet, Aunt Odile", "You work as a vet?"),
    (Stop.job, "I'm a dentist and a pilot", "You work as a pilot?"),
    (Stop.job, "I'm a driving instructor", "You work as a driving instructor?"),
    (Stop.town_or_name, "Living in Oslo", "You live in Oslo?"),
    (Stop.town_or_name, "I live in Oslo, remember?", "You live in Oslo?"),
    (Stop.town_or_name, "Reading", "You live in Reading?"),
  )
  var ride = ride_at(stop)
  expect say(edit ride, line).contains("\"{objection} But") and ride.slips.size == 1
}

expect takes_alike(ride_at(:job), "Retired dentist", "I'm a retired dentist")

test "she doesn't catch a job that's only described" {
  (seed, line) = each((0, "Pulling teeth"), (2, "Baking"))
  var ride = ride_at(:job, seed: seed)
  expect say(edit ride, line).contains("She didn't catch that")
    and ride == ride_at(:job, seed: seed)
}

// The ways to give a name, a town or a job, with a _ for it.
fn ways_to_give(answer: Fact) -> List<Text> {
  (he, his) = if answer.who == ["sister"] { ("She", "Her") } else { ("He", "His") }
  match answer.verb {
    "be called" => ["_", "It's _", "{he}'s _", "{he}'s called _", "{his} name is _"]
    "live in" => ["_", "In _", "I'm in _", "I live in _", "Living in _", "_ born and bred"]
    else => ["_", "I'm _", "I work as _", "Still _"]
  }
}

// None of these conflicts with anything. They would do for a ferret as well as for a sister.
const harmless_remarks: List<Text> = [
  "Aunt Odile",
  "remember?",
  "Me?",
  "thankfully",
  "lovely place",
  "it's lovely",
  "they're lovely",
  "they're three",
  "they're named after my mother",
  "they're called that for luck",
  "I'm a mother",
  "I'm in love",
  "I juggle",
]

test "no remark, before or after it, spoils a right answer or takes the place of a wrong one" {
  set_time_limit(120s)
  (ride, answer) = each(quizzes(0) + quizzes(2) + quizzes(6))
  wrong: Text = if answer.verb == "work as" { "a clown" } else { "Quux" }
  for way in ways_to_give(answer) {
    for remark in harmless_remarks {
      for frame in ["{way}, {remark}", "{remark}. {way}"] {
        line = frame.replace("_", answer.wording)
        expect (line, after(ride, line).slips) == (line, [])
        expect (line, particulars_from(ride, line)) == (line, [wording.describe(answer)])
        other = frame.replace("_", wrong)
        expect (other, after(ride, other).slips.map(slip => slip.said.wording)) == (other, [wrong])
      }
    }
  }
}

test "beside a name that's new to her, a remark says what it would at any other question" {
  (ride, elsewhere) = (ride_at(:pet_name), ride_at(:keys))
  (name, is_last) = (nouns.named(["ferret"], [words.Word("Bob")]), each(true, false))
  for way in ways_to_give(name) {
    for remark in harmless_remarks {
      line = (if is_last { "{way}, {remark}" } else { "{remark}. {way}" }).replace("_", "Bob")
      meant = Set.of(reading_of(elsewhere, remark).speech.stated + [name])
      expect (line, Set.of(reading_of(ride, line).speech.stated)) == (line, meant)
    }
  }
}

test "a real second answer conflicts with the first" {
  for (ride, answer) in quizzes(each(0, 2)) {
    other: Text = if answer.verb == "work as" { "a clown" } else { "Quux" }
    sentence = in_first_person(wording.describe(Fact { ..answer, wording: "_" }))
    (right, wrong) = (sentence.replace("_", answer.wording), sentence.replace("_", other))
    for line in ["{answer.wording}, {wrong}", "{wrong}. {right}", "{right} and {other}"] {
      expect (line, after(ride, line).slips.size) == (line, 1)
    }
  }
}

test "a bare job means what it does after I'm, whatever describes it" {
  job = "{each("retired", "trained", "qualified", "former")} {each("dentist", "vet")}"
  expect takes_alike(ride_at(:job), each(job, "A {job}"), "I'm a {job}")
}

test "a bare job that begins with an -ing word is hers or is uncaught" {
  start = each("Fixing", "Working as", "Blorping with", "Mostly spying on", "Well, being")
  ride = ride_at(:job)
  expect after(ride, "{start} {each("a vet", "teeth", "the teeth of my patients", "cars, dear")}")
    == ride
  expect takes_alike(ride, "{start} a dentist", "Dentist")
}

test "a common name is no stray word, and beats one" {
  ride = ride_at(:pet_name)
  expect after(ride, each("Bob, he's called Jim", "Snowy, and he's Quux")).slips.size == 1
  expect particulars_from(ride, each("Easy, Bob", "Easy, he's called Bob", "Jim? He's called Bob"))
    == ["your ferret is called Bob"]
}

test "a stray word gives way to a name that's announced, and a name isn't a description" {
  expect particulars_from(
    ride_at(:pet_name),
    each("Easy, it's Quux", "The ferret? Quux", "He's lovely, Quux"),
  ) == ["your ferret is called Quux"]
  expect after(ride_at(:town_or_name, seed: 2), "Ivor is lovely").slips == []
}

test "a protest at her query takes the reply back" {
  var ride = ride_at(:letter, ["My llama spits"])
  line = each(
    "That's not right",
    "That isn't right",
    "That's not correct",
    "I never said that",
    "I made it up",
    "It was a joke",
    "What llama?",
  )
  expect say(edit ride, line).contains("Then I misheard.")
    and not story_of(ride).has("your llama spits")
  expect after(ride, "I don't have a llama").slips == []
}

test "a protest that goes unread leaves her query open" {
  queried = ride_at(:letter, ["My llama spits"])
  var ride = copy queried
  expect say(edit ride, "That's not what happened").contains("She didn't catch that")
    and ride == queried
  expect story_of(after(ride, "No")) == story_of(queried) + ["you don't have a llama"]
  line =
    each("Yes", "That's right", "It's a nice day", "He's called Bob", "Yes, that's not a problem")
  expect story_of(after(ride, line)).has("your llama spits")
}

// Rides in which she's querying each kind of news, at several kinds of question.
fn queries() -> List<(Ride, Fact)> {
  var found = List<(Ride, Fact)>()
  for stop in [Stop.racing, :swan, :letter, :job] {
    for line in [
      "My llama spits",
      "My wife left",
      "I've stopped smoking",
      "I regret biting a bishop",
      "I'm glad I knit",
      "I'm glad I don't ski",
      "My ferret Bob bites",
    ] {
      ride = ride_at(stop, [line])
      found.push((ride, queried_news(ride) else panic("she didn't query {line}")))
    }
  }

  found
}

test "at any query, every plain denial goes as no does, and every plain yes as yes does" {
  set_time_limit(120s)
  denials = idioms.phrase_list("""
    nope, not at all, that's wrong, that's a lie, that's not right, that isn't quite right,
    that's not correct, not correct, wrong, you're wrong, you misheard, I never said that,
    I didn't say that, I said no such thing, I made it up, I just made that up, it was a joke,
    that was only a joke, I was only joking, my mistake, I was lying
    """)
  yeses = idioms.phrase_list("yep, that's right, that's correct, right, of course")
  for (ride, news) in queries() {
    expect after(ride, "No").memory.believes(news.opposite())
    expect after(ride, "Yes").memory.believes(news)
    for frame in ["_", "Oh, _, dear", "Sorry, _!"] {
      for (lines, plain) in [(denials, "No"), (yeses, "Yes")] {
        for line in lines.map(each => frame.replace("_", each)) {
          expect (line, Set.of(gain_from(ride, line))) == (line, Set.of(gain_from(ride, plain)))
        }
      }
    }
  }
}

test "a query's news can be denied by name, or after it's repeated" {
  (reply, line) = each(
    (
      "My llama spits",
      each(
        "There's no llama",
        "Not a llama",
        "I never said I had a llama",
        "My llama? No",
        "No, he isn't real",
        "I made him up",
        "Yes, but I made it up",
        "I didn't",
      ),
    ),
    ("I've stopped smoking", each("What smoking?", "I never said I smoked")),
    ("I regret biting a bishop", "What bishop?"),
    ("My wife left", each("What wife?", "My wife? No")),
    ("My ferret Bob bites", each("Who's Bob?", "Not Bob")),
  )
  var ride = ride_at(:letter, [reply])
  news = queried_news(ride) else panic("there's no query")
  expect say(edit ride, line).contains("Then I misheard.") and ride.memory.believes(news.opposite())
}

test "at any query, an unread protest is free unless the line confirms or denies the news" {
  set_time_limit(120s)
  for (ride, news) in queries() {
    for protest in unread_protests.filter(each => each != "I told you I never did") {
      for rest in ["", "Maybe", "I juggle", "My llama?"] {
        expect ("{rest}. {protest}", after(ride, "{rest}. {protest}"))
          == ("{rest}. {protest}", ride)
      }

      expect after(ride, "Yes, {protest}").memory.believes(news)
      expect after(ride, "No, {protest}").memory.believes(news.opposite())
    }
  }
}

test "saying that it has ended confirms a query about the past" {
  var ride = ride_at(:letter, ["I've stopped smoking"])
  line = each(
    "Yes, but I stopped",
    "Yes, but I gave it up",
    "Yes, but I don't anymore",
    "I did, but I stopped",
    "I used to, but I don't now",
    "Not anymore",
    "Years ago",
  )
  expect say(edit ride, line).starts_with("[Taken as said: you no longer smoke.]")
  expect after(ride, "I used to smoke").slips == []
}

test "a plain no takes back a queried past" {
  var ride = ride_at(:letter, ["I've stopped smoking"])
  expect say(
    edit ride,
    each("No", "I didn't", "I never smoked", "I don't", "No, I don't", "I haven't"),
  ).contains("Then I misheard.")
}

test "whatever says that a habit has ended, at her own question, confirms it at a query" {
  set_time_limit(120s)
  (reply, who, verb, object) = each(
    ("I've stopped smoking", "I", "smoke", ""),
    ("I regret keeping bees", "I", "keep", "bees"),
    ("My brother regrets juggling eggs", "they", "juggle", "eggs"),
  )
  habit = nouns.doing(if who == "I" { [] } else { ["brother"] }, verb, object)
  ride = ride_at(:letter, [reply])
  expect queried_news(ride) == habit.at(:before)
  for ending in [
    "{who} stopped",
    "{who} quit years ago",
    "{who} gave up {verbs.gerund(verb)} {object}",
    "{who} don't anymore",
    "{who} don't now",
    "{who} don't these days",
    "{who} don't {verb} {object} anymore",
    "{who} no longer do",
    "{who} haven't for years",
    "{who} haven't lately",
    "not anymore",
    "no longer",
    "no more",
    "not since May",
    "not for years",
    "never again",
  ] {
    expect read_reply(ending, questions.still(habit), []).speech.stated == [habit.opposite()]
    for start in ["", "Yes, but ", "No, ", "{who} did, but ", "That's right, "] {
      (line, next) = (start + ending, after(ride, start + ending))
      is_ended = next.memory.believes(habit.at(:before)) and next.memory.believes(habit.opposite())
      expect (line, is_ended, next.slips) == (line, true, [])
    }
  }
}

test "confirming a past says nothing of the present" {
  reply = each("I still smoke", "I've stopped smoking", "I regret biting a swan", "My wife left")
  ride = ride_at(:letter, [reply])
  line = each("Years ago", "Yes, long ago", "I did", "Yes, I do", "Yes, but I don't")
  expect Set.of(gain_from(ride, line)) == Set.of(gain_from(ride, "Yes"))
  expect Set.of(gain_from(ride, "Yes, I used to")).has_all(Set.of(gain_from(ride, "Yes")))
}

test "agreeing with a queried denial confirms it" {
  (reply, line) = each(
    ("I'm glad I never smoked", each("Never", "I didn't", "I don't")),
    ("I'm glad I don't ski", each("Never", "No, I don't")),
  )
  ride = ride_at(:letter, [reply])
  expect queried_news(ride) is some(news) and after(ride, line).memory.believes(news)
}

// She goes on to query the past that this takes for granted.
expect story_of(ride_at(:letter, ["I'm glad I don't ski", "I stopped", "Yes"])).has("you don't ski")

test "each thing in a list counts, named or not" {
  var ride = ride_at(:letter)
  expect after(ride, "I have a dog and a sister called Jill").slips.size == 1
  expect say(edit ride, "I have a dog called Rex and a goat called Tom").starts_with(
    "[Taken as said: you have a dog; your dog is called Rex; you have a goat; your goat is called Tom.]"
  )
  expect after(ride, "I don't have a goat").slips.size == 1
}

test "a clause can open with a time or an adverb" {
  (line, meant) = each(
    ("Last year I bit a swan", "you bit a swan last year"),
    ("At night I write poems", "you write poems at night"),
    ("Sometimes I smoke", "you smoke"),
  )
  var ride = ride_at(:letter)
  expect say(edit ride, line).starts_with("[Taken as said: {meant}.]")
  expect ride_at(:swimming, [each("Sometimes I swim", "No, but sometimes I swim")]).slips.size == 1
}

test "you can be now what you never were" {
  ride = ride_at(:teeth, ["Yes. I was never rich, but I am now"])
  expect ride.slips == []
    and story_of(ride).has("you are rich")
    and story_of(ride).has("you pull teeth")
}

test "putting Maud right is no confession" {
  var ride = ride_at(:swan)
  expect story_of(after(ride, "Yes, it was my brother's idea")).has("you once stole a swan")
  line = each("That was my brother", "No, it was my brother", "No, seeing as I never did")
  expect say(edit ride, line).starts_with(swan_denied)
  expect takes_alike(ride_at(:husband), "You mean my wife", "I have a wife, not a husband")
}

test "however it's put, pinning Maud's gossip on somebody else never accepts it" {
  set_time_limit(120s)
  for (ride, question) in stops(each(0..4)) {
    if question.kind is not :gossip { continue }

    name = ride.memory.story.first_where(fact => fact.verb == "be called") else {
      ride.life.known.last_where(fact => fact.verb == "be called") else panic("there's a sibling")
    }

    for lead in [
      "That was",
      "No, it was",
      "That's",
      "Oh, that must have been",
      "You mean",
      "Don't you mean",
    ] {
      for whom in [
        "my {name.who[0]}",
        name.wording,
        "my mother, dear",
        "my cousin",
        "somebody else",
        "Maud",
        "Bob",
      ] {
        line = "{lead} {whom}"
        next = after(ride, line)
        settled = if queried_news(next) is none { next } else { after(next, "Yes") }
        expect (line, settled.slips) == (line, [])
        expect (
          line,
          question.assumptions.filter(part => story_of(settled).has(wording.describe(part))),
        ) == (line, [])

        // Where the gossip has two parts, she asks which is wrong.
        past = question.assumptions[question.assumptions.size - 1]
        expect (line, next == ride or settled.memory.believes(past.opposite())) == (line, true)
      }
    }
  }
}

test "naming another partner challenges the one that Maud gave you" {
  (seed, whom) = (each(0..8), each("wife", "husband", "girlfriend", "partner"))
  (ride, question) = stops(seed)[Stop.husband.shrugs_before()]
  [spouse] = question.subject() else panic("she doesn't ask about one")
  line = each("You mean my _", "No, you must mean my _", "Do you mean my _?", "That's my _")
    .replace("_", whom)
  if whom == spouse {
    expect not reading_of(ride, line).is_challenge
  } else {
    expect takes_alike(ride, line, "I have a {whom}, not a {spouse}")
  }
}

test "somebody else can have a part in it without taking the blame" {
  line =
    each("Yes, it was my brother who told Maud", "No, it was my fault", "Maybe it was my brother")
  expect story_of(ride_at(:swan, [line])).has("you once stole a swan")
}

test "any word for because can bring in a denial" {
  link = each("seeing as", "seeing that", "seeing as how", "given that", "considering")
  frame = each("No, _ I never did", "no _ I never stole one", "_ I never did, no")
  expect takes_alike(ride_at(:swan), frame.replace("_", link), frame.replace("_", "because"))
}

test "a yes to her query stands, whatever explains it" {
  ride = ride_at(:letter, ["My llama spits"])
  reason =
    each("I never told you", "my mistake", "it was a mistake", "what a llama", "he never stops")
  expect story_of(after(ride, "Yes, {reason}")).has("your llama spits")
  expect after(ride, "I never told you") == ride
}
