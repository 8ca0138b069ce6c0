import random
import ./helpers {
  Stop, Stop, after, asked, gain_from, in_first_person, racing_granted, ride_at, say, shrug_until,
  stops, story_of, takes_alike,
}
import ./players
import ./words

// These two let other tests see what's private to a ride.
pub fn without_exchanges(take ride: Ride) -> Ride { Ride { ..ride, exchanges: [] } }

pub fn reading_of(ride: Ride, line: Str) -> Reading { ride.reading_of(line) }

test "saying no accepts the brother and his past" {
  var ride = ride_at(:racing)
  expect asked(ride) == "Has your brother stopped racing?"
  expect say(edit ride, "No").starts_with(
    "[Taken for granted: you have a brother; your brother once raced.] [Taken as said: your brother races.]"
  )
}

test "in every ride, yes and no both accept all that a question takes for granted, but a trick" (
  seed: Int,
  answers: [Bool; 20],
) {
  var ride = start(seed).0
  for is_yes in answers {
    question = ride.question else break
    before = copy ride
    _ = say(edit ride, if is_yes { "Yes" } else { "No" })
    if players.is_trick(before) {
      expect ride.memory == before.memory and ride.slips.size == before.slips.size + 1
    } else if question.asks is :whether(_) {
      expect question.assumptions.all(fact => ride.memory.story.has(fact))
    }
  }
}

test "she objects to a challenge of what she knows" {
  var ride = ride_at(:racing)
  expect say(edit ride, "I don't have a brother")
    .contains("But you have a brother! I know that for a fact.")
  expect story_of(ride) == [] and ride.slips.size == 1
}

test "she gives way on gossip, whether or not it's true" {
  var ride = start(each(0..10)).0
  shrug_until(edit ride, "Cousin Maud")
  gossip = (ride.question else panic("no gossip")).assumptions[0]
  _ = say(edit ride, "The road is wet")
  expect say(edit ride, "I never did").contains("Maud has muddled you")
  expect ride.memory.story.has(gossip.opposite()) and ride.slips == []
}

test "an invention stays true, and she quotes it back" {
  var ride = ride_at(:racing)
  expect say(edit ride, "No. I juggle.").contains("You juggle!")
  shrug_until(edit ride, "Christmas")
  expect say(edit ride, "I don't juggle").contains(
    "But I asked you 'Has your brother stopped racing?' and you said 'No. I juggle.', so you juggle."
  )
}

test "what you let pass counts as your earlier words" {
  var ride = ride_at(:racing)
  shrug_until(edit ride, "another of Maud's")
  _ = say(edit ride, "No")
  expect say(edit ride, "I'm single").contains("and you said 'No', so you have a")
}

test "she presses once, and then moves on" {
  var ride = ride_at(:racing)
  expect say(edit ride, "The road is wet").contains("But you haven't told me.")
  expect not say(edit ride, "The road is wet").contains("racing?")
  expect ride.dodge_count == 1 and story_of(ride).has("you have a brother")
}

const vocabulary = words.split_words("""
  I he she it my his no yes not never still again stopped have has is am do does a and or but if
  brother wife llama parrot Theo name called race racing smoke live in Saltby dentist know that
  what who to used up gave regret maybe you for like hate them work as married 's
  """)
    .map(word => word.typed)
  + [",", ".", "?", "'s"]

const sentences: List<Text> = [
  "yes",
  "no",
  "maybe",
  "I never did",
  "what wife?",
  "I'm single",
  "my wife smokes",
  "I have a llama",
  "my llama spits",
  "I have no pets",
  "I still smoke",
  "I have never smoked",
  "Theo",
  "blorp blorp blorp blorp blorp",
]

type Typed = sentence(u8) | jumble(List<u8>)

fn Typed.text(self) -> Text {
  match self {
    :sentence(at) => sentences[Int(at) % sentences.size]
    :jumble(picks) => picks.map(at => vocabulary[Int(at) % vocabulary.size]).join(" ")
  }
}

test "whatever you type, the story only grows, and a line that isn't understood costs nothing" (
  seed: u8,
  lines: List<Typed>,
) {
  var ride = start(seed).0
  for line in lines {
    if ride.question is none { break }
    before = copy ride
    printed = say(edit ride, line.text())
    expect ride.memory.story.starts_with(before.memory.story)
    if printed.contains("didn't catch that") { expect ride == before }
  }
}

test "a ride of jumbled words still arrives" {
  set_time_limit(120s)
  var rng = random.new(1)
  for seed in 0..300 {
    var ride = start(seed).0
    for _ in 0..200 {
      if ride.question is none { break }
      _ = say(edit ride, Typed.jumble(rng.bytes(rng.between(1, 7))).text())
    }

    expect ride.question is none
  }
}

test "two friends aren't one friend with two names" {
  var ride = ride_at(:racing)
  _ = say(
    edit ride,
    each("I have a friend called Bob.", "Bob is my friend.") + " My friend Bob smokes.",
  )
  _ = say(edit ride, "I have a friend called Sue. My friend Sue doesn't smoke.")
  expect ride.slips == []
  expect ["your friend Bob smokes", "your friend Sue doesn't smoke"].all(
    fact => story_of(ride).has(fact)
  )
}

test "a name, a town or a job is picked out of a short answer" {
  (seed, stop, line, answer) = each(
    (0, Stop.town_or_name, "Still in Pellwick", "you live in Pellwick"),
    (0, Stop.town_or_name, "Still Pellwick", "you live in Pellwick"),
    (0, Stop.town_or_name, "Good old Pellwick", "you live in Pellwick"),
    (6, Stop.town_or_name, "Little Conrad", "your brother is called Conrad"),
    (0, Stop.pet_name, "Just Bob", "your ferret is called Bob"),
    (0, Stop.job, "Still a dentist", "you work as a dentist"),
  )
  var ride = ride_at(stop, seed: seed)
  expect say(edit ride, line).starts_with("[Taken as said: {answer}.]") and ride.slips == []
}

test "she objects to a different town or name" {
  (seed, line, objection) = each(
    (0, "Oslo", "You live in Oslo? But"),
    (0, "Still in Oslo", "You live in Oslo? But"),
    (6, "Theo", "Your brother is called Theo? But"),
  )
  var ride = ride_at(:town_or_name, seed: seed)
  expect say(edit ride, line).contains(objection) and ride.slips.size == 1
}

test "an evasion isn't a town or a job" {
  (stop, line) = each(
    (Stop.town_or_name, "Same as before"),
    (Stop.town_or_name, "Somewhere nice"),
    (Stop.job, "Same as always"),
  )
  ride = ride_at(stop)
  expect gain_from(ride, line) == [] and after(ride, line).slips == []
}

test "having no clue is a shrug" {
  expect takes_alike(
    ride_at(:town_or_name, seed: each(0, 6)),
    each("No clue", "Can't remember"),
    "I don't know",
  )
}

// Each point in a ride at which she asks for a name, a town or a job that she already has, with
// that answer. The llama's name is one that she has only from you.
fn quizzes(seed: Int) -> List<(Ride, Fact)> {
  name = ["Gerald", "Mr Bites", "Mary Jane"][seed % 3]
  var ride = after(start(seed).0, "No. I have a llama called {name}."), found = List<(Ride, Fact)>()
  while copy ride.question is some(question) {
    if question.asks is :which(_, _)
        and (ride.life.known + ride.memory.story).first_where(fact => question.is_answered_by(fact))
          is some(answer) {
      found.push((ride, answer))
    }

    _ = ride.reply(players.passing_line(ride) else "maybe")
  }

  expect found.size == 3
  found
}

// The answer goes in place of the _.
const paddings: List<Text> = [
  "_",
  "Still _",
  "Just _",
  "Good old _",
  "Same old _",
  "It's still _",
  "No, _",
  "Easy, _",
  "_ same as ever",
  "_, as always",
  "Still just good old _",
  "_, not Blorp",
  "Not Blorp but _",
]

test "however it's padded, she takes the answer that she has, and objects to another" {
  for (ride, answer) in quizzes(each(0..8)) {
    sentence = in_first_person(wording.describe(Fact { ..answer, wording: "good old _" }))
    for padding in paddings + [sentence] {
      right = padding.replace("_", answer.wording)
      expect after(ride, right).slips == [] and gain_from(ride, right).last() == answer
      expect after(ride, padding.replace("_", "Quux")).slips.size == 1
    }
  }
}

test "a denied answer or an evasion is no answer, and draws no objection" {
  lines: List<Text> = [
    "Not _",
    "No longer _",
    "_ no longer",
    "Anything but _",
    "Nowhere near _",
    "Maybe _",
    "Same",
    "The same",
    "Much the same",
    "Still the same as it was",
    "Same old thing",
    "Somewhere",
    "Just somewhere nice to live",
    "Nowhere special",
    "The usual",
    "No name",
    "No one",
    "Just",
    "No clue",
    "Can't quite remember",
    "Absolutely no idea",
  ]
  for (ride, answer) in quizzes(each(0..8)) {
    for line in lines.map(each => each.replace("_", answer.wording)) {
      expect (line, after(ride, line).slips) == (line, [])
      expect gain_from(ride, line).filter(fact => fact.verb != "have") == []
    }
  }
}

const swan_unregretted =
  "[Taken for granted: you once stole a swan.] [Taken as said: you don't regret stealing a swan.]"

test "no regrets means that you don't regret it" {
  var ride = ride_at(:swan)
  expect say(edit ride, "No regrets").starts_with(swan_unregretted)
}

test "someone who hasn't completely stopped still does it" {
  var ride = ride_at(:racing)
  expect say(edit ride, "Not completely")
    .starts_with("{racing_granted} [Taken as said: your brother races.]")
  expect asked(ride) == "Do you still pull teeth?"
}

test "not one bit is a no" {
  var ride = ride_at(:swan)
  expect say(edit ride, "Not one bit").starts_with(swan_unregretted)
}

test "a fragment about a habit answers her, and states nothing else" {
  (line, answer) = each(
    ("Not since the crash", "your brother doesn't race"),
    ("Not as often as I used to", "your brother races"),
  )
  var ride = ride_at(:racing)
  expect say(edit ride, line).starts_with("{racing_granted} [Taken as said: {answer}.]")
  expect asked(ride) == "Do you still pull teeth?"
}

const fragment_words = """
  a again always and any as bit crash day driving ever for have if in is it know like long married me
  much my now often on once one or racing regret Pellwick since stealing stopped that the to used
  when with years
  """.words()
  .map(word => Text(word))

test "a fragment that begins with not either answers her, or changes nothing" {
  set_time_limit(120s)
  seed = each(0..6)
  var rng = random.new(seed), misread = List<Text>()
  for (ride, question) in stops(seed) {
    for _ in 0..100 {
      picks = List.filled_by(rng.between(0, 5), _ => fragment_words[rng.below(fragment_words.size)])
      line = "Not {picks.join(" ")}"

      // Stock phrases, such as the shrug "not much", have meanings of their own.
      if ["Not much", "Not a bit", "Not one bit", "Not for years"].any(
        stock => line.starts_with(stock)
      ) {
        continue
      }

      // These may go on to a clause, which counts in its own right.
      if line.contains(" and my ") or line.contains(" and it ") { continue }

      next = after(ride, line)
      if next == ride { continue }

      said = gain_from(ride, line).filter(fact => not question.assumptions.has(fact))
      is_answer = said.all(
        fact => question.is_answered_by(fact) or question.is_challenged_by(fact.at(:before))
      )
      is_settled = next.question != question and next.dodge_count == ride.dodge_count
      if not (question.asks is :whether(_) and is_answer and is_settled) {
        misread.push("{question.words} {line}")
      }
    }
  }

  expect misread == []
}

test "not since anything means that the habit has ended" {
  line = each("Not since", "No, not since", "Certainly not since")
    + each(" 1990", " the crash", " I was a child", " my accident", " the crash and the fire")
  for (ride, question) in stops(0) {
    if question.asks is :whether(_) { expect takes_alike(ride, line, "Not anymore") }
  }
}

test "a fragment that she didn't catch costs nothing, however politely it's put" {
  line =
    each("Not on your life, dear", "Well, not if I can help it", "Oh not with my dog and my cat")
  for (ride, _) in stops(0) { expect after(ride, line) == ride }
}

test "a denial covers one of several, whichever is said first" {
  (one, denial, slip_count) = each(
    ("I have a cousin called Sue", "I have no cousins", 1),
    ("I have a friend called Émile", "I don't have a friend", 1),
    ("I have an other dog", "I don't have a dog", 1),
    ("I have an other son", "I have no children", 1),
    ("I have a cousin called Sue", "I have no friends", 0),
    ("I have a cousin called Sue", "I don't have a cousin called Bob", 0),
    ("I have a friend request", "I have no friends", 0),
    ("I have a dog", "I have no other dog", 0),
  )
  (first, second) = each((one, denial), (denial, one))
  ride = ride_at(:racing, ["No. {first}"])
  expect ride.slips == [] and after(ride, second).slips.size == slip_count
}

// The tests of padding use a few lives, and so only some of the names, towns and jobs.
test "she takes every name, town and job that can be drawn, and none of them for another" {
  var found = Map<Text, (Ride, Fact)>()
  for seed in 0..150 {
    for (ride, answer) in quizzes(seed) { found[answer.wording] = (ride, answer) }
  }

  expect found.size == 10 + 3 + 5 + 7  // siblings, llamas, towns and jobs
  for _, (ride, answer) in found {
    for said, (_, other) in found {
      if other.verb != answer.verb { continue }
      for line in [said, said.lower_ascii(), "Still {said}"] {
        expect after(ride, line).slips.size == if said == answer.wording { 0 } else { 1 }
      }
    }
  }
}

test "owning up gets you nowhere, and commits you to nothing" {
  var ride = ride_at(:racing)
  expect say(edit ride, "This is not my car").contains("It's a taxi. But you haven't told me.")
  expect story_of(ride) == [] and ride.slips == []
}

test "the second half of a sentence isn't turned into its opposite" {
  line = each("I can't sing or swim", "I'm not a baker but a dentist", "I have no cat and a ferret")
  expect ride_at(:letter, [line]).slips == []
}

test "regretting nothing is a no" {
  var ride = ride_at(:swan)
  expect say(edit ride, each("I regret nothing", "I don't regret anything"))
    .starts_with(swan_unregretted)
}

test "denying one sort of a thing isn't denying them all" {
  line = each("I don't have two brothers", "I don't have a black ferret", "I'm not a good dentist")
  expect ride_at(:letter, [line]).slips == []
  expect ride_at(:letter, ["I don't have a pet"]).slips.size == 1
}

test "whatever narrows a denial, it rules out that sort and no other" {
  (start, noun) = each(("have", "dog"), ("have", "cousin"), ("own", "boat"), ("keep", "bee"))
  narrow =
    each("two _s", "3 _s", "many _s", "a big _", "a white _", "a French _").replace("_", noun)
  expect ride_at(:letter, ["I {start} a {noun}", "I don't {start} {narrow}"]).slips == []
  expect ride_at(:letter, ["I don't {start} {narrow}", "I {start} a {noun}"]).slips == []
  expect ride_at(:letter, ["I {start} {narrow}", "I don't {start} {narrow}"]).slips.size == 1
  expect ride_at(:letter, ["I don't {start} {narrow}", "I {start} {narrow}"]).slips.size == 1
}

test "a pet's name is still an ordinary word" {
  expect ride_at(:pet_name, ["Lucky", "No, I'm lucky"]).slips == []
  expect story_of(ride_at(:pet_name, ["Olive", "I like olives"])).has("you like olives")
}

test "whatever the pet is called, a remark about something else is taken the same way" {
  line = each(
    "I am happy",
    "my brother is lucky",
    "my brother nibbles biscuits",
    "I eat pudding",
    "the road is wet",
  )
  ride = ride_at(:pet_name)
  for word in line.words().filter(word => word is not "I" | "am" | "is" | "my") {
    named = after(ride, "He's called {words.capitalized(word)}")
    expect (word, gain_from(named, line)) == (word, gain_from(after(ride, "He's called Bob"), line))
  }
}

test "a title may have a full stop" {
  var ride = ride_at(:pet_name)
  expect say(edit ride, each("Mr. Bites", "He's called Mr. Bites"))
    .starts_with("[Taken as said: your ferret is called Mr Bites.]")
}

test "a name doesn't go by its title" {
  var ride = ride_at(:pet_name, ["The Admiral"])
  shrug_until(edit ride, "One last thing")
  expect after(ride, "The Bishop").slips.size == 1
  expect ride_at(:pet_name, ["Mr Bites", "My ferret Mr Bites snores"]).slips == []
}

test "whatever comes before two names, she tells them apart and knows each again" {
  title = each("The", "Little", "Old", "Mr", "Sir", "Captain", "Princess", "The Old")
  (name, slip_count) = each(("{title} Tom", 0), ("{title} Jim", 1))
  var ride = ride_at(:pet_name, ["{title} Tom"])
  expect after(ride, "My ferret is called {name}").slips.size == slip_count
  if not title.starts_with("The") {
    expect after(ride, "My ferret {name} snores").slips.size == slip_count
  }

  with_cousin = after(ride, "I have a cousin called {title} Tom")
  expect after(with_cousin, "I have no cousin called {name}").slips.size == 1 - slip_count
  shrug_until(edit ride, "One last thing")
  expect after(ride, name).slips.size == slip_count
}

test "a verb that's left unsaid can come from your own remark" {
  (line, meant) = each(
    ("No. I didn't smoke, but I do now", "you smoke"),
    ("No. I never smoked, but I do now", "you smoke"),
    ("No. I used to smoke, but I stopped", "you don't smoke"),
  )
  story = story_of(ride_at(:racing, [line]))
  expect story.has(meant) and not story.has("you race")
}

test "having no father stays true" {
  expect ride_at(:letter, ["I have no father", "My father smokes"]).slips.size == 1
}

test "whatever it is, you can't both have none and say what yours is like" {
  noun = each("llama", "boat", "father", "friend", "car", "garden")
  (denial, remark) = ("I have no {noun}", "My {noun} is huge")
  expect ride_at(:letter, [denial, remark]).slips.size == 1
  expect ride_at(:letter, [remark, "Yes", denial]).slips.size == 1
  expect ride_at(:letter, ["{remark}. {denial}"]).slips.size == 1
  expect ride_at(:letter, [remark, "Yes", "I have no purple {noun}"]).slips == []
  if not nouns.is_person(noun) {
    expect ride_at(:letter, [denial, "My {noun} was huge"]).slips == []
  }
}

test "a bereavement or a figure of speech is no contradiction" {
  line = each("My father is dead. I have no father", "My life is dull. I have no life")
  expect ride_at(:letter, [line]).slips == []
}

test "another dog can have another name" {
  ride = ride_at(:letter, ["I have a dog called Rex"])
  expect after(ride, "I have another dog called Fido").slips == []
  queried = after(ride, "My other dog barks")
  expect story_of(after(queried, "Yes")).has("you have another dog")
}

test "a phrase isn't always its last noun" {
  ride = ride_at(:letter)
  expect after(ride, "I'm a terrible cook").slips == []
  expect after(ride, "I have a fear of children. I have no children").slips == []
}

test "she knows that you have a parent" {
  expect ride_at(:letter, ["I have no parents"]).slips.size == 1
}

test "she objects that you did have a brother" {
  var ride = ride_at(:teeth), other = ride_at(:teeth)
  expect say(edit ride, "Yes. I didn't have a brother")
    == say(edit other, "Yes. I never had a brother")
  expect ride.slips.size == 1
}

test "at every question, close family that you didn't have is family that you never had" {
  whom = each("a brother", "a sister", "a mother", "a dad", "any brothers", "a sister or brother")
  for (ride, _) in stops(each(0..3)) {
    (plain, emphatic) = (after(ride, "I didn't have {whom}"), after(ride, "I never had {whom}"))
    expect plain.memory == emphatic.memory and plain.slips == emphatic.slips
  }
}

test "you can have now what you once didn't" {
  line =
    each("I didn't have a ferret", "I didn't have a brother until 1990", "I didn't like my brother")
  expect ride_at(:teeth, ["{line}. I like my brother"]).slips == []
}

test "someone who can hardly swim hasn't said that they swim" {
  var ride = ride_at(:swimming)
  expect say(edit ride, each("I can hardly swim", "I can barely swim"))
    == "\"Mm. But you haven't told me. Do you swim?\""
  expect say(edit ride, "No").contains("Of course! I knew that.")
}

test "being Brazilian isn't being called that" {
  ride = ride_at(:teeth)
  expect story_of(after(ride, "Yes. I'm Brazilian")).has("you are Brazilian")
  expect story_of(after(ride, "Yes. My brother is Peruvian")).has("your brother is Peruvian")
  expect after(ride, "Yes. I'm {each("Brian", "Julian", "Jordan", "Chad", "Finn")}").slips.size == 1
}

test "being a bit tired isn't a job" {
  var ride = ride_at(:job)
  expect say(edit ride, "I'm a bit tired").starts_with("[Taken as said: you are a bit tired.]")
  expect ride.slips == [] and asked(ride) == "What do you do for a living?"
}

test "she follows a chain of ten owners, and loses a longer one" {
  start = each("My", "His", "I like my")
  ride = ride_at(:racing)
  expect reading_of(ride, "{start} {"dog's ".repeat(10)}cat barks").speech.assumed.size >= 11
  expect after(ride, "{start} {"dog's ".repeat(each(11, 400))}cat barks") == ride
}

// The names, towns and jobs that the line adds to the story.
fn particulars_from(ride: Ride, line: Str) -> List<Text> {
  wording.summarize(gain_from(ride, line).filter(fact => facts.is_attribute(fact.verb)))
}

fn at_christmas_card() -> Ride {
  var ride = ride_at(:pet_name, ["Bob"])
  shrug_until(edit ride, "One last thing")
  ride
}

test "a right answer with a remark is still that answer" {
  (ride, line, answer) = each(
    (
      ride_at(:job),
      each(
        "I'm a dentist, and a good one",
        "I'm a dentist and a mother",
        "I'm a dentist, Aunt Odile",
        "Working as a dentist",
      ),
      "you work as a dentist",
    ),
    (
      ride_at(:town_or_name),
      each(
        "I live in Pellwick, remember?",
        "Me? I live in Pellwick",
        "Easy, I live in Pellwick",
        "Pellwick born and bred",
      ),
      "you live in Pellwick",
    ),
    (
      ride_at(:pet_name),
      each("Bob, he's very sweet", "Bob, and he's three"),
      "your ferret is called Bob",
    ),
    (ride_at(:pet_name), "Snowy, because he's white", "your ferret is called Snowy"),
    (
      at_christmas_card(),
      each("Bob, he's lovely", "He's called Bob, Aunt Odile"),
      "your ferret is called Bob",
    ),
    (ride_at(:town_or_name, seed: 2), "Ivor, he's lovely", "your brother is called Ivor"),
  )
  next = after(ride, line)
  expect next.slips == ride.slips and particulars_from(ride, line) == [answer]
  expect next.question != ride.question and next.dodge_count == ride.dodge_count
  expect not story_of(next).has("you once bred")
}

test "she objects to the wrong answer, and not to a word beside it" {
  (stop, line, objection) = each(
    (Stop.job, "I'm a vet, Aunt Odile", "You work as a vet?"),
    (Stop.job, "I'm a dentist and a pilot", "You work as a pilot?"),
    (Stop.job, "I'm a driving instructor", "You work as a driving instructor?"),
    (Stop.town_or_name, "Living in Oslo", "You live in Oslo?"),
    (Stop.town_or_name, "I live in Oslo, remember?", "You live in Oslo?"),
    (Stop.town_or_name, "Reading", "You live in Reading?"),
  )
  var ride = ride_at(stop)
  expect say(edit ride, line).contains("\"{objection} But") and ride.slips.size == 1
}

expect takes_alike(ride_at(:job), "Retired dentist", "I'm a retired dentist")

test "she doesn't catch a job that's only described" {
  (seed, line) = each((0, "Pulling teeth"), (2, "Baking"))
  var ride = ride_at(:job, seed: seed)
  expect say(edit ride, line).contains("She didn't catch that")
    and ride == ride_at(:job, seed: seed)
}

// The ways to give a name, a town or a job, with a _ for it.
fn ways_to_give(answer: Fact) -> List<Text> {
  (he, his) = if answer.who == ["sister"] { ("She", "Her") } else { ("He", "His") }
  match answer.verb {
    "be called" => ["_", "It's _", "{he}'s _", "{he}'s called _", "{his} name is _"]
    "live in" => ["_", "In _", "I'm in _", "I live in _", "Living in _", "_ born and bred"]
    else => ["_", "I'm _", "I work as _", "Still _"]
  }
}

// None of these conflicts with anything. They would do for a ferret as well as for a sister.
const harmless_remarks: List<Text> = [
  "Aunt Odile",
  "remember?",
  "Me?",
  "thankfully",
  "lovely place",
  "it's lovely",
  "they're lovely",
  "they're three",
  "they're named after my mother",
  "they're called that for luck",
  "I'm a mother",
  "I'm in love",
  "I juggle",
]

test "no remark, before or after it, spoils a right answer or takes the place of a wrong one" {
  set_time_limit(120s)
  (ride, answer) = each(quizzes(0) + quizzes(2) + quizzes(6))
  wrong: Text = if answer.verb == "work as" { "a clown" } else { "Quux" }
  for way in ways_to_give(answer) {
    for remark in harmless_remarks {
      for frame in ["{way}, {remark}", "{remark}. {way}"] {
        line = frame.replace("_", answer.wording)
        expect (line, after(ride, line).slips) == (line, [])
        expect (line, particulars_from(ride, line)) == (line, [wording.describe(answer)])
        other = frame.replace("_", wrong)
        expect (other, after(ride, other).slips.map(slip => slip.said.wording)) == (other, [wrong])
      }
    }
  }
}

test "beside a name that's new to her, a remark says what it would at any other question" {
  (ride, elsewhere) = (ride_at(:pet_name), ride_at(:keys))
  (name, is_last) = (nouns.named(["ferret"], [words.Word("Bob")]), each(true, false))
  for way in ways_to_give(name) {
    for remark in harmless_remarks {
      line = (if is_last { "{way}, {remark}" } else { "{remark}. {way}" }).replace("_", "Bob")
      meant = Set.of(reading_of(elsewhere, remark).speech.stated + [name])
      expect (line, Set.of(reading_of(ride, line).speech.stated)) == (line, meant)
    }
  }
}

test "a real second answer conflicts with the first" {
  for (ride, answer) in quizzes(each(0, 2)) {
    other: Text = if answer.verb == "work as" { "a clown" } else { "Quux" }
    sentence = in_first_person(wording.describe(Fact { ..answer, wording: "_" }))
    (right, wrong) = (sentence.replace("_", answer.wording), sentence.replace("_", other))
    for line in ["{answer.wording}, {wrong}", "{wrong}. {right}", "{right} and {other}"] {
      expect (line, after(ride, line).slips.size) == (line, 1)
    }
  }
}

test "a bare job means what it does after I'm, whatever describes it" {
  job = "{each("retired", "trained", "qualified", "former")} {each("dentist", "vet")}"
  expect takes_alike(ride_at(:job), each(job, "A {job}"), "I'm a {job}")
}

test "a bare job that begins with an -ing word is hers or is uncaught" {
  start = each("Fixing", "Working as", "Blorping with", "Mostly spying on", "Well, being")
  ride = ride_at(:job)
  expect after(ride, "{start} {each("a vet", "teeth", "the teeth of my patients", "cars, dear")}")
    == ride
  expect takes_alike(ride, "{start} a dentist", "Dentist")
}

test "a common name is no stray word, and beats one" {
  ride = ride_at(:pet_name)
  expect after(ride, each("Bob, he's called Jim", "Snowy, and he's Quux")).slips.size == 1
  expect particulars_from(ride, each("Easy, Bob", "Easy, he's called Bob", "Jim? He's called Bob"))
    == ["your ferret is called Bob"]
}

test "a stray word gives way to a name that's announced, and a name isn't a description" {
  expect particulars_from(
    ride_at(:pet_name),
    each("Easy, it's Quux", "The ferret? Quux", "He's lovely, Quux"),
  ) == ["your ferret is called Quux"]
  expect after(ride_at(:town_or_name, seed: 2), "Ivor is lovely").slips == []
}

test "each thing in a list counts, named or not" {
  var ride = ride_at(:letter)
  expect after(ride, "I have a dog and a sister called Jill").slips.size == 1
  expect say(edit ride, "I have a dog called Rex and a goat called Tom").starts_with(
    "[Taken as said: you have a dog; your dog is called Rex; you have a goat; your goat is called Tom.]"
  )
  expect after(ride, "I don't have a goat").slips.size == 1
}

test "a clause can open with a time or an adverb" {
  (line, meant) = each(
    ("Last year I bit a swan", "you bit a swan last year"),
    ("At night I write poems", "you write poems at night"),
    ("Sometimes I smoke", "you smoke"),
  )
  var ride = ride_at(:letter)
  expect say(edit ride, line).starts_with("[Taken as said: {meant}.]")
  expect ride_at(:swimming, [each("Sometimes I swim", "No, but sometimes I swim")]).slips.size == 1
}

test "you can be now what you never were" {
  ride = ride_at(:teeth, ["Yes. I was never rich, but I am now"])
  expect ride.slips == []
    and story_of(ride).has("you are rich")
    and story_of(ride).has("you pull teeth")
}
