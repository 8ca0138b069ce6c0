import random
import ./helpers {
  after, asked, gain_from, racing_granted, ride_at, say, shrug_until, stops, story_of, takes_alike,
}
import ./players
import ./words

// These two let other tests see what's private to a ride.
pub fn without_exchanges(take ride: Ride) -> Ride { Ride { ..ride, exchanges: [] } }

pub fn reading_of(ride: Ride, line: Str) -> Reading { ride.reading_of(line) }

test "saying no accepts the brother and his past" {
  var ride = ride_at(:racing)
  expect asked(ride) == "Has your brother stopped racing?"
  expect say(edit ride, "No").starts_with(
    "[Taken for granted: you have a brother; your brother once raced.] [Taken as said: your brother races.]"
  )
}

test "in every ride, yes and no both accept all that a question takes for granted, but a trick" (
  seed: Int,
  answers: [Bool; 20],
) {
  var ride = start(seed).0
  for is_yes in answers {
    question = ride.question else break
    before = copy ride
    _ = say(edit ride, if is_yes { "Yes" } else { "No" })
    if players.is_trick(before) {
      expect ride.memory == before.memory and ride.slips.size == before.slips.size + 1
    } else if question.asks is :whether(_) {
      expect question.assumptions.all(fact => ride.memory.story.has(fact))
    }
  }
}

test "she objects to a challenge of what she knows" {
  var ride = ride_at(:racing)
  expect say(edit ride, "I don't have a brother")
    .contains("But you have a brother! I know that for a fact.")
  expect story_of(ride) == [] and ride.slips.size == 1
}

test "she gives way on gossip, whether or not it's true" {
  var ride = start(each(0..10)).0
  shrug_until(edit ride, "Cousin Maud")
  gossip = (ride.question else panic("no gossip")).assumptions[0]
  _ = say(edit ride, "The road is wet")
  expect say(edit ride, "I never did").contains("Maud has muddled you")
  expect ride.memory.story.has(gossip.opposite()) and ride.slips == []
}

test "an invention stays true, and she quotes it back" {
  var ride = ride_at(:racing)
  expect say(edit ride, "No. I juggle.").contains("You juggle!")
  shrug_until(edit ride, "Christmas")
  expect say(edit ride, "I don't juggle").contains(
    "But I asked you 'Has your brother stopped racing?' and you said 'No. I juggle.', so you juggle."
  )
}

test "what you let pass counts as your earlier words" {
  var ride = ride_at(:racing)
  shrug_until(edit ride, "another of Maud's")
  _ = say(edit ride, "No")
  expect say(edit ride, "I'm single").contains("and you said 'No', so you have a")
}

test "she presses once, and then moves on" {
  var ride = ride_at(:racing)
  expect say(edit ride, "The road is wet").contains("But you haven't told me.")
  expect not say(edit ride, "The road is wet").contains("racing?")
  expect ride.dodge_count == 1 and story_of(ride).has("you have a brother")
}

const vocabulary = words.split_words("""
  I he she it my his no yes not never still again stopped have has is am do does a and or but if
  brother wife llama parrot Theo name called race racing smoke live in Saltby dentist know that
  what who to used up gave regret maybe you for like hate them work as married 's
  """)
    .map(word => word.typed)
  + [",", ".", "?", "'s"]

const sentences: List<Text> = [
  "yes",
  "no",
  "maybe",
  "I never did",
  "what wife?",
  "I'm single",
  "my wife smokes",
  "I have a llama",
  "my llama spits",
  "I have no pets",
  "I still smoke",
  "I have never smoked",
  "Theo",
  "blorp blorp blorp blorp blorp",
]

type Typed = sentence(u8) | jumble(List<u8>)

fn Typed.text(self) -> Text {
  match self {
    :sentence(at) => sentences[Int(at) % sentences.size]
    :jumble(picks) => picks.map(at => vocabulary[Int(at) % vocabulary.size]).join(" ")
  }
}

test "whatever you type, the story only grows, and a line that isn't understood costs nothing" (
  seed: u8,
  lines: List<Typed>,
) {
  var ride = start(seed).0
  for line in lines {
    if ride.question is none { break }
    before = copy ride
    printed = say(edit ride, line.text())
    expect ride.memory.story.starts_with(before.memory.story)
    if printed.contains("didn't catch that") { expect ride == before }
  }
}

test "a ride of jumbled words still arrives" {
  set_time_limit(120s)
  var rng = random.new(1)
  for seed in 0..300 {
    var ride = start(seed).0
    for _ in 0..200 {
      if ride.question is none { break }
      _ = say(edit ride, Typed.jumble(rng.bytes(rng.between(1, 7))).text())
    }

    expect ride.question is none
  }
}

const swan_unregretted =
  "[Taken for granted: you once stole a swan.] [Taken as said: you don't regret stealing a swan.]"

test "no regrets means that you don't regret it" {
  var ride = ride_at(:swan)
  expect say(edit ride, "No regrets").starts_with(swan_unregretted)
}

test "someone who hasn't completely stopped still does it" {
  var ride = ride_at(:racing)
  expect say(edit ride, "Not completely")
    .starts_with("{racing_granted} [Taken as said: your brother races.]")
  expect asked(ride) == "Do you still pull teeth?"
}

test "not one bit is a no" {
  var ride = ride_at(:swan)
  expect say(edit ride, "Not one bit").starts_with(swan_unregretted)
}

test "a fragment about a habit answers her, and states nothing else" {
  (line, answer) = each(
    ("Not since the crash", "your brother doesn't race"),
    ("Not as often as I used to", "your brother races"),
  )
  var ride = ride_at(:racing)
  expect say(edit ride, line).starts_with("{racing_granted} [Taken as said: {answer}.]")
  expect asked(ride) == "Do you still pull teeth?"
}

const fragment_words = """
  a again always and any as bit crash day driving ever for have if in is it know like long married me
  much my now often on once one or racing regret Pellwick since stealing stopped that the to used
  when with years
  """.words()
  .map(word => Text(word))

test "a fragment that begins with not either answers her, or changes nothing" {
  set_time_limit(120s)
  seed = each(0..6)
  var rng = random.new(seed), misread = List<Text>()
  for (ride, question) in stops(seed) {
    for _ in 0..100 {
      picks = List.filled_by(rng.between(0, 5), _ => fragment_words[rng.below(fragment_words.size)])
      line = "Not {picks.join(" ")}"

      // Stock phrases, such as the shrug "not much", have meanings of their own.
      if ["Not much", "Not a bit", "Not one bit", "Not for years"].any(
        stock => line.starts_with(stock)
      ) {
        continue
      }

      // These may go on to a clause, which counts in its own right.
      if line.contains(" and my ") or line.contains(" and it ") { continue }

      next = after(ride, line)
      if next == ride { continue }

      said = gain_from(ride, line).filter(fact => not question.assumptions.has(fact))
      is_answer = said.all(
        fact => question.is_answered_by(fact) or question.is_challenged_by(fact.at(:before))
      )
      is_settled = next.question != question and next.dodge_count == ride.dodge_count
      if not (question.asks is :whether(_) and is_answer and is_settled) {
        misread.push("{question.words} {line}")
      }
    }
  }

  expect misread == []
}

test "not since anything means that the habit has ended" {
  line = each("Not since", "No, not since", "Certainly not since")
    + each(" 1990", " the crash", " I was a child", " my accident", " the crash and the fire")
  for (ride, question) in stops(0) {
    if question.asks is :whether(_) { expect takes_alike(ride, line, "Not anymore") }
  }
}

test "a fragment that she didn't catch costs nothing, however politely it's put" {
  line =
    each("Not on your life, dear", "Well, not if I can help it", "Oh not with my dog and my cat")
  for (ride, _) in stops(0) { expect after(ride, line) == ride }
}

test "a denial covers one of several, whichever is said first" {
  (one, denial, slip_count) = each(
    ("I have a cousin called Sue", "I have no cousins", 1),
    ("I have a friend called Émile", "I don't have a friend", 1),
    ("I have an other dog", "I don't have a dog", 1),
    ("I have an other son", "I have no children", 1),
    ("I have a cousin called Sue", "I have no friends", 0),
    ("I have a cousin called Sue", "I don't have a cousin called Bob", 0),
    ("I have a friend request", "I have no friends", 0),
    ("I have a dog", "I have no other dog", 0),
  )
  (first, second) = each((one, denial), (denial, one))
  ride = ride_at(:racing, ["No. {first}"])
  expect ride.slips == [] and after(ride, second).slips.size == slip_count
}

test "owning up gets you nowhere, and commits you to nothing" {
  var ride = ride_at(:racing)
  expect say(edit ride, "This is not my car").contains("It's a taxi. But you haven't told me.")
  expect story_of(ride) == [] and ride.slips == []
}

test "the second half of a sentence isn't turned into its opposite" {
  line = each("I can't sing or swim", "I'm not a baker but a dentist", "I have no cat and a ferret")
  expect ride_at(:letter, [line]).slips == []
}

test "regretting nothing is a no" {
  var ride = ride_at(:swan)
  expect say(edit ride, each("I regret nothing", "I don't regret anything"))
    .starts_with(swan_unregretted)
}

test "denying one sort of a thing isn't denying them all" {
  line = each("I don't have two brothers", "I don't have a black ferret", "I'm not a good dentist")
  expect ride_at(:letter, [line]).slips == []
  expect ride_at(:letter, ["I don't have a pet"]).slips.size == 1
}

test "whatever narrows a denial, it rules out that sort and no other" {
  (start, noun) = each(("have", "dog"), ("have", "cousin"), ("own", "boat"), ("keep", "bee"))
  narrow =
    each("two _s", "3 _s", "many _s", "a big _", "a white _", "a French _").replace("_", noun)
  expect ride_at(:letter, ["I {start} a {noun}", "I don't {start} {narrow}"]).slips == []
  expect ride_at(:letter, ["I don't {start} {narrow}", "I {start} a {noun}"]).slips == []
  expect ride_at(:letter, ["I {start} {narrow}", "I don't {start} {narrow}"]).slips.size == 1
  expect ride_at(:letter, ["I don't {start} {narrow}", "I {start} {narrow}"]).slips.size == 1
}

test "a verb that's left unsaid can come from your own remark" {
  (line, meant) = each(
    ("No. I didn't smoke, but I do now", "you smoke"),
    ("No. I never smoked, but I do now", "you smoke"),
    ("No. I used to smoke, but I stopped", "you don't smoke"),
  )
  story = story_of(ride_at(:racing, [line]))
  expect story.has(meant) and not story.has("you race")
}

test "having no father stays true" {
  expect ride_at(:letter, ["I have no father", "My father smokes"]).slips.size == 1
}

test "whatever it is, you can't both have none and say what yours is like" {
  noun = each("llama", "boat", "father", "friend", "car", "garden")
  (denial, remark) = ("I have no {noun}", "My {noun} is huge")
  expect ride_at(:letter, [denial, remark]).slips.size == 1
  expect ride_at(:letter, [remark, "Yes", denial]).slips.size == 1
  expect ride_at(:letter, ["{remark}. {denial}"]).slips.size == 1
  expect ride_at(:letter, [remark, "Yes", "I have no purple {noun}"]).slips == []
  if not nouns.is_person(noun) {
    expect ride_at(:letter, [denial, "My {noun} was huge"]).slips == []
  }
}

test "a bereavement or a figure of speech is no contradiction" {
  line = each("My father is dead. I have no father", "My life is dull. I have no life")
  expect ride_at(:letter, [line]).slips == []
}

test "a phrase isn't always its last noun" {
  ride = ride_at(:letter)
  expect after(ride, "I'm a terrible cook").slips == []
  expect after(ride, "I have a fear of children. I have no children").slips == []
}

test "she knows that you have a parent" {
  expect ride_at(:letter, ["I have no parents"]).slips.size == 1
}

test "she objects that you did have a brother" {
  var ride = ride_at(:teeth), other = ride_at(:teeth)
  expect say(edit ride, "Yes. I didn't have a brother")
    == say(edit other, "Yes. I never had a brother")
  expect ride.slips.size == 1
}

test "at every question, close family that you didn't have is family that you never had" {
  whom = each("a brother", "a sister", "a mother", "a dad", "any brothers", "a sister or brother")
  for (ride, _) in stops(each(0..3)) {
    (plain, emphatic) = (after(ride, "I didn't have {whom}"), after(ride, "I never had {whom}"))
    expect plain.memory == emphatic.memory and plain.slips == emphatic.slips
  }
}

test "you can have now what you once didn't" {
  line =
    each("I didn't have a ferret", "I didn't have a brother until 1990", "I didn't like my brother")
  expect ride_at(:teeth, ["{line}. I like my brother"]).slips == []
}

test "someone who can hardly swim hasn't said that they swim" {
  var ride = ride_at(:swimming)
  expect say(edit ride, each("I can hardly swim", "I can barely swim"))
    == "\"Mm. But you haven't told me. Do you swim?\""
  expect say(edit ride, "No").contains("Of course! I knew that.")
}

test "being Brazilian isn't being called that" {
  ride = ride_at(:teeth)
  expect story_of(after(ride, "Yes. I'm Brazilian")).has("you are Brazilian")
  expect story_of(after(ride, "Yes. My brother is Peruvian")).has("your brother is Peruvian")
  expect after(ride, "Yes. I'm {each("Brian", "Julian", "Jordan", "Chad", "Finn")}").slips.size == 1
}

test "being a bit tired isn't a job" {
  var ride = ride_at(:job)
  expect say(edit ride, "I'm a bit tired").starts_with("[Taken as said: you are a bit tired.]")
  expect ride.slips == [] and asked(ride) == "What do you do for a living?"
}

test "she follows a chain of ten owners, and loses a longer one" {
  start = each("My", "His", "I like my")
  ride = ride_at(:racing)
  expect reading_of(ride, "{start} {"dog's ".repeat(10)}cat barks").speech.assumed.size >= 11
  expect after(ride, "{start} {"dog's ".repeat(each(11, 400))}cat barks") == ride
}

test "each thing in a list counts, named or not" {
  var ride = ride_at(:letter)
  expect after(ride, "I have a dog and a sister called Jill").slips.size == 1
  expect say(edit ride, "I have a dog called Rex and a goat called Tom").starts_with(
    "[Taken as said: you have a dog; your dog is called Rex; you have a goat; your goat is called Tom.]"
  )
  expect after(ride, "I don't have a goat").slips.size == 1
}

test "a clause can open with a time or an adverb" {
  (line, meant) = each(
    ("Last year I bit a swan", "you bit a swan last year"),
    ("At night I write poems", "you write poems at night"),
    ("Sometimes I smoke", "you smoke"),
  )
  var ride = ride_at(:letter)
  expect say(edit ride, line).starts_with("[Taken as said: {meant}.]")
  expect ride_at(:swimming, [each("Sometimes I swim", "No, but sometimes I swim")]).slips.size == 1
}

test "you can be now what you never were" {
  ride = ride_at(:teeth, ["Yes. I was never rich, but I am now"])
  expect ride.slips == []
    and story_of(ride).has("you are rich")
    and story_of(ride).has("you pull teeth")
}
