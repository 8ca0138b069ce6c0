import random
import ./helpers { asked, ride_at, say, shrug_until, story_of }
import ./players
import ./words

// These two let other tests see what's private to a ride.
pub fn without_exchanges(take ride: Ride) -> Ride { Ride { ..ride, exchanges: [] } }

pub fn reading_of(ride: Ride, line: Str) -> Reading { ride.reading_of(line) }

test "saying no accepts the brother and his past" {
  var ride = ride_at(:racing)
  expect asked(ride) == "Has your brother stopped racing?"
  expect say(edit ride, "No").starts_with(
    "[Taken for granted: you have a brother; your brother once raced.] [Taken as said: your brother races.]"
  )
}

test "in every ride, yes and no both accept all that a question takes for granted, but a trick" (
  seed: Int,
  answers: [Bool; 20],
) {
  var ride = start(seed).0
  for is_yes in answers {
    question = ride.question else break
    before = copy ride
    _ = say(edit ride, if is_yes { "Yes" } else { "No" })
    if players.is_trick(before) {
      expect ride.memory == before.memory and ride.slips.size == before.slips.size + 1
    } else if question.asks is :whether(_) {
      expect question.assumptions.all(fact => ride.memory.story.has(fact))
    }
  }
}

test "she objects to a challenge of what she knows" {
  var ride = ride_at(:racing)
  expect say(edit ride, "I don't have a brother")
    .contains("But you have a brother! I know that for a fact.")
  expect story_of(ride) == [] and ride.slips.size == 1
}

test "she gives way on gossip, whether or not it's true" {
  var ride = start(each(0..10)).0
  shrug_until(edit ride, "Cousin Maud")
  gossip = (ride.question else panic("no gossip")).assumptions[0]
  _ = say(edit ride, "The road is wet")
  expect say(edit ride, "I never did").contains("Maud has muddled you")
  expect ride.memory.story.has(gossip.opposite()) and ride.slips == []
}

test "an invention stays true, and she quotes it back" {
  var ride = ride_at(:racing)
  expect say(edit ride, "No. I juggle.").contains("You juggle!")
  shrug_until(edit ride, "Christmas")
  expect say(edit ride, "I don't juggle").contains(
    "But I asked you 'Has your brother stopped racing?' and you said 'No. I juggle.', so you juggle."
  )
}

test "what you let pass counts as your earlier words" {
  var ride = ride_at(:racing)
  shrug_until(edit ride, "another of Maud's")
  _ = say(edit ride, "No")
  expect say(edit ride, "I'm single").contains("and you said 'No', so you have a")
}

test "she presses once, and then moves on" {
  var ride = ride_at(:racing)
  expect say(edit ride, "The road is wet").contains("But you haven't told me.")
  expect not say(edit ride, "The road is wet").contains("racing?")
  expect ride.dodge_count == 1 and story_of(ride).has("you have a brother")
}

test "owning up gets you nowhere, and commits you to nothing" {
  var ride = ride_at(:racing)
  expect say(edit ride, "This is not my car").contains("It's a taxi. But you haven't told me.")
  expect story_of(ride) == [] and ride.slips == []
}

const vocabulary = words.split_words("""
  I he she it my his no yes not never still again stopped have has is am do does a and or but if
  brother wife llama parrot Theo name called race racing smoke live in Saltby dentist know that
  what who to used up gave regret maybe you for like hate them work as married 's
  """)
    .map(word => word.typed)
  + [",", ".", "?", "'s"]

const sentences: List<Text> = [
  "yes",
  "no",
  "maybe",
  "I never did",
  "what wife?",
  "I'm single",
  "my wife smokes",
  "I have a llama",
  "my llama spits",
  "I have no pets",
  "I still smoke",
  "I have never smoked",
  "Theo",
  "blorp blorp blorp blorp blorp",
]

type Typed = sentence(u8) | jumble(List<u8>)

fn Typed.text(self) -> Text {
  match self {
    :sentence(at) => sentences[Int(at) % sentences.size]
    :jumble(picks) => picks.map(at => vocabulary[Int(at) % vocabulary.size]).join(" ")
  }
}

test "whatever you type, the story only grows, and a line that isn't understood costs nothing" (
  seed: u8,
  lines: List<Typed>,
) {
  var ride = start(seed).0
  for line in lines {
    if ride.question is none { break }
    before = copy ride
    printed = say(edit ride, line.text())
    expect ride.memory.story.starts_with(before.memory.story)
    if printed.contains("didn't catch that") { expect ride == before }
  }
}

test "a ride of jumbled words still arrives" {
  set_time_limit(120s)
  var rng = random.new(1)
  for seed in 0..300 {
    var ride = start(seed).0
    for _ in 0..200 {
      if ride.question is none { break }
      _ = say(edit ride, Typed.jumble(rng.bytes(rng.between(1, 7))).text())
    }

    expect ride.question is none
  }
}
