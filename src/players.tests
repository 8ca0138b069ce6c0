// A player who types at random, for tests of whole rides. Most of what it says is about her
// question, the real life or its own story, so that it often runs into them.
import random { Rng }
import ./facts { Fact, conflicts }
import ./helpers { in_first_person }
import ./rides { Ride }
import ./wording

const short_answers: List<Text> = ["Yes", "Yes", "No", "No", "Maybe"]

const asides: List<Text> = [
  "The road is wet",
  "Blorp blorp blorp blorp blorp",
  "I never did",
  "That's a lie",
  "Not anymore",
  "Oslo",
]

const inventions: List<Text> = [
  "I have a llama",
  "I have a llama called Gerald",
  "My llama is called Gordon",
  "My llama spits",
  "My other dog barks",
  "I once had a dog called Rex",
  "I have no pets",
  "My wife smokes",
  "My brother's dog bites",
  "I'm single",
  "I still smoke",
  "I've stopped smoking",
  "I have never smoked",
  "I once lived in Oslo",
  "I juggle with flaming torches on most weekday afternoons",
]

fn pick<T: Copy>(edit rng: Rng, choices: [T]) -> T { choices[rng.below(choices.size)] }

// Says one of these, denies it, or denies ever doing anything of the kind.
fn remark_on(edit rng: Rng, choices: [Fact]) -> Text {
  if choices.is_empty() { return pick(edit rng, short_answers) }

  fact = pick(edit rng, choices)
  said = match rng.below(5) {
    0 | 1 => fact
    2 | 3 => fact.opposite()
    else => Fact { who: fact.who, verb: fact.verb, holds: false }
  }

  // A denial of the past is put with "never" or with "didn't".
  present: List<Fact> = if rng.chance(0.5) { [said.at(:now)] } else { [] }
  in_first_person(wording.describe(said, among: present))
}

fn sentence(edit rng: Rng, ride: Ride) -> Text {
  question = ride.question else panic("the ride is over")
  match rng.below(12) {
    0..=3 => pick(edit rng, short_answers)
    4 => pick(edit rng, asides)
    5..=7 => pick(edit rng, inventions)
    8 => remark_on(edit rng, question.assumptions)
    9 => remark_on(edit rng, if question.asks is :whether(choice) { [choice.yes] } else { [] })
    10 => remark_on(edit rng, ride.life.truths)
    else => remark_on(edit rng, ride.memory.story)
  }
}

pub fn next_line(edit rng: Rng, ride: Ride) -> Text {
  first = sentence(edit rng, ride)
  if rng.chance(0.5) { first } else { "{first}. {sentence(edit rng, ride)}" }
}

pub fn is_trick(ride: Ride) -> Bool {
  ride.question?.premise() is some(premise)
    and ride.memory.story.any(fact => conflicts(fact, premise))
}

// What someone who remembers the story says, if she's asking a check.
pub fn passing_line(ride: Ride) -> Text? {
  if ride.prompt()?.premise() is none { return none }
  if is_trick(ride) { "That's not true" } else { "Yes" }
}
