import ./helpers {
  Stop, after, gain_from, in_first_person, ride_at, say, shrug_until, story_of, takes_alike,
}
import ./rides { Ride, reading_of }
import ./wording

// The names, towns and jobs that the line adds to the story.
fn particulars_from(ride: Ride, line: Str) -> List<Text> {
  wording.summarize(gain_from(ride, line).filter(fact => facts.is_attribute(fact.verb)))
}

fn at_christmas_card() -> Ride {
  var ride = ride_at(:pet_name, ["Bob"])
  shrug_until(edit ride, "One last thing")
  ride
}

test "a right answer with a remark is still that answer" {
  (ride, line, answer) = each(
    (
      ride_at(:job),
      each(
        "I'm a dentist, and a good one",
        "I'm a dentist and a mother",
        "I'm a dentist, Aunt Odile",
        "Working as a dentist",
      ),
      "you work as a dentist",
    ),
    (
      ride_at(:town_or_name),
      each(
        "I live in Pellwick, remember?",
        "Me? I live in Pellwick",
        "Easy, I live in Pellwick",
        "Pellwick born and bred",
      ),
      "you live in Pellwick",
    ),
    (
      ride_at(:pet_name),
      each("Bob, he's very sweet", "Bob, and he's three"),
      "your ferret is called Bob",
    ),
    (ride_at(:pet_name), "Snowy, because he's white", "your ferret is called Snowy"),
    (
      at_christmas_card(),
      each("Bob, he's lovely", "He's called Bob, Aunt Odile"),
      "your ferret is called Bob",
    ),
    (ride_at(:town_or_name, seed: 2), "Ivor, he's lovely", "your brother is called Ivor"),
  )
  next = after(ride, line)
  expect next.slips == ride.slips and particulars_from(ride, line) == [answer]
  expect next.question != ride.question and next.dodge_count == ride.dodge_count
  expect not story_of(next).has("you once bred")
}

test "she objects to the wrong answer, and not to a word beside it" {
  (stop, line, objection) = each(
    (Stop.job, "I'm a vet, Aunt Odile", "You work as a vet?"),
    (Stop.job, "I'm a dentist and a pilot", "You work as a pilot?"),
    (Stop.job, "I'm a driving instructor", "You work as a driving instructor?"),
    (Stop.town_or_name, "Living in Oslo", "You live in Oslo?"),
    (Stop.town_or_name, "I live in Oslo, remember?", "You live in Oslo?"),
    (Stop.town_or_name, "Reading", "You live in Reading?"),
  )
  var ride = ride_at(stop)
  expect say(edit ride, line).contains("\"{objection} But") and ride.slips.size == 1
}

// The ways to give a name, a town or a job, with a _ for it.
fn ways_to_give(answer: Fact) -> List<Text> {
  (he, his) = if answer.who == ["sister"] { ("She", "Her") } else { ("He", "His") }
  match answer.verb {
    "be called" => ["_", "It's _", "{he}'s _", "{he}'s called _", "{his} name is _"]
    "live in" => ["_", "In _", "I'm in _", "I live in _", "Living in _", "_ born and bred"]
    else => ["_", "I'm _", "I work as _", "Still _"]
  }
}

// None of these conflicts with anything. They would do for a ferret as well as for a sister.
const harmless_remarks: List<Text> = [
  "Aunt Odile",
  "remember?",
  "Me?",
  "thankfully",
  "lovely place",
  "it's lovely",
  "they're lovely",
  "they're three",
  "they're named after my mother",
  "they're called that for luck",
  "I'm a mother",
  "I'm in love",
  "I juggle",
]

test "no remark, before or after it, spoils a right answer or takes the place of a wrong one" {
  set_time_limit(120s)
  (ride, answer) = each(answers.quizzes(0) + answers.quizzes(2) + answers.quizzes(6))
  wrong: Text = if answer.verb == "work as" { "a clown" } else { "Quux" }
  for way in ways_to_give(answer) {
    for remark in harmless_remarks {
      for frame in ["{way}, {remark}", "{remark}. {way}"] {
        line = frame.replace("_", answer.wording)
        expect (line, after(ride, line).slips) == (line, [])
        expect (line, particulars_from(ride, line)) == (line, [wording.describe(answer)])
        other = frame.replace("_", wrong)
        expect (other, after(ride, other).slips.map(slip => slip.said.wording)) == (other, [wrong])
      }
    }
  }
}

test "beside a name that's new to her, a remark says what it would at any other question" {
  (ride, elsewhere) = (ride_at(:pet_name), ride_at(:keys))
  (name, is_last) = (nouns.named(["ferret"], [words.Word("Bob")]), each(true, false))
  for way in ways_to_give(name) {
    for remark in harmless_remarks {
      line = (if is_last { "{way}, {remark}" } else { "{remark}. {way}" }).replace("_", "Bob")
      meant = Set.of(reading_of(elsewhere, remark).speech.stated + [name])
      expect (line, Set.of(reading_of(ride, line).speech.stated)) == (line, meant)
    }
  }
}

test "a real second answer conflicts with the first" {
  for (ride, answer) in answers.quizzes(each(0, 2)) {
    other: Text = if answer.verb == "work as" { "a clown" } else { "Quux" }
    sentence = in_first_person(wording.describe(Fact { ..answer, wording: "_" }))
    (right, wrong) = (sentence.replace("_", answer.wording), sentence.replace("_", other))
    for line in ["{answer.wording}, {wrong}", "{wrong}. {right}", "{right} and {other}"] {
      expect (line, after(ride, line).slips.size) == (line, 1)
    }
  }
}

test "a common name is no stray word, and beats one" {
  ride = ride_at(:pet_name)
  expect after(ride, each("Bob, he's called Jim", "Snowy, and he's Quux")).slips.size == 1
  expect particulars_from(ride, each("Easy, Bob", "Easy, he's called Bob", "Jim? He's called Bob"))
    == ["your ferret is called Bob"]
}

test "a stray word gives way to a name that's announced, and a name isn't a description" {
  expect particulars_from(
    ride_at(:pet_name),
    each("Easy, it's Quux", "The ferret? Quux", "He's lovely, Quux"),
  ) == ["your ferret is called Quux"]
  expect after(ride_at(:town_or_name, seed: 2), "Ivor is lovely").slips == []
}

expect takes_alike(ride_at(:job), "Retired dentist", "I'm a retired dentist")

test "a bare job means what it does after I'm, whatever describes it" {
  job = "{each("retired", "trained", "qualified", "former")} {each("dentist", "vet")}"
  expect takes_alike(ride_at(:job), each(job, "A {job}"), "I'm a {job}")
}

test "she doesn't catch a job that's only described" {
  (seed, line) = each((0, "Pulling teeth"), (2, "Baking"))
  var ride = ride_at(:job, seed: seed)
  expect say(edit ride, line).contains("She didn't catch that")
    and ride == ride_at(:job, seed: seed)
}

test "a bare job that begins with an -ing word is hers or is uncaught" {
  start = each("Fixing", "Working as", "Blorping with", "Mostly spying on", "Well, being")
  ride = ride_at(:job)
  expect after(ride, "{start} {each("a vet", "teeth", "the teeth of my patients", "cars, dear")}")
    == ride
  expect takes_alike(ride, "{start} a dentist", "Dentist")
}
