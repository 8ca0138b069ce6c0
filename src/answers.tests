import ./helpers { Stop, after, gain_from, in_first_person, ride_at, say, takes_alike }
import ./players
import ./rides { Ride }
import ./wording
import ./words { split_words }

fn gives_town(text: Str, town: Str = "Pellwick") -> Bool {
  gives(split_words(text), nouns.doing([], "live in", town))
}

fn gives_name(text: Str, name: Str) -> Bool {
  gives(split_words(text), nouns.named([], split_words(name)))
}

expect gives_town(each("good old pellwick", "Pellwick not Oslo", "Pellwick is home"))

expect not gives_town(
  each("Pellwickham", "left Pellwick", "far from Pellwick", "Pellwick isn't it")
)

expect gives_town("dear old New York", "New York") and not gives_town("dear old York", "New York")
expect gives_name("little Theo", "Mr Theo Finch") and not gives_name("good old Bob", "Old Tom")

test "a name, a town or a job is picked out of a short answer" {
  (seed, stop, line, answer) = each(
    (0, Stop.town_or_name, "Still in Pellwick", "you live in Pellwick"),
    (0, Stop.town_or_name, "Still Pellwick", "you live in Pellwick"),
    (0, Stop.town_or_name, "Good old Pellwick", "you live in Pellwick"),
    (6, Stop.town_or_name, "Little Conrad", "your brother is called Conrad"),
    (0, Stop.pet_name, "Just Bob", "your ferret is called Bob"),
    (0, Stop.job, "Still a dentist", "you work as a dentist"),
  )
  var ride = ride_at(stop, seed: seed)
  expect say(edit ride, line).starts_with("[Taken as said: {answer}.]") and ride.slips == []
}

test "she objects to a different town or name" {
  (seed, line, objection) = each(
    (0, "Oslo", "You live in Oslo? But"),
    (0, "Still in Oslo", "You live in Oslo? But"),
    (6, "Theo", "Your brother is called Theo? But"),
  )
  var ride = ride_at(:town_or_name, seed: seed)
  expect say(edit ride, line).contains(objection) and ride.slips.size == 1
}

test "an evasion isn't a town or a job" {
  (stop, line) = each(
    (Stop.town_or_name, "Same as before"),
    (Stop.town_or_name, "Somewhere nice"),
    (Stop.job, "Same as always"),
  )
  ride = ride_at(stop)
  expect gain_from(ride, line) == [] and after(ride, line).slips == []
}

test "having no clue is a shrug" {
  expect takes_alike(
    ride_at(:town_or_name, seed: each(0, 6)),
    each("No clue", "Can't remember"),
    "I don't know",
  )
}

// Each point in a ride at which she asks for a name, a town or a job that she already has, with
// that answer. The llama's name is one that she has only from you.
pub fn quizzes(seed: Int) -> List<(Ride, Fact)> {
  name = ["Gerald", "Mr Bites", "Mary Jane"][seed % 3]
  var ride = after(rides.start(seed).0, "No. I have a llama called {name}.")
  var found = List<(Ride, Fact)>()
  while copy ride.question is some(question) {
    if question.asks is :which(_, _)
        and (ride.life.known + ride.memory.story).first_where(fact => question.is_answered_by(fact))
          is some(answer) {
      found.push((ride, answer))
    }

    _ = ride.reply(players.passing_line(ride) else "maybe")
  }

  expect found.size == 3
  found
}

// The answer goes in place of the _.
const paddings: List<Text> = [
  "_",
  "Still _",
  "Just _",
  "Good old _",
  "Same old _",
  "It's still _",
  "No, _",
  "Easy, _",
  "_ same as ever",
  "_, as always",
  "Still just good old _",
  "_, not Blorp",
  "Not Blorp but _",
]

test "however it's padded, she takes the answer that she has, and objects to another" {
  for (ride, answer) in quizzes(each(0..8)) {
    sentence = in_first_person(wording.describe(Fact { ..answer, wording: "good old _" }))
    for padding in paddings + [sentence] {
      right = padding.replace("_", answer.wording)
      expect after(ride, right).slips == [] and gain_from(ride, right).last() == answer
      expect after(ride, padding.replace("_", "Quux")).slips.size == 1
    }
  }
}

test "a denied answer or an evasion is no answer, and draws no objection" {
  lines: List<Text> = [
    "Not _",
    "No longer _",
    "_ no longer",
    "Anything but _",
    "Nowhere near _",
    "Maybe _",
    "Same",
    "The same",
    "Much the same",
    "Still the same as it was",
    "Same old thing",
    "Somewhere",
    "Just somewhere nice to live",
    "Nowhere special",
    "The usual",
    "No name",
    "No one",
    "Just",
    "No clue",
    "Can't quite remember",
    "Absolutely no idea",
  ]
  for (ride, answer) in quizzes(each(0..8)) {
    for line in lines.map(each => each.replace("_", answer.wording)) {
      expect (line, after(ride, line).slips) == (line, [])
      expect gain_from(ride, line).filter(fact => fact.verb != "have") == []
    }
  }
}

// The tests of padding use a few lives, and so only some of the names, towns and jobs.
test "she takes every name, town and job that can be drawn, and none of them for another" {
  var found = Map<Text, (Ride, Fact)>()
  for seed in 0..150 {
    for (ride, answer) in quizzes(seed) { found[answer.wording] = (ride, answer) }
  }

  expect found.size == 10 + 3 + 5 + 7  // siblings, llamas, towns and jobs
  for _, (ride, answer) in found {
    for said, (_, other) in found {
      if other.verb != answer.verb { continue }
      for line in [said, said.lower_ascii(), "Still {said}"] {
        expect after(ride, line).slips.size == if said == answer.wording { 0 } else { 1 }
      }
    }
  }
}
