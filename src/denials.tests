import random
import ./helpers { after, asked, gain_from, racing_granted, ride_at, say, stops, takes_alike }

const swan_unregretted =
  "[Taken for granted: you once stole a swan.] [Taken as said: you don't regret stealing a swan.]"

test "no regrets means that you don't regret it" {
  var ride = ride_at(:swan)
  expect say(edit ride, "No regrets").starts_with(swan_unregretted)
}

test "regretting nothing is a no" {
  var ride = ride_at(:swan)
  expect say(edit ride, each("I regret nothing", "I don't regret anything"))
    .starts_with(swan_unregretted)
}

test "not one bit is a no" {
  var ride = ride_at(:swan)
  expect say(edit ride, "Not one bit").starts_with(swan_unregretted)
}

test "someone who hasn't completely stopped still does it" {
  var ride = ride_at(:racing)
  expect say(edit ride, "Not completely")
    .starts_with("{racing_granted} [Taken as said: your brother races.]")
  expect asked(ride) == "Do you still pull teeth?"
}

test "a fragment about a habit answers her, and states nothing else" {
  (line, answer) = each(
    ("Not since the crash", "your brother doesn't race"),
    ("Not as often as I used to", "your brother races"),
  )
  var ride = ride_at(:racing)
  expect say(edit ride, line).starts_with("{racing_granted} [Taken as said: {answer}.]")
  expect asked(ride) == "Do you still pull teeth?"
}

const fragment_words = """
  a again always and any as bit crash day driving ever for have if in is it know like long married me
  much my now often on once one or racing regret Pellwick since stealing stopped that the to used
  when with years
  """.words()
  .map(word => Text(word))

test "a fragment that begins with not either answers her, or changes nothing" {
  set_time_limit(120s)
  seed = each(0..6)
  var rng = random.new(seed), misread = List<Text>()
  for (ride, question) in stops(seed) {
    for _ in 0..100 {
      picks = List.filled_by(rng.between(0, 5), _ => fragment_words[rng.below(fragment_words.size)])
      line = "Not {picks.join(" ")}"

      // Stock phrases, such as the shrug "not much", have meanings of their own.
      if ["Not much", "Not a bit", "Not one bit", "Not for years"].any(
        stock => line.starts_with(stock)
      ) {
        continue
      }

      // These may go on to a clause, which counts in its own right.
      if line.contains(" and my ") or line.contains(" and it ") { continue }

      next = after(ride, line)
      if next == ride { continue }

      said = gain_from(ride, line).filter(fact => not question.assumptions.has(fact))
      is_answer = said.all(
        fact => question.is_answered_by(fact) or question.is_challenged_by(fact.at(:before))
      )
      is_settled = next.question != question and next.dodge_count == ride.dodge_count
      if not (question.asks is :whether(_) and is_answer and is_settled) {
        misread.push("{question.words} {line}")
      }
    }
  }

  expect misread == []
}

test "not since anything means that the habit has ended" {
  line = each("Not since", "No, not since", "Certainly not since")
    + each(" 1990", " the crash", " I was a child", " my accident", " the crash and the fire")
  for (ride, question) in stops(0) {
    if question.asks is :whether(_) { expect takes_alike(ride, line, "Not anymore") }
  }
}

test "a fragment that she didn't catch costs nothing, however politely it's put" {
  line =
    each("Not on your life, dear", "Well, not if I can help it", "Oh not with my dog and my cat")
  for (ride, _) in stops(0) { expect after(ride, line) == ride }
}

test "someone who can hardly swim hasn't said that they swim" {
  var ride = ride_at(:swimming)
  expect say(edit ride, each("I can hardly swim", "I can barely swim"))
    == "\"Mm. But you haven't told me. Do you swim?\""
  expect say(edit ride, "No").contains("Of course! I knew that.")
}
