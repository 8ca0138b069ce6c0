// Standing by a reply that she has queried, or taking it back.
import ./facts { Fact }
import ./helpers { Stop, after, asked, gain_from, queried_news, ride_at, say, story_of }
import ./idioms
import ./nouns
import ./protests
import ./questions
import ./replies { read_reply }
import ./rides { Ride }
import ./verbs

test "a queried reply is accepted if you stand by it" {
  var ride = ride_at(:racing)
  expect say(edit ride, "No, and my llama is worse").contains("Wait. You have a llama?")
  expect story_of(ride) == ["you have a brother", "your brother once raced"]
  _ = say(edit ride, each("Yes", "I do", "He's called Gerald"))
  expect ["you have a llama", "your brother races"].all(fact => story_of(ride).has(fact))
  expect ride.slips == [] and not asked(ride).contains("racing")
}

test "a queried reply can be taken back, and then she asks again" {
  var ride = ride_at(:racing)
  _ = say(edit ride, "No, and my llama is worse")
  _ = say(edit ride, each("No", "just kidding", "I don't have a llama", "I don't know"))
  expect not story_of(ride).has("you have a llama") and not story_of(ride).has("your brother races")
  expect ride.slips == [] and asked(ride) == "Has your brother stopped racing?"
}

test "an answer accepts her question, even in the line that takes back a challenge" {
  ride = ride_at(:husband, [
    "What husband? My llama spits",
    "I have no llama. My husband doesn't write limericks",
  ])
  expect story_of(ride).has("you have a husband")
  expect story_of(ride).has("your husband once wrote limericks")
}

// Rides in which she's querying each kind of news, at several kinds of question.
fn queries() -> List<(Ride, Fact)> {
  var found = List<(Ride, Fact)>()
  for stop in [Stop.racing, :swan, :letter, :job] {
    for line in [
      "My llama spits",
      "My wife left",
      "I've stopped smoking",
      "I regret biting a bishop",
      "I'm glad I knit",
      "I'm glad I don't ski",
      "My ferret Bob bites",
    ] {
      ride = ride_at(stop, [line])
      found.push((ride, queried_news(ride) else panic("she didn't query {line}")))
    }
  }

  found
}

test "at any query, every plain denial goes as no does, and every plain yes as yes does" {
  set_time_limit(120s)
  denials = idioms.phrase_list("""
    nope, not at all, that's wrong, that's a lie, that's not right, that isn't quite right,
    that's not correct, not correct, wrong, you're wrong, you misheard, I never said that,
    I didn't say that, I said no such thing, I made it up, I just made that up, it was a joke,
    that was only a joke, I was only joking, my mistake, I was lying
    """)
  yeses = idioms.phrase_list("yep, that's right, that's correct, right, of course")
  for (ride, news) in queries() {
    expect after(ride, "No").memory.believes(news.opposite())
    expect after(ride, "Yes").memory.believes(news)
    for frame in ["_", "Oh, _, dear", "Sorry, _!"] {
      for (lines, plain) in [(denials, "No"), (yeses, "Yes")] {
        for line in lines.map(each => frame.replace("_", each)) {
          expect (line, Set.of(gain_from(ride, line))) == (line, Set.of(gain_from(ride, plain)))
        }
      }
    }
  }
}

test "a protest at her query takes the reply back" {
  var ride = ride_at(:letter, ["My llama spits"])
  line = each(
    "That's not right",
    "That isn't right",
    "That's not correct",
    "I never said that",
    "I made it up",
    "It was a joke",
    "What llama?",
  )
  expect say(edit ride, line).contains("Then I misheard.")
    and not story_of(ride).has("your llama spits")
  expect after(ride, "I don't have a llama").slips == []
}

test "a query's news can be denied by name, or after it's repeated" {
  (reply, line) = each(
    (
      "My llama spits",
      each(
        "There's no llama",
        "Not a llama",
        "I never said I had a llama",
        "My llama? No",
        "No, he isn't real",
        "I made him up",
        "Yes, but I made it up",
        "I didn't",
      ),
    ),
    ("I've stopped smoking", each("What smoking?", "I never said I smoked")),
    ("I regret biting a bishop", "What bishop?"),
    ("My wife left", each("What wife?", "My wife? No")),
    ("My ferret Bob bites", each("Who's Bob?", "Not Bob")),
  )
  var ride = ride_at(:letter, [reply])
  news = queried_news(ride) else panic("there's no query")
  expect say(edit ride, line).contains("Then I misheard.") and ride.memory.believes(news.opposite())
}

test "a yes to her query stands, whatever explains it" {
  ride = ride_at(:letter, ["My llama spits"])
  reason =
    each("I never told you", "my mistake", "it was a mistake", "what a llama", "he never stops")
  expect story_of(after(ride, "Yes, {reason}")).has("your llama spits")
  expect after(ride, "I never told you") == ride
}

test "a protest that goes unread leaves her query open" {
  queried = ride_at(:letter, ["My llama spits"])
  var ride = copy queried
  expect say(edit ride, "That's not what happened").contains("She didn't catch that")
    and ride == queried
  expect story_of(after(ride, "No")) == story_of(queried) + ["you don't have a llama"]
  line =
    each("Yes", "That's right", "It's a nice day", "He's called Bob", "Yes, that's not a problem")
  expect story_of(after(ride, line)).has("your llama spits")
}

test "at any query, an unread protest is free unless the line confirms or denies the news" {
  set_time_limit(120s)
  for (ride, news) in queries() {
    for protest in protests.unread_protests.filter(each => each != "I told you I never did") {
      for rest in ["", "Maybe", "I juggle", "My llama?"] {
        expect ("{rest}. {protest}", after(ride, "{rest}. {protest}"))
          == ("{rest}. {protest}", ride)
      }

      expect after(ride, "Yes, {protest}").memory.believes(news)
      expect after(ride, "No, {protest}").memory.believes(news.opposite())
    }
  }
}

test "saying that it has ended confirms a query about the past" {
  var ride = ride_at(:letter, ["I've stopped smoking"])
  line = each(
    "Yes, but I stopped",
    "Yes, but I gave it up",
    "Yes, but I don't anymore",
    "I did, but I stopped",
    "I used to, but I don't now",
    "Not anymore",
    "Years ago",
  )
  expect say(edit ride, line).starts_with("[Taken as said: you no longer smoke.]")
  expect after(ride, "I used to smoke").slips == []
}

test "a plain no takes back a queried past" {
  var ride = ride_at(:letter, ["I've stopped smoking"])
  expect say(
    edit ride,
    each("No", "I didn't", "I never smoked", "I don't", "No, I don't", "I haven't"),
  ).contains("Then I misheard.")
}

test "whatever says that a habit has ended, at her own question, confirms it at a query" {
  set_time_limit(120s)
  (reply, who, verb, object) = each(
    ("I've stopped smoking", "I", "smoke", ""),
    ("I regret keeping bees", "I", "keep", "bees"),
    ("My brother regrets juggling eggs", "they", "juggle", "eggs"),
  )
  habit = nouns.doing(if who == "I" { [] } else { ["brother"] }, verb, object)
  ride = ride_at(:letter, [reply])
  expect queried_news(ride) == habit.at(:before)
  for ending in [
    "{who} stopped",
    "{who} quit years ago",
    "{who} gave up {verbs.gerund(verb)} {object}",
    "{who} don't anymore",
    "{who} don't now",
    "{who} don't these days",
    "{who} don't {verb} {object} anymore",
    "{who} no longer do",
    "{who} haven't for years",
    "{who} haven't lately",
    "not anymore",
    "no longer",
    "no more",
    "not since May",
    "not for years",
    "never again",
  ] {
    expect read_reply(ending, questions.still(habit), []).speech.stated == [habit.opposite()]
    for start in ["", "Yes, but ", "No, ", "{who} did, but ", "That's right, "] {
      (line, next) = (start + ending, after(ride, start + ending))
      is_ended = next.memory.believes(habit.at(:before)) and next.memory.believes(habit.opposite())
      expect (line, is_ended, next.slips) == (line, true, [])
    }
  }
}

test "confirming a past says nothing of the present" {
  reply = each("I still smoke", "I've stopped smoking", "I regret biting a swan", "My wife left")
  ride = ride_at(:letter, [reply])
  line = each("Years ago", "Yes, long ago", "I did", "Yes, I do", "Yes, but I don't")
  expect Set.of(gain_from(ride, line)) == Set.of(gain_from(ride, "Yes"))
  expect Set.of(gain_from(ride, "Yes, I used to")).has_all(Set.of(gain_from(ride, "Yes")))
}

test "agreeing with a queried denial confirms it" {
  (reply, line) = each(
    ("I'm glad I never smoked", each("Never", "I didn't", "I don't")),
    ("I'm glad I don't ski", each("Never", "No, I don't")),
  )
  ride = ride_at(:letter, [reply])
  expect queried_news(ride) is some(news) and after(ride, line).memory.believes(news)
}

// She goes on to query the past that this takes for granted.
expect story_of(ride_at(:letter, ["I'm glad I don't ski", "I stopped", "Yes"])).has("you don't ski")
