import ./endings { ending }
import ./facts
import ./helpers { Stop, asked, ride_at, say, unwrapped }
import ./players
import ./rides { Ride }
import ./wording

test "a correction can follow an apology, in any capitals and punctuation" {
  apology = each("", "Sorry, ", "sorry ", "Oops! ", "OOPS... ", "Sorry — ", "Oops, sorry. ")
  opening = each("I meant", "i meant", "I  MEANT")
  rest = each(
    "",
    " Pellwick",
    ": 'Émile'",
    " Toby",
    ", to be honest, no",
    " what husband? I never meant that",
  )
  expect second_go("{apology}{opening}{rest}") == rest
}

test "any other line is no correction" {
  line = each(
    "",
    "Sorry",
    "I meant to write",
    "Sorry, I meant TO tell you",
    "I meant to, say, write",
    "I mean Pellwick",
    "I meantime moved",
    "You meant Pellwick",
    "Yes, I meant Pellwick",
    "I'm well, I meant it",
    "I never meant it",
    "Sorry, I'm late. I meant well",
  )
  expect second_go(line) is none
}

// The objections and the dodges.
fn cost(ride: Ride) -> (Int, Int) { (ride.slips.size, ride.dodge_count) }

fn notes(ride: Ride) -> Text { wording.summarize(ride.memory.story).join("; ") }

const racing = Stop.racing.words
const husband = Stop.husband.words
const conrad = Stop.first_check.words

test "a corrected typo costs nothing, and she repeats the question that was waiting" {
  var ride = ride_at(:town_or_name, ["Pelwick"])
  expect cost(ride) == (1, 12)
  expect say(
    edit ride,
    each("Sorry, I meant Pellwick", "I meant Pellwick", "oops i meant pellwick"),
  ).ends_with("\"Of course! I knew that. {conrad}\"")
  _ = ride.reply("Yes")
  expect ending(ride).contains("She objected 0 times, and you dodged 12 questions.")
}

test "the waiting question is untouched, and repeating it isn't her second asking" {
  var ride = ride_at(:job, ["Baker", "zzz qqq blorp"])
  expect say(edit ride, "I meant dentist")
    == "[Taken as said: you work as a dentist.] \"Of course! I knew that. {husband}\""
  expect not notes(ride).contains("husband")
  expect say(edit ride, "My husband?") == "\"Mm. But you haven't told me. {husband}\""
  expect say(edit ride, "What husband?").contains("Maud has muddled you") and cost(ride) == (0, 9)
}

test "if she objects to a correction, both objections count" {
  var ride = ride_at(:job, ["Baker"])
  printed = say(edit ride, "Sorry, I meant I'm a vet")
  expect printed.starts_with("\"You work as a vet? But you work as a dentist!")
  expect printed.ends_with("\"{husband}\"") and ending(ride).contains("She objected 2 times")
}

test "an accepted correction forgives the old cost, and one that's no answer is a dodge" {
  (first, second, expected) = each(
    ("I don't know", "dentist", (0, 9)),
    ("Baker", "I don't know", (0, 10)),
    ("Baker", "I have a mother", (0, 10)),
    ("I don't know", "I don't know", (0, 10)),
    ("Dentist", "I don't know", (0, 10)),
    ("I don't know", "baker", (1, 10)),
    ("Baker", "I have no mother", (2, 10)),
    ("I don't know", "I have no mother", (1, 10)),

    // She hasn't moved on from these.
    ("I have no mother", "dentist", (0, 9)),
    ("I have no mother", "baker", (2, 9)),
    ("The road is wet", "I have a mother", (0, 10)),
    ("My llama spits", "I have a mother", (0, 10)),
  )
  ride = ride_at(:job, [first, "Sorry, I meant {second}"])
  expect cost(ride) == expected and asked(ride) == husband
}

test "only the last reply is forgiven" {
  ride = ride_at(:job, ["I have no mother", "Baker", "I meant dentist"])
  expect cost(ride) == (1, 9) and ride.slips[0].said.object == "mother"
}

test "a reply that she's querying is dropped for the correction" {
  var ride = ride_at(:racing, ["No, and my lama spits"])
  expect say(edit ride, "Sorry, I meant no, and my llama spits").contains("Wait. You have a llama?")
  _ = ride.reply("Yes")
  expect notes(ride)
    == "you have a brother; you have a llama; your brother still races; your llama spits"
  expect not ending(ride).contains(" lama") and cost(ride) == (0, 0)
}

test "a queried correction forgives the old reply only if you stand by it" {
  (line, expected) = each(
    ("Yes", (0, 9)),
    ("No", (1, 9)),
    ("I don't know", (1, 9)),
    ("Yes. I have no mother", (2, 9)),
  )
  var ride = ride_at(:job, ["Baker", "I meant dentist, and my llama agrees"])
  expect cost(ride) == (1, 9) and asked(ride) == "Is it true that you have a llama?"
  expect say(edit ride, line).ends_with("{husband}\"") and cost(ride) == expected
  expect say(edit ride, "I meant dentist").contains("You've had your second go")
}

test "there's one correction in a ride" {
  var ride = ride_at(:swimming, ["Yes"])
  expect say(edit ride, "I meant no")
    == "[Taken as said: you don't swim.] \"Of course! I knew that. Where do you live?\""
  _ = ride.reply("Oslo")

  before = copy ride
  expect say(edit ride, each("Sorry, I meant Pellwick", "I meant"))
    == "\"You've had your second go, dear. {conrad}\""
  expect ride == before and ending(ride).contains("She objected 1 time,")
}

test "there's nothing to correct before your first reply" {
  var ride = ride_at(:racing, each([], ["zzz qqq blorp"]))
  expect say(edit ride, "Sorry, I meant yes") == "\"You haven't said anything yet, dear. {racing}\""
  expect ride == ride_at(:racing) and notes(ride) == ""
}

test "you keep your correction if she can't read it" {
  start = each(ride_at(:town_or_name, ["Pelwick"]), ride_at(:racing, ["No, and my lama spits"]))
  var ride = copy start
  printed = say(edit ride, each("Sorry, I meant", "Sorry, I meant %%%"))
  expect printed.starts_with("[She didn't catch that.") and ride == start
  expect printed.ends_with("\"Speak up, dear. {asked(start)}\"")
}

test "meaning to do something is an ordinary statement" {
  var ride = ride_at(:letter)
  expect say(edit ride, "I meant to write").starts_with("[Taken as said: you meant to write.]")
}

test "a forgiven slip leaves you the best ending, and isn't the one that she quotes" {
  var ride = ride_at(:racing, [
    "Yes",
    "Yes",
    "Yes",
    "Bob",
    "Yes",
    "Yes",
    "Yes",
    "Yes",
    "I have a mother",
    "Dentist",
    "Yes",
    "No",
    "Pelwick",
    "Sorry, I meant Pellwick",
  ])
  while players.passing_line(ride) is some(line) { _ = ride.reply(line) }
  (name, verdict) = each(
    ("Bob", "Nonsense. This is Frankie"),
    ("Jim", "I did wonder, when you told me your ferret is called Jim."),
  )
  _ = ride.reply(name)
  page = unwrapped(ending(ride))
  expect page.contains(verdict) and not page.contains("Pelwick") and ride.dodge_count == 0
}

test "a correction can't undo what she has accepted" {
  (stop, first, second) = each(
    (Stop.racing, "Yes", "no"),
    (Stop.pet_name, "Bbo", "Bob"),
    (Stop.husband, "No", "what husband?"),
    (Stop.husband, "No, and my lama spits", "what husband?"),
  )
  before = ride_at(stop, [first])
  var ride = copy before
  expect say(edit ride, "I meant {second}").contains("and you said '{first}'")
  expect notes(ride) == notes(before) and cost(ride) == (1, stop.shrugs_before())
}

test "she objects if a correction lets pass what your old reply ruled out" {
  first = each("What husband?", "My husband never did")
  (second, dodge_count) = each(("yes", 10), ("no", 10), ("maybe", 11), ("no, my llama does", 10))
  before = ride_at(:husband, [first])
  var ride = copy before
  printed = say(edit ride, "I meant {second}")
  expect printed.contains("and you said '{first}'") and printed.ends_with("\"Do you swim?\"")
  expect ride.memory == before.memory and cost(ride) == (1, dodge_count)
}

test "a correction can challenge gossip, and keeps until it names the part that's wrong" {
  before = ride_at(:husband, ["What husband? I have no mother"])
  var ride = copy before
  expect say(edit ride, "I meant that's a lie").ends_with(
    "'I meant what husband?' or 'I meant my husband never did'.] \"Wrong about what, dear? Do you swim?\""
  )
  expect ride == before
  expect say(edit ride, each("I meant what husband?", "I meant my husband never did"))
    .contains("Maud has muddled you")
  expect cost(ride) == (0, 10)
}

test "she skips a waiting question that a correction rules out, and it's no dodge" {
  ride = ride_at(:job, ["Baker", "I meant dentist, and I'm single"])
  expect asked(ride) == "Do you swim?" and cost(ride) == (0, 9)
}

test "she repeats a waiting question that a correction speaks of, before any follow-up" {
  var ride = ride_at(:swimming, ["Yes", "I meant no. I juggle. I live in Pellwick"])
  expect asked(ride) == "Where do you live?"
  expect say(edit ride, "Pellwick").ends_with("Does your mother know that you juggle?\"")
}

// A ride in which she's asking a trick, and has another check to come.
fn at_trick() -> Ride {
  for seed in 0..100 {
    var ride = rides.start(seed).0
    for _ in 0..3 { _ = ride.reply("Yes") }
    while ride.question is some(question) and not question.is_check() { _ = ride.reply("maybe") }
    if players.is_trick(ride) { return ride }
  }

  panic("she never opens with a trick")
}

test "a correction can catch a trick or fall for it, and no trick is caught twice" {
  (first, second, slip_count, dodge_count, caught_count) = each(
    ("Yes", "that's not true", 0, 0, 1),
    ("Maybe", "that's not true", 0, 0, 1),
    ("That's not true", "that's not true", 0, 0, 1),
    ("That's not true", "yes", 1, 0, 1),
    ("Yes", "no", 2, 0, 0),
    ("Yes", "I have a mother", 2, 1, 0),
  )
  before = at_trick()
  var ride = copy before
  _ = ride.reply(first)
  (waiting, trick_count) = (ride.prompt() else panic("the ride is over"), ride.trick_count)
  expect say(edit ride, "I meant {second}").ends_with("{waiting.words}\"")
  expect cost(ride) == (slip_count, before.dodge_count + dodge_count)
  expect ride.caught_count == caught_count and ride.trick_count == trick_count
  expect before.question?.premise() is some(premise) and not ride.memory.story.has(premise)
}

test "a that before the sentence of a correction makes no difference" {
  (stop, first, second, expected) = each(
    (Stop.swimming, "Yes", "Sorry, I meant that I don't swim", (0, 11)),
    (Stop.swimming, "Yes", "Sorry, I meant that I do swim", (2, 11)),
    (Stop.husband, "My husband?", "I meant that I have no husband", (0, 10)),
  )
  var ride = ride_at(stop, [first])
  expect say(edit ride, second).contains("Maud has muddled you") == (stop == :husband)
  expect cost(ride) == expected
}

test "a correction can follow other apologies, or say what you meant to say" {
  var ride = ride_at(:job, ["Baker"])
  line = each(
    "I'm sorry, I meant dentist",
    "Oh, sorry, I meant dentist",
    "Sorry dear, I meant dentist",
    "No, I meant dentist",
    "Sorry, I meant to say dentist",
  )
  expect say(edit ride, line).starts_with("[Taken as said: you work as a dentist.]")
  expect say(edit ride, "What husband?").contains("Maud has muddled you") and cost(ride) == (0, 9)
}

test "you keep a correction that's only small talk" {
  var ride = ride_at(:job, ["Baker"])
  line = each("I meant well", "I meant what I said", "Sorry, I meant... er...")
  expect say(edit ride, line).starts_with("[She didn't catch that.")
  _ = ride.reply("I meant dentist")
  expect cost(ride) == (0, 9)
}

// Types the line, and gives the ride without the words that she can quote.
fn outcome(take ride: Ride, line: Str) -> (List<facts.Fact>, (Int, Int), Text?) {
  _ = ride.reply(line)
  (ride.memory.story, cost(ride), ride.prompt()?.words)
}

test "every way to begin a correction comes to the same, at every question" {
  set_time_limit(120s)
  ride =
    ride_at(each(Stop.all.filter(stop => stop != :first_check)), [each("Yes", "The road is wet")])
  apologies: List<Text> = ["", "Sorry, ", "I'm sorry ", "Oops! ", "oh ", "No. ", "dear, "]
  for rest in [
    "I don't swim",
    "I never did",
    "there's no husband",
    "Maud is wrong",
    "that's not true",
    "that never happened",
    "Conrad doodles",
    "I live in Pellwick",
    "my llama spits",
    "no, I don't",
    "I don't know",
  ] {
    plain = outcome(ride, "I meant {rest}")
    for opening in ["I meant that", "I meant that...", "I meant to say", "I meant to say that"] {
      expect (opening, rest, outcome(ride, "{opening} {rest}")) == (opening, rest, plain)
    }

    for first in apologies {
      for second in apologies {
        expect second_go("{first}{second}I meant {rest}") == " {rest}"
      }
    }
  }
}

test "at every question, a correction that says nothing costs nothing" {
  start = ride_at(each(Stop.all), [each("Yes", "Baker", "The road is wet", "My llama spits")])
  for rest in [
    "well",
    "it",
    "that",
    "that, dear",
    "that as a joke",
    "every word",
    "no harm",
    "what I said",
    "to say",
    "to say thank you",
    "the road is wet",
    "that the road is wet",
    "do you?",
    "this is not my car",
    "I never touched it",
    "people say my mother snores",
  ] {
    var ride = copy start
    if ride.question is none { continue }
    _ = ride.reply("Sorry, I meant {rest}")
    expect (rest, ride == start) == (rest, true)
  }
}
