import ./endings { ending }
import ./players
import ./remarks
import ./rides { Ride }
import ./wording

test "a correction can follow an apology, in any capitals and punctuation" {
  apology = each("", "Sorry, ", "sorry ", "Oops! ", "OOPS... ", "Sorry — ", "Oops, sorry. ")
  opening = each("I meant", "i meant", "I  MEANT")
  rest = each(
    "",
    " Pellwick",
    ": 'Émile'",
    " Toby",
    ", to be honest, no",
    " what husband? I never meant that",
  )
  expect second_go("{apology}{opening}{rest}") == rest
}

test "any other line is no correction" {
  line = each(
    "",
    "Sorry",
    "I meant to write",
    "Sorry, I meant TO say Pellwick",
    "I mean Pellwick",
    "I meantime moved",
    "You meant Pellwick",
    "No, I meant Pellwick",
    "I never meant it",
    "Sorry, I'm late. I meant well",
  )
  expect second_go(line) is none
}

// What's printed, without the line breaks.
fn say(edit ride: Ride, line: Str) -> Text {
  remarks.layout(ride.reply(line)).words().list().join(" ")
}

// Seed 0, after some shrugs and then these lines.
fn ride_after(shrug_count: Int, lines: [Text] = []) -> Ride {
  var ride = rides.start(0).0
  for _ in 0..shrug_count { _ = ride.reply("maybe") }
  for line in lines { _ = ride.reply(line) }
  ride
}

// The objections and the dodges.
fn cost(ride: Ride) -> (Int, Int) { (ride.slips.size, ride.dodge_count) }

fn notes(ride: Ride) -> Text { wording.summarize(ride.memory.story).join("; ") }

const racing = "Has your brother stopped racing?"
const husband = "Does your husband still write limericks?"
const conrad = "Is your brother Conrad coming to the wedding?"

test "a corrected typo costs nothing, and she repeats the question that was waiting" {
  var ride = ride_after(12, ["Pelwick"])
  expect cost(ride) == (1, 12)
  expect say(
    edit ride,
    each("Sorry, I meant Pellwick", "I meant Pellwick", "oops i meant pellwick"),
  ).ends_with("\"Of course! I knew that. {conrad}\"")
  _ = ride.reply("Yes")
  expect ending(ride).contains("She objected 0 times, and you dodged 12 questions.")
}

test "the waiting question is untouched, and repeating it isn't her second asking" {
  var ride = ride_after(9, ["Baker", "zzz qqq blorp"])
  expect say(edit ride, "I meant dentist")
    == "[Taken as said: you work as a dentist.] \"Of course! I knew that. {husband}\""
  expect not notes(ride).contains("husband")
  expect say(edit ride, "My husband?") == "\"Mm. But you haven't told me. {husband}\""
  expect say(edit ride, "What husband?").contains("Maud has muddled you") and cost(ride) == (0, 9)
}

test "if she objects to a correction, both objections count" {
  var ride = ride_after(9, ["Baker"])
  printed = say(edit ride, "Sorry, I meant I'm a vet")
  expect printed.starts_with("\"You work as a vet? But you work as a dentist!")
  expect printed.ends_with("\"{husband}\"") and ending(ride).contains("She objected 2 times")
}

test "an accepted correction forgives the old cost, and one that's no answer is a dodge" {
  (first, second, expected) = each(
    ("I don't know", "dentist", (0, 9)),
    ("Baker", "I don't know", (0, 10)),
    ("Baker", "the road is wet", (0, 10)),
    ("I don't know", "I don't know", (0, 10)),
    ("Dentist", "I don't know", (0, 10)),
    ("I don't know", "baker", (1, 10)),
    ("Baker", "I have no mother", (2, 10)),
    ("I don't know", "I have no mother", (1, 10)),

    // She hasn't moved on from these.
    ("I have no mother", "dentist", (0, 9)),
    ("I have no mother", "baker", (2, 9)),
    ("The road is wet", "the road is dry", (0, 10)),
    ("My llama spits", "the road is wet", (0, 10)),
  )
  ride = ride_after(9, [first, "Sorry, I meant {second}"])
  expect cost(ride) == expected and ride.prompt()?.words == husband
}

test "only the last reply is forgiven" {
  ride = ride_after(9, ["I have no mother", "Baker", "I meant dentist"])
  expect cost(ride) == (1, 9) and ride.slips[0].said.object == "mother"
}

test "a reply that she's querying is dropped for the correction" {
  var ride = ride_after(0, ["No, and my lama spits"])
  expect say(edit ride, "Sorry, I meant no, and my llama spits").contains("Wait. You have a llama?")
  _ = ride.reply("Yes")
  expect notes(ride)
    == "you have a brother; you have a llama; your brother still races; your llama spits"
  expect not ending(ride).contains(" lama") and cost(ride) == (0, 0)
}

test "a queried correction forgives the old reply only if you stand by it" {
  (line, expected) = each(
    ("Yes", (0, 9)),
    ("No", (1, 9)),
    ("I don't know", (1, 9)),
    ("Yes. I have no mother", (2, 9)),
  )
  var ride = ride_after(9, ["Baker", "I meant dentist, and my llama agrees"])
  expect cost(ride) == (1, 9) and ride.prompt()?.words == "Is it true that you have a llama?"
  expect say(edit ride, line).ends_with("{husband}\"") and cost(ride) == expected
  expect say(edit ride, "I meant dentist").contains("You've had your second go")
}

test "there's one correction in a ride" {
  var ride = ride_after(11, ["Yes"])
  expect say(edit ride, "I meant no")
    == "[Taken as said: you don't swim.] \"Of course! I knew that. Where do you live?\""
  _ = ride.reply("Oslo")

  before = copy ride
  expect say(edit ride, each("Sorry, I meant Pellwick", "I meant"))
    == "\"You've had your second go, dear. {conrad}\""
  expect ride == before and ending(ride).contains("She objected 1 time,")
}

test "there's nothing to correct before your first reply" {
  var ride = ride_after(0, each([], ["zzz qqq blorp"]))
  expect say(edit ride, "Sorry, I meant yes") == "\"You haven't said anything yet, dear. {racing}\""
  expect ride == ride_after(0) and notes(ride) == ""
}

test "you keep your correction if she can't read it" {
  start = each(ride_after(12, ["Pelwick"]), ride_after(0, ["No, and my lama spits"]))
  var ride = copy start
  printed = say(edit ride, each("Sorry, I meant", "Sorry, I meant %%%"))
  expect printed.starts_with("[She didn't catch that.") and ride == start
  expect printed.ends_with("\"Speak up, dear. {start.prompt()?.words else ""}\"")
}

test "meaning to do something is an ordinary statement" {
  var ride = ride_after(8)
  expect say(edit ride, "I meant to write").starts_with("[Taken as said: you meant to write.]")
}

test "a forgiven slip leaves you the best ending, and isn't the one that she quotes" {
  var ride = ride_after(0, [
    "Yes",
    "Yes",
    "Yes",
    "Bob",
    "Yes",
    "Yes",
    "Yes",
    "Yes",
    "I have a mother",
    "Dentist",
    "Yes",
    "No",
    "Pelwick",
    "Sorry, I meant Pellwick",
  ])
  while players.passing_line(ride) is some(line) { _ = ride.reply(line) }
  (name, verdict) = each(
    ("Bob", "Nonsense. This is Frankie"),
    ("Jim", "I did wonder, when you told me your ferret is called Jim."),
  )
  _ = ride.reply(name)
  page = ending(ride).words().list().join(" ")
  expect page.contains(verdict) and not page.contains("Pelwick") and ride.dodge_count == 0
}
