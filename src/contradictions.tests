// How far a denial reaches: which pairs of lines draw an objection, and which can both be true.
import ./helpers { after, ride_at, say, stops, story_of }
import ./nouns

test "a denial covers one of several, whichever is said first" {
  (one, denial, slip_count) = each(
    ("I have a cousin called Sue", "I have no cousins", 1),
    ("I have a friend called Émile", "I don't have a friend", 1),
    ("I have an other dog", "I don't have a dog", 1),
    ("I have an other son", "I have no children", 1),
    ("I have a cousin called Sue", "I have no friends", 0),
    ("I have a cousin called Sue", "I don't have a cousin called Bob", 0),
    ("I have a friend request", "I have no friends", 0),
    ("I have a dog", "I have no other dog", 0),
  )
  (first, second) = each((one, denial), (denial, one))
  ride = ride_at(:racing, ["No. {first}"])
  expect ride.slips == [] and after(ride, second).slips.size == slip_count
}

test "she knows that you have a parent" {
  expect ride_at(:letter, ["I have no parents"]).slips.size == 1
}

test "denying one sort of a thing isn't denying them all" {
  line = each("I don't have two brothers", "I don't have a black ferret", "I'm not a good dentist")
  expect ride_at(:letter, [line]).slips == []
  expect ride_at(:letter, ["I don't have a pet"]).slips.size == 1
}

test "whatever narrows a denial, it rules out that sort and no other" {
  (start, noun) = each(("have", "dog"), ("have", "cousin"), ("own", "boat"), ("keep", "bee"))
  narrow =
    each("two _s", "3 _s", "many _s", "a big _", "a white _", "a French _").replace("_", noun)
  expect ride_at(:letter, ["I {start} a {noun}", "I don't {start} {narrow}"]).slips == []
  expect ride_at(:letter, ["I don't {start} {narrow}", "I {start} a {noun}"]).slips == []
  expect ride_at(:letter, ["I {start} {narrow}", "I don't {start} {narrow}"]).slips.size == 1
  expect ride_at(:letter, ["I don't {start} {narrow}", "I {start} {narrow}"]).slips.size == 1
}

test "having no father stays true" {
  expect ride_at(:letter, ["I have no father", "My father smokes"]).slips.size == 1
}

test "whatever it is, you can't both have none and say what yours is like" {
  noun = each("llama", "boat", "father", "friend", "car", "garden")
  (denial, remark) = ("I have no {noun}", "My {noun} is huge")
  expect ride_at(:letter, [denial, remark]).slips.size == 1
  expect ride_at(:letter, [remark, "Yes", denial]).slips.size == 1
  expect ride_at(:letter, ["{remark}. {denial}"]).slips.size == 1
  expect ride_at(:letter, [remark, "Yes", "I have no purple {noun}"]).slips == []
  if not nouns.is_person(noun) {
    expect ride_at(:letter, [denial, "My {noun} was huge"]).slips == []
  }
}

test "a bereavement or a figure of speech is no contradiction" {
  line = each("My father is dead. I have no father", "My life is dull. I have no life")
  expect ride_at(:letter, [line]).slips == []
}

test "she objects that you did have a brother" {
  var ride = ride_at(:teeth), other = ride_at(:teeth)
  expect say(edit ride, "Yes. I didn't have a brother")
    == say(edit other, "Yes. I never had a brother")
  expect ride.slips.size == 1
}

test "at every question, close family that you didn't have is family that you never had" {
  whom = each("a brother", "a sister", "a mother", "a dad", "any brothers", "a sister or brother")
  for (ride, _) in stops(each(0..3)) {
    (plain, emphatic) = (after(ride, "I didn't have {whom}"), after(ride, "I never had {whom}"))
    expect plain.memory == emphatic.memory and plain.slips == emphatic.slips
  }
}

test "you can have now what you once didn't" {
  line =
    each("I didn't have a ferret", "I didn't have a brother until 1990", "I didn't like my brother")
  expect ride_at(:teeth, ["{line}. I like my brother"]).slips == []
}

test "you can be now what you never were" {
  ride = ride_at(:teeth, ["Yes. I was never rich, but I am now"])
  expect ride.slips == []
    and story_of(ride).has("you are rich")
    and story_of(ride).has("you pull teeth")
}
