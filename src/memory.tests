const has_brother = Fact { who: [], verb: "have", object: "brother" }
const has_llama = Fact { who: [], verb: "have", object: "llama" }
const races = Fact { who: ["brother"], verb: "race" }
const raced = Fact { ..races, time: :before }

// What "Has your brother stopped racing?" takes for granted.
const assumptions: List<Fact> = [has_brother, raced]

test "yes and no both accept what the question takes for granted" {
  answer = each(races, races.opposite())
  var memory = Memory.new([])
  expect memory.hear(assumptions, Speech { stated: [answer] }) == :accepts
  expect memory.story == [has_brother, raced, answer]
}

test "challenging the past leaves the brother" {
  var memory = Memory.new([])
  expect memory.hear(assumptions, Speech { stated: [raced.opposite()] }) == :accepts
  expect memory.story == [has_brother, raced.opposite()]
}

test "challenging the brother takes his past with him" {
  var memory = Memory.new([])
  expect memory.hear(assumptions, Speech { stated: [has_brother.opposite()] }) == :accepts
  expect memory.story == [has_brother.opposite()]
}

test "a challenge to what she knows is objected to" {
  var memory = Memory.new([has_brother])
  said = has_brother.opposite()
  expect memory.hear(assumptions, Speech { stated: [said] })
    == :objects(Objection { said, against: has_brother, ground: :knowledge })
  expect memory.story == []
}

test "news is queried if it's assumed, and accepted if it's stated" {
  var memory = Memory.new([has_brother])
  expect memory.hear([], Speech { assumed: [has_brother, has_llama] }) == :queries(has_llama)
  expect memory.story == []
  expect memory.hear([], Speech { assumed: [has_llama], stated: [has_llama] }) == :accepts
  expect memory.hear([], Speech { assumed: [has_llama] }) == :accepts
}

test "an accepted invention can't be denied later, or in the same breath" {
  var memory = Memory.new([])
  said = has_llama.opposite()
  expect memory.hear([], Speech { stated: [said, has_llama] })
    == :objects(Objection { said, against: has_llama, ground: :same_reply })
  expect memory.hear([], Speech { stated: [has_llama] }) == :accepts
  expect memory.hear([], Speech { stated: [said] })
    == :objects(Objection { said, against: has_llama, ground: :earlier_words })
}

test "what her own question takes for granted isn't news" {
  var memory = Memory.new([])
  expect memory.hear(assumptions, Speech { assumed: [has_brother, raced] }) == :accepts
}

test "challenging the brother takes his dog too, and leaves what isn't about him" {
  has_dog = Fact { who: ["brother"], verb: "have", object: "dog" }
  barks = Fact { who: ["brother", "dog"], verb: "bark" }
  var memory = Memory.new([])
  challenge = Speech { stated: [has_brother.opposite()] }
  expect memory.hear([barks, has_llama, has_dog, has_brother], challenge) == :accepts
  expect memory.story == [has_llama, has_brother.opposite()]
}
