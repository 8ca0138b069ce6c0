// The things that can be true of a life, and when two of them can't both be.

// A chain of possessions that starts at the relative whom you're taken for. [] is the relative, and
// ["brother", "dog"] is the brother's dog.
pub type Who = List<Text>

// `before` means "at some time in the past", so its denial covers all of the past. That says
// nothing of the present, and is only worded as "never" if the present is denied too.
pub type Time = now | before

pub data Fact {
  who: Who,
  verb: Text,          // in its plain form, such as "race"
  object: Text = "",   // in lower case, singular and with no article, so that it can be compared
  detail: Text = "",   // whatever narrows it, such as "on sundays"
  wording: Text = "",  // the object and the detail as they're shown, which is never compared
  time: Time = :now,
  holds: Bool = true,
}

// A person has just one name, one home and one job at a time.
pub table Attribute | verb: Str {
  called            | "be called"
  home              | "live in"
  job               | "work as"
}

pub fn is_attribute(verb: Str) -> Bool { verb is "be called" | "live in" | "work as" }

// The wider word that covers a noun, so that "I have no pets" rules out a parrot.
pub table family_of(noun: Str) -> Str {
  "brother" or "sister" => "sibling"
  "wife" or "husband"   => "spouse"
  "mother" or "father"  => "parent"
  "son" or "daughter"   => "child"
  "dog" or "cat" or "parrot" or "tortoise" or "ferret" or "goat" => "pet"
  "rabbit" or "hamster" or "goldfish" or "snake" or "llama" => "pet"
  "horse" or "pony" or "donkey" or "pig" or "iguana" or "lizard" => "pet"
  else                  => noun
}

// People have several of these, so a name says which one is meant, as in "friend Bob".
pub fn is_one_of_many(noun: Str) -> Bool {
  noun is "friend" | "neighbor" | "cousin" | "uncle" | "aunt" | "nephew" | "niece"
}

// The noun without whatever says which one: "friend Bob" is a friend, and "other dog" is a dog.
fn kind_of(object: Str) -> Str {
  claim if not object.has(' ') { result == object }

  (first, some(rest)) = object.cut(' ') else return object
  if first == "other" { return rest }
  if is_one_of_many(first) and rest.get(0) is not some('a'..='z') { first } else { object }
}

pub fn Fact.opposite(self) -> Fact { Fact { ..self, holds: not @holds } }

pub fn Fact.at(self, time: Time) -> Fact { Fact { ..self, time } }

pub fn Fact.shares_topic(self, other: Fact) -> Bool {
  @who == other.who and @verb == other.verb and @time == other.time
}

// Whether `narrow` is a way of doing this, as racing bikes on Sundays is a way of racing.
fn Fact.covers(self, narrow: Fact) -> Bool {
  if not @shares_topic(narrow) { return false }

  kind = kind_of(narrow.object)
  covers_object = @object == narrow.object
    or @object == kind
    or @object == family_of(kind)
    or (@object == "" and @detail == "")
  covers_object and (@detail == "" or @detail == narrow.detail)
}

pub fn conflicts(a: Fact, b: Fact) -> Bool {
  match (a.holds, b.holds) {
    (true, true) =>
      a.shares_topic(b) and a.time == :now and is_attribute(a.verb) and a.object != b.object
    (true, false) => b.covers(a)
    (false, true) => a.covers(b)
    (false, false) => false
  }
}

// Everything that she objects to goes through `conflicts`, so these pin down what it means.
pub proof fn conflicts_are_fair(a: Fact, b: Fact) {
  claim conflicts(a, b) == conflicts(b, a)
  claim conflicts(a, a.opposite())

  // Repeating yourself is safe, in any wording.
  claim not conflicts(a, Fact { ..a, wording: b.wording })

  // So is talking of somebody else, something else or another time.
  claim if a.who != b.who or a.verb != b.verb or a.time != b.time { not conflicts(a, b) }
}

// Two statements conflict only if they give someone two names, homes or jobs now, and then they
// always do. Two denials never conflict.
pub proof fn one_name_home_and_job(a: Fact, b: Fact) {
  claim if a.holds and b.holds {
    conflicts(a, b)
      == (a.who == b.who
        and a.verb == b.verb
        and a.verb is "be called" | "live in" | "work as"
        and a.time == :now
        and b.time == :now
        and a.object != b.object)
  }

  claim if not a.holds and not b.holds { not conflicts(a, b) }
}

// The words that cover others, written out apart from `family_of` so that a slip there shows.
spec fn is_word_for(wide: Str, noun: Str) -> Bool {
  match wide {
    "sibling" => noun is "brother" | "sister"
    "spouse" => noun is "husband" | "wife"
    "parent" => noun is "father" | "mother"
    "child" => noun is "daughter" | "son"
    "pet" => noun is "cat" | "dog" | "donkey" | "ferret" | "goat" | "goldfish" | "hamster" | "horse"
      or noun is "iguana" | "lizard" | "llama" | "parrot" | "pig" | "pony" | "rabbit" | "snake"
      or noun == "tortoise"
    else => false
  }
}

spec fn takes_in(wide: Str, object: Str) -> Bool {
  wide == object or wide == kind_of(object) or is_word_for(wide, kind_of(object))
}

// What a denial rules out, among statements about the same person, verb and time.
pub proof fn reach_of_a_denial(denial: Fact, statement: Fact) {
  require not denial.holds and statement.holds
  require denial.who == statement.who and denial.verb == statement.verb
  require denial.time == statement.time

  // "I don't race" rules out racing anything, anywhere.
  claim if denial.object == "" and denial.detail == "" { conflicts(denial, statement) }

  // "I have no pets" rules out a parrot, but "I have no parrot" leaves room for a pet or a dog.
  claim if denial.object != "" and denial.detail == "" {
    conflicts(denial, statement) == takes_in(denial.object, statement.object)
  }

  // "I don't walk dogs on Sundays" says nothing of other days.
  claim if denial.detail != "" {
    conflicts(denial, statement)
      == (denial.detail == statement.detail and takes_in(denial.object, statement.object))
  }
}

// Whether anyone who believes this has to believe `other`.
pub fn Fact.implies(self, other: Fact) -> Bool { conflicts(self, other.opposite()) }

// Whether this is about someone who only exists if `ground` is true.
pub fn Fact.rests_on(self, ground: Fact) -> Bool {
  depth = ground.who.size
  ground.verb == "have"
    and @who.size > depth
    and @who[..depth] == ground.who
    and @who[depth] == ground.object
}
