// The things that can be true of a life, and when two of them can't both be.

// A chain of possessions that starts at the relative whom you're taken for. [] is the relative, and
// ["brother", "dog"] is the brother's dog.
pub type Who = List<Text>

// `before` means "at some time in the past", so its denial means "never".
pub type Time = now | before

pub data Fact {
  who: Who,
  verb: Text,          // in its plain form, such as "race"
  object: Text = "",   // in lower case, singular and with no article, so that it can be compared
  detail: Text = "",   // whatever narrows it, such as "on sundays"
  wording: Text = "",  // the object and the detail as they're shown, which is never compared
  time: Time = :now,
  holds: Bool = true,
}

// A person has just one name, one home and one job at a time.
pub table Attribute | verb: Str {
  called            | "be called"
  home              | "live in"
  job               | "work as"
}

pub fn is_attribute(verb: Str) -> Bool { verb is "be called" | "live in" | "work as" }

// The wider word that covers a noun, so that "I have no pets" rules out a parrot.
pub table family_of(noun: Str) -> Str {
  "brother" or "sister" => "sibling"
  "wife" or "husband"   => "spouse"
  "son" or "daughter"   => "child"
  "dog" or "cat" or "parrot" or "tortoise" or "ferret" or "goat" => "pet"
  "rabbit" or "hamster" or "goldfish" or "snake" or "llama" => "pet"
  "horse" or "pony" or "donkey" or "pig" or "iguana" or "lizard" => "pet"
  else                  => noun
}

pub fn Fact.opposite(self) -> Fact { Fact { ..self, holds: not @holds } }

pub fn Fact.at(self, time: Time) -> Fact { Fact { ..self, time } }

pub fn Fact.shares_topic(self, other: Fact) -> Bool {
  @who == other.who and @verb == other.verb and @time == other.time
}

// Whether `narrow` is a way of doing this, as racing bikes on Sundays is a way of racing.
fn Fact.covers(self, narrow: Fact) -> Bool {
  covers_object = @object == narrow.object
    or @object == family_of(narrow.object)
    or (@object == "" and @detail == "")
  @shares_topic(narrow) and covers_object and (@detail == "" or @detail == narrow.detail)
}

pub fn conflicts(a: Fact, b: Fact) -> Bool {
  match (a.holds, b.holds) {
    (true, true) =>
      a.shares_topic(b) and a.time == :now and is_attribute(a.verb) and a.object != b.object
    (true, false) => b.covers(a)
    (false, true) => a.covers(b)
    (false, false) => false
  }
}

// Everything that she objects to goes through `conflicts`, so these pin down what it means.
pub proof fn conflicts_are_fair(a: Fact, b: Fact) {
  claim conflicts(a, b) == conflicts(b, a)
  claim conflicts(a, a.opposite())

  // Repeating yourself is safe, in any wording.
  claim not conflicts(a, Fact { ..a, wording: b.wording })

  // So is talking of somebody else, something else or another time.
  claim if a.who != b.who or a.verb != b.verb or a.time != b.time { not conflicts(a, b) }
}

// Whether anyone who believes this has to believe `other`.
pub fn Fact.implies(self, other: Fact) -> Bool { conflicts(self, other.opposite()) }

// Whether this is about someone who only exists if `ground` is true.
pub fn Fact.rests_on(self, ground: Fact) -> Bool {
  depth = ground.who.size
  ground.verb == "have"
    and @who.size > depth
    and @who[..depth] == ground.who
    and @who[depth] == ground.object
}
