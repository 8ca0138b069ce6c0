// Puts facts into English.
import unicode
import unicode/wrapping
import ./facts { Fact, Who }
import ./verbs

// How to refer to the relative whose life it is.
pub type Voice = you | named(Text)

pub fn subject(who: Who, voice: Voice = :you) -> Text {
  match voice {
    :you => if who.is_empty() { "you" } else { "your {who.join("'s ")}" }
    :named(name) => ([name] + who).join("'s ")
  }
}

// Whether one of these says the same as the fact does, but of the present.
fn is_so_now(fact: Fact, among: [Fact]) -> Bool {
  present = fact.at(:now)
  among.any(each => each.implies(present) and present.implies(each))
}

// `is_contrast` says that the same thing was so in the past.
fn inflected(verb: Str, fact: Fact, is_you: Bool, is_contrast: Bool, among: [Fact]) -> Text {
  present = if is_you {
    if verb == "be" { "are" } else { verb }
  } else {
    verbs.third_person(verb)
  }

  (form, adverb): (Text, Text) = if fact.time == :before {
    past = if verb == "be" and is_you { "were" } else { verbs.past(verb) }
    if fact.holds {
      // "Once" would be wrong beside a detail such as "last week".
      (past, if fact.detail == "" { "once" } else { "" })
    } else if is_so_now(fact, among) {
      (past, "never")
    } else if verb == "be" {
      ("{past}n't", "")
    } else {
      (verb, "didn't")
    }
  } else if is_contrast {
    (present, if fact.holds { "still" } else { "no longer" })
  } else if fact.holds {
    (present, "")
  } else if verb == "be" {
    ("{present}n't", "")
  } else {
    (verb, if is_you { "don't" } else { "doesn't" })
  }

  (if verb == "be" { "{form} {adverb}" } else { "{adverb} {form}" }).trim()
}

// A clause such as "your brother once raced". A denial of the past says "never" if it's `among`
// facts that deny the present too, and otherwise "didn't".
pub fn describe(
  fact: Fact,
  voice: Voice = :you,
  is_contrast: Bool = false,
  among: [Fact] = [],
) -> Text {
  (verb, particle) = fact.verb.cut(' ')
  parts: List<Text> = [
    subject(fact.who, voice),
    inflected(verb, fact, fact.who.is_empty() and voice == :you, is_contrast, among),
    particle else "",
    fact.wording,
  ]
  parts.filter(part => part != "").join(" ")
}

// Describes each fact once, and has one clause do for both the past and the present where it can.
// `life` has all the facts, if these are only some.
pub fn summarize(all_facts: [Fact], voice: Voice = :you, life: [Fact]? = none) -> List<Text> {
  bare = Set.of(all_facts.map(fact => Fact { ..fact, wording: "" }))
  var seen = Set<Fact>(), clauses = List<Text>()
  for fact in all_facts {
    key = Fact { ..fact, who: copy fact.who, wording: "" }
    was_so = Fact { ..key, time: :before, holds: true }
    is_covered = match (fact.time, fact.holds) {
      (:before, true) => bare.has(key.at(:now)) or bare.has(key.at(:now).opposite())
      (:now, false) => bare.has(was_so.opposite())
      else => false
    }

    if not is_covered and not seen.has(key) {
      clauses.push(describe(fact, voice, bare.has(was_so), among: life else all_facts))
    }

    seen.add(key)
  }

  clauses
}

pub fn wrapped(text: Str, columns: Int) -> List<Text> {
  wrapping.at_spaces(text, F64(columns), word => F64(unicode.display_width(word)))
}
