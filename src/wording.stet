// Puts facts into English.
import unicode
import unicode/wrapping
import ./facts { Fact, Who }
import ./verbs

// How to refer to the relative whose life it is.
pub type Voice = you | named(Text)

pub fn subject(who: Who, voice: Voice = :you) -> Text {
  match voice {
    :you => if who.is_empty() { "you" } else { "your {who.join("'s ")}" }
    :named(name) => ([name] + who).join("'s ")
  }
}

fn inflected(verb: Str, fact: Fact, is_you: Bool) -> Text {
  // "Once" would be wrong beside a detail such as "last week".
  adverb = if not fact.holds { "never " } else if fact.detail == "" { "once " } else { "" }
  match (fact.time, verb == "be", fact.holds) {
    (:before, true, _) => "{if is_you { "were" } else { "was" }} {adverb}".trim()
    (:before, false, _) => "{adverb}{verbs.past(verb)}"
    (:now, true, true) => if is_you { "are" } else { "is" }
    (:now, true, false) => if is_you { "aren't" } else { "isn't" }
    (:now, false, true) => if is_you { verb } else { verbs.third_person(verb) }
    (:now, false, false) => "{if is_you { "don't" } else { "doesn't" }} {verb}"
  }
}

// A clause such as "your brother once raced".
pub fn describe(fact: Fact, voice: Voice = :you) -> Text {
  (verb, particle) = fact.verb.cut(' ')
  parts: List<Text> = [
    subject(fact.who, voice),
    inflected(verb, fact, fact.who.is_empty() and voice == :you),
    particle else "",
    fact.wording,
  ]
  parts.filter(part => part != "").join(" ")
}

pub fn wrapped(text: Str, columns: Int) -> List<Text> {
  wrapping.at_spaces(text, F64(columns), word => F64(unicode.display_width(word)))
}
