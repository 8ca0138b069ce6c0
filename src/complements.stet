// Turns a verb and the words after it into facts, so that different ways to say a thing agree.
import ./answers { value_words, without_fillers }
import ./facts { Attribute, Fact, Who }
import ./mentions { Cast }
import ./nouns { having, leading_object, noun_key, with_complement }
import ./origins { is_origin }
import ./words { Word, plain_text, text_at, word_set }

// "I live in Peru" doesn't rule out any town, since the game doesn't know where its towns are.
const wide_places = word_set("""
  africa america asia australia britain canada china england europe france germany india ireland
  italy japan peru portugal scotland spain wales bed fear hope luxury peace sin squalor town
  """)

// The game can't tell what these point at, so it holds nobody to them.
const pointers = word_set("""
  i he she we they it that this them those these so you your him her what how why
  """)

table spoken_back(word: Str) -> Str? {
  "my" or "our"       => "your"
  "i" or "me" or "we" => "you"
  "myself"            => "yourself"
  "you" or "your"     => "her"
  else                => none
}

fn named(who: Who, phrase: [Word]) -> Fact? { nouns.named(who, try value_words(phrase)) }

// "A dentist" in "I'm a dentist", with the trade's name alone as its object.
fn working_as(who: Who, said: [Word]) -> Fact? {
  phrase = try value_words(said)
  title = leading_object(phrase)
  trade = title.first_where(word => nouns.jobs.has(noun_key(word.text)))
  Fact {
    who,
    verb: "work as",
    object: if trade is some(word) { noun_key(word.text) } else { nouns.object_key(title) },
    wording: if text_at(phrase, 0) is "a" | "an" | "the" {
      words.typed_text([Word(phrase[0].text)] + phrase[1..])
    } else {
      nouns.with_article(
        if trade is some(word) and phrase.size == 1 {
          noun_key(word.text)
        } else {
          plain_text(phrase)
        }
      )
    },
  }
}

// `said` is what follows "live in".
fn living_in(who: Who, said: [Word]) -> Fact? {
  first = Text(text_at(leading_object(without_fillers(said)), 0))
  if first == "" or nouns.determiners.has(first) or wide_places.has(first) {
    return with_complement(who, "live", [Word("in")] + said)
  }

  phrase = try value_words(said)
  town = leading_object(phrase)
  wording = town.map(word => words.capitalized(word.typed)).join(" ")
  Fact { who, verb: "live in", object: nouns.object_key(town), wording }
}

// Whether these words, coming after "is", would give this attribute.
pub fn is_introduced(attribute: Attribute, phrase: [Word]) -> Bool {
  match attribute {
    :called => phrase.size == 1
    :home => text_at(phrase, 0) == "in"
    :job => text_at(phrase, 0) is "a" | "an"
  }
}

// Whether it's as in "a bit tired" or "a bit of a clown". "A little baker" is a baker.
fn is_description(phrase: [Word]) -> Bool {
  head = phrase[..phrase.find_where(word => word.text == "of") else phrase.size]
  plain_text(phrase.first_items(2)) is "a bit" | "a little"
    and not head.any(word => nouns.jobs.has(noun_key(word.text)))
}

// Reads a bare answer, such as "Theo", "in Saltby" or "a dentist".
pub fn value_of(who: Who, attribute: Attribute, said: [Word]) -> Fact? {
  answer = try value_words(said)
  phrase = if text_at(answer, 0) is "in" | "as" | "called" { answer[1..] } else { answer }
  value = leading_object(phrase)
  if value.is_empty() or value.any(word => pointers.has(word.text)) { return none }
  match attribute {
    :called => nouns.named(who, value)
    :home => living_in(who, phrase)
    :job if is_description(value) => none
    :job => working_as(who, phrase)
  }
}

fn if_any(fact: Fact?) -> List<Fact> {
  if fact is some(found) { [found] } else { [] }
}

// Anyone can be a terrible cook or a keen gardener, whatever they do for a living.
const pastimes = word_set("actor artist baker cook driver gardener judge magician musician writer")
const skills = word_set("""
  amateur awful bad brilliant careful decent dreadful excellent good great hopeless keen nervous poor
  terrible wonderful
  """)

fn being(cast: Cast, who: Who, phrase: [Word]) -> List<Fact> {
  (first, text) = (phrase[0].text, plain_text(phrase))
  spouse = having(who, "spouse")
  if first is "called" | "named" and text_at(phrase, 1) is "that" | "so" { return [] }
  if first is "called" | "named" and text_at(phrase, 1) is not "" | "after" | "for" {
    return if_any(named(who, phrase[1..]))
  }

  if text == "married" { return [spouse] }
  if text is "single" | "unmarried" { return [spouse.opposite()] }
  if text == "divorced" { return [spouse.at(:before), spouse.opposite()] }
  if text == "an only child" { return [having(who, "sibling").opposite()] }
  if first is "a" | "an"
      and not is_description(phrase)
      and leading_object(phrase).last() is some(last)
      and nouns.jobs.has(noun_key(last.text))
      and not (pastimes.has(last.text) and phrase.any(word => skills.has(word.text))) {
    job = working_as(who, phrase) else return []
    return [if text_at(phrase, 1) is "retired" | "former" { job.at(:before) } else { job }]
  }

  if phrase.size == 1 and cast.is_name(phrase[0], who) and not is_origin(first) {
    return if_any(named(who, phrase))
  }

  [with_complement(who, "be", phrase)]
}

// "Have a big dog called Rex" comes to having a dog, and its name.
fn owning(who: Who, phrase: [Word]) -> List<Fact> {
  plain = with_complement(who, "have", phrase)
  start = phrase.find_where(word => not nouns.determiners.has(word.text)) else return []
  (owned, size) = mentions.read_noun(who, phrase[start..]) else return [plain]
  rest = phrase[start + size..]
  if text_at(rest, 0) is "called" | "named" and rest.size > 1 {
    name = value_words(rest[1..]) else return [owned]
    if nouns.one_of_many(owned.object, name) is some(which) { return [having(who, which)] }
    return [owned, nouns.named(who + [owned.object], name)]
  }

  if phrase.size == 1 and nouns.is_being(owned.object) { return [owned] }
  [if leading_object(rest).is_empty() { Fact { ..plain, object: owned.object } } else { plain }]
}

// These come before a noun without narrowing it.
const articles = word_set("a an the some any your his her their one single such pet as")

// Keeps the "two white" of "two white dogs" as a detail, so that to deny those isn't to deny any
// dog.
fn narrowed(fact: Fact) -> Fact {
  if fact.verb is "be called" | "live in" { return fact }

  phrase = words.split_words(fact.wording)
  at = phrase.find_where(word => noun_key(word.text) == fact.object.cut(' ').0) else return fact
  modifiers = phrase[..at].filter(word => not articles.has(word.text))
  Fact { ..fact, detail: "{plain_text(modifiers)} {fact.detail}".trim() }
}

// The facts that it would state in the present tense, with no "not". There are none if the game
// can't tell what's meant.
pub fn meaning(cast: Cast, who: Who, verb: Str, complement: [Word]) -> List<Fact> {
  if leading_object(complement).any(word => pointers.has(word.text)) { return [] }
  if text_at(complement, 0) == "that" { return [] }

  phrase = complement.map(word => Word { ..word, typed: spoken_back(word.text) else word.typed })
  found: List<Fact> = match (verb, text_at(phrase, 0)) {
    ("be" | "have" | "own" | "do", "") => []
    ("be", "to") => [with_complement(who, "go", phrase)]
    ("be", _) => being(cast, who, phrase)
    ("have" | "own", _) => owning(who, phrase)
    ("live", "in") if phrase.size > 1 => if_any(living_in(who, phrase[1..]))
    ("work", "as") if phrase.size > 1 => if_any(working_as(who, phrase[1..]))
    ("love" | "adore" | "enjoy", _) => [with_complement(who, "like", phrase)]
    ("hate" | "dislike" | "loathe" | "detest", _) => [
      with_complement(who, "like", phrase).opposite(),
    ]
    else => [with_complement(who, verb, phrase)]
  }

  found.map(fact => narrowed(fact))
}
