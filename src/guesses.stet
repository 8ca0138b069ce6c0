// A guess is a name, a town or a job that's only one because she asked for it, as in "Bob" and
// "he's bob". She takes only the likeliest in a line, and none if the line answers her outright.
import ./answers
import ./complements
import ./facts { Attribute, Fact, Who }
import ./mentions
import ./nouns { noun_key }
import ./origins { is_origin }
import ./predicates { Predicate, is_adverb }
import ./questions { Question }
import ./verbs { read_verb }
import ./words { Word, text_at, word_set }

// From the worst to the best. A certain one is taken whatever else the line has.
pub type Likelihood = unlikely | likely | announced | certain

pub data Guess { value: Fact, likelihood: Likelihood }

// Chooses among a line's guesses. It takes the whole line to tell which is best, so the first
// reading only notes how likely they are, and a second takes the first of the likeliest.
pub type Guesser { wanted: Likelihood?, best_passed_over: Likelihood? = none }

pub fn Guesser.new() -> Guesser { Guesser { wanted: none } }

// The guesser for a second reading, if this one passed over any guesses.
pub fn Guesser.for_second_reading(self) -> Guesser? { Guesser { wanted: try @best_passed_over } }

// Whether to take the guess. `is_answered` says that the line has answered her already.
pub fn Guesser.takes(edit self, guess: Guess, is_answered: Bool) -> Bool {
  if guess.likelihood == :certain { return true }
  if is_answered { return false }
  if @wanted == guess.likelihood { return true }
  if Int(guess.likelihood) >= Int(@best_passed_over else guess.likelihood) {
    @best_passed_over = guess.likelihood
  }

  false
}

// From here on, it takes only what's certain.
pub fn Guesser.stop(edit self) { @wanted = none }

// These are certain, so "Bob, he's called Jim" gives two names where "Easy, he's called Jim" gives
// one.
pub const common_names = word_set("""
  alfie alice ann anna arthur bella ben bill billy bob bobby charlie daisy dave david emma fido
  fluffy frank fred gary george gerald harry henry jack jane jill jim joe john kate lucy mary max
  mike molly nigel oscar paul peter poppy rex rover sally sam sarah snowy steve sue ted tim tom
  """)

// `is_announced` says that the words come after something like "it's" or "I'm".
fn likelihood_of(attribute: Attribute, value: [Word], is_announced: Bool) -> Likelihood {
  start = if text_at(value, 0) is "in" | "as" { 1 } else { 0 }
  last = nouns.leading_object(value[start..]).last() else return :unlikely
  noun = noun_key(last.text)
  if attribute == :job {
    is_job = nouns.jobs.has(noun)
      or (is_announced and value[0].text is "a" | "an" and not nouns.is_being(noun))
    return if is_job { :likely } else { :unlikely }
  }

  if not last.is_capitalized() or is_origin(last.text) { return :unlikely }
  if is_announced { :announced } else { :likely }
}

// The name, town or job that these words would be by themselves.
fn bare_value(who: Who, attribute: Attribute, said: [Word]) -> Fact? {
  phrase = predicates.without_tail(said)
  answer = answers.without_fillers(phrase)

  // "Just Will" and "Mr Bites" are names, but "still smokes" isn't.
  is_name = (answer is [word] and word.is_capitalized())
    or (attribute == :called and nouns.is_titled_name(answer))
  if (answers.is_clause(phrase) and not is_name) or answer.size > 4 { return none }

  // "Living in Oslo" is a sentence without its subject, but "Reading in Berkshire" is a town.
  if attribute == :home and answer.size > 1 and answer[0].text is "living" | "staying" {
    return none
  }

  complements.value_of(who, attribute, answer)
}

// How some bare words are put forward.
pub data Manner {
  is_announced: Bool,  // "it's Bob"
  is_asked: Bool,      // "Bob?"
  is_hedged: Bool,     // "maybe Bob"
}

// The guess that words such as "Bob" make. `expected` is the answer that she has, if any.
pub fn from_bare_words(
  said: [Word],
  manner: Manner,
  question: Question,
  expected: Fact?,
) -> Guess? {
  :which(who, attribute) = question.asks else return none
  value = try bare_value(who, attribute, said)
  is_new_name = attribute == :called and expected is none and common_names.has(value.object)
  if is_new_name and not manner.is_asked { return Guess { value, likelihood: :certain } }
  if manner.is_asked or manner.is_hedged { return Guess { value, likelihood: :unlikely } }

  answer = answers.without_fillers(predicates.without_tail(said))
  Guess { value, likelihood: likelihood_of(attribute, answer, manner.is_announced) }
}

// The guess that a clause such as "he's bob" makes. It isn't `is_stated` after "maybe" or "if".
pub fn from_clause(
  who: Who,
  predicate: Predicate,
  is_stated: Bool,
  question: Question,
  expected: Fact?,
) -> Guess? {
  :which(asked, attribute) = question.asks else return none
  said = predicate.complement
  if predicate.verb != "be" or asked != who or not complements.is_introduced(attribute, said) {
    return none
  }

  value = try complements.value_of(who, attribute, said)
  if not is_stated or predicate.is_negated or predicate.is_about_past() {
    return Guess { value, likelihood: :unlikely }
  }

  if expected is some(known) and answers.recognized(value, question, expected).implies(known) {
    return Guess { value, likelihood: :certain }
  }

  Guess { value, likelihood: likelihood_of(attribute, said, is_announced: true) }
}

// Whether it begins with an -ing word, as "pulling teeth" does. She can't tell what job that is.
pub fn is_activity(phrase: [Word]) -> Bool {
  first = phrase.first_where(word => not is_adverb(word.text)) else return false
  first.text.ends_with("ing") and first.text != "king"
}

// Makes "a retired dentist" of "retired dentist", whose first word only looks like a verb.
pub fn described_job(phrase: [Word]) -> List<Word>? {
  title = predicates.without_tail(phrase[if text_at(phrase, 0) is "a" | "an" { 1 } else { 0 }..])
  is_job = title is [first, .., last]
    and read_verb(first.text).form == :past
    and title.all(word => mentions.can_be_in_noun(word.text))
    and (first.text == "retired" or nouns.jobs.has(last.text))
  if is_job {
    words.split_words(nouns.with_article(words.plain_text(title)))
  } else {
    none
  }
}
