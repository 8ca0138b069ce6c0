// A guess is a name, a town or a job that's only one because she asked for it, as in "Bob" and
// "he's bob". She takes only the likeliest in a line, and none if the line answers her outright.
import ./facts { Attribute }
import ./mentions
import ./nouns { noun_key }
import ./origins { is_origin }
import ./predicates { is_adverb }
import ./verbs { read_verb }
import ./words { Word, text_at, word_set }

// From the worst to the best.
pub type Likelihood = unlikely | likely | announced

// These are no guesses, so "Bob, he's called Jim" gives two names where "Easy, he's called Jim"
// gives one.
pub const common_names = word_set("""
  alfie alice ann anna arthur bella ben bill billy bob bobby charlie daisy dave david emma fido
  fluffy frank fred gary george gerald harry henry jack jane jill jim joe john kate lucy mary max
  mike molly nigel oscar paul peter poppy rex rover sally sam sarah snowy steve sue ted tim tom
  """)

// `is_announced` says that the words come after something like "it's" or "I'm".
pub fn likelihood(attribute: Attribute, value: [Word], is_announced: Bool) -> Likelihood {
  start = if text_at(value, 0) is "in" | "as" { 1 } else { 0 }
  last = nouns.leading_object(value[start..]).last() else return :unlikely
  noun = noun_key(last.text)
  if attribute == :job {
    is_job = nouns.jobs.has(noun)
      or (is_announced and value[0].text is "a" | "an" and not nouns.is_being(noun))
    return if is_job { :likely } else { :unlikely }
  }

  if not last.is_capitalized() or is_origin(last.text) { return :unlikely }
  if is_announced { :announced } else { :likely }
}

// Whether it begins with an -ing word, as "pulling teeth" does. She can't tell what job that is.
pub fn is_activity(phrase: [Word]) -> Bool {
  first = phrase.first_where(word => not is_adverb(word.text)) else return false
  first.text.ends_with("ing") and first.text != "king"
}

// Makes "a retired dentist" of "retired dentist", whose first word only looks like a verb.
pub fn described_job(phrase: [Word]) -> List<Word>? {
  title = predicates.without_tail(phrase[if text_at(phrase, 0) is "a" | "an" { 1 } else { 0 }..])
  is_job = title is [first, .., last]
    and read_verb(first.text).form == :past
    and title.all(word => mentions.can_be_in_noun(word.text))
    and (first.text == "retired" or nouns.jobs.has(last.text))
  if is_job {
    words.split_words(nouns.with_article(words.plain_text(title)))
  } else {
    none
  }
}
