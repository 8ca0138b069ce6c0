// Tells a name, a town or a job from the other words of an answer.
import ./facts { Fact }
import ./mentions
import ./nouns { noun_key }
import ./predicates { is_helper, read_predicate }
import ./questions { Question }
import ./verbs { read_verb }
import ./words { Word, plain_text, starts_subject, text_at, word_set }

pub fn without_fillers(phrase: [Word]) -> List<Word> {
  end = phrase.size - if plain_text(phrase.last_items(3)) == "born and bred" { 3 } else { 0 }
  kept = phrase[..end].filter(word => word.text is not "still" | "just")

  // Only the capital tells "same old Oslo" from "same old thing".
  for lead in ["same old", "the same old", "somewhere in"] {
    size = lead.words().count()
    if plain_text(kept.first_items(size)) == lead
        and kept.get(size) is some(next)
        and (next.is_capitalized() or nouns.jobs.has(next.text)) {
      return copy kept[size..]
    }
  }

  kept
}

// The words that can make up a name, a town or a job. There are none in "much the same".
pub fn value_words(phrase: [Word]) -> List<Word>? {
  var kept = without_fillers(phrase)
  if kept.find_where(word => word.text is "no" | "not" | "same" | "somewhere") is some(at) {
    last = text_at(kept, at - 1)
    follows_value =
      kept[at].text != "no" and mentions.can_be_in_noun(last) and read_verb(last).form != :gerund
    detail = kept[..at].find_last_where(word => nouns.detail_starters.has(word.text))
    kept.truncate(if follows_value { at } else { try detail })
  }

  if kept.is_empty() { none } else { kept }
}

const vague_words = word_set("anything anywhere here nothing nowhere something there usual")

// Whether it opens as "the same as before" and "somewhere nice" do. "Nowhere" and the like count
// only in company, since by itself each is a bare word like any other.
pub fn is_evasion(phrase: [Word]) -> Bool {
  kept = without_fillers(phrase)
  first = kept.first_where(word => word.text is not "in" | "the") else return false
  first.text is "same" | "somewhere" or (phrase.size > 1 and vague_words.has(first.text))
}

// What follows one of these isn't given as the answer.
const deniers = word_set("""
  no not never neither nor nowhere but except than instead far miles away once ex former formerly
  was were had will would might
  """)

fn denies_what_follows(word: Str) -> Bool {
  verb = read_verb(word)
  deniers.has(word)
    or (verb.is_listed and verb.form == :past and word is not "been" | "bred" | "called" | "named")
}

// As in "Pellwick no longer" and "Pellwick isn't home", but not "Pellwick not Oslo".
fn denies_what_precedes(rest: [Word]) -> Bool {
  predicate = read_predicate(rest)
  is_about_it = predicate.verb == "" or is_helper(rest[0].text) or predicate.is_lapsed
  plain_text(rest) == "no more" or (is_about_it and (predicate.is_negated or predicate.is_past))
}

// Whether the phrase has this name, town or job in it, as whole words and undenied.
pub fn gives(phrase: [Word], known: Fact) -> Bool {
  keys = phrase.map(word => noun_key(word.text))

  // "Theo" is enough for Mr Theo Finch.
  spellings: List<List<Text>> = [
    words.split_words(known.wording).map(word => noun_key(word.text)),
    known.object.split(' ').map(word => Text(word)),
  ]

  any at in 0..keys.size {
    spellings.first_where(each => keys[at..].starts_with(each)) is some(found)
      and not phrase[..at].any(word => denies_what_follows(word.text))
      and not denies_what_precedes(phrase[at + found.size..])
  }
}

// Whether the words look more like a clause than like a name, a town or a job.
pub fn is_clause(piece: [Word]) -> Bool {
  piece.size > 1 and piece.any(word => {
    verb = read_verb(word.text)
    starts_subject(word.text)
      or is_helper(word.text)
      or word.text is "not" | "never"
      or (verb.is_listed and verb.form is :third_person | :past)
  })
}

// "I live in good old Pellwick" and "he's little Conrad" come to the answer that she expects.
pub fn recognized(fact: Fact, question: Question, expected: Fact?) -> Fact {
  known = expected else return fact
  is_loosely_put = (known.verb == "be called" and fact.verb == "be" and fact.object != "")
    or (known.verb == "live in" and fact.verb == "live")
  is_answer = question.is_after(fact) or (is_loosely_put and fact.who == known.who)
  if is_answer and gives(words.split_words(fact.wording), known) { known } else { fact }
}
