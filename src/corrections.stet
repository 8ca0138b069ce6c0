// Recognizes a correction, such as "Sorry, I meant Pellwick", reads it, and keeps track of it.
import ./facts { Fact }
import ./idioms { phrase_list }
import ./predicates { is_adverb, is_helper, looks_like_verb }
import ./questions { Question }
import ./replies { Reading, read_reply }
import ./turns { Score }
import ./verbs { read_verb }
import ./words { Word, plain_text, text_at }

// A second go at a question.
pub data Retry {
  old_score: Score,    // for the reply that it corrects
  waiting: Question?,  // what she had moved on to, if she had
}

// Where your one correction stands.
pub type Correction =
  | too_early                   // You haven't replied to anything yet.
  | available(Question, Score)  // the question that you last replied to, and how that went
  | pending(Retry)              // from when she catches it, for as long as she queries it
  | taken_back(Retry)           // while she queries the line that took it back
  | over

pub fn Correction.is_unused(self) -> Bool { self is :too_early | :available(_, _) }

pub spec fn Correction.is_spent(self) -> Bool { self is :taken_back(_) | :over }

fn Correction.retry(self) -> Retry? {
  match self {
    :pending(retry) | :taken_back(retry) => retry
    :too_early | :available(_, _) | :over => none
  }
}

pub fn Correction.waiting(self) -> Question? { (try @retry()).waiting }

// Whether she had moved on, and has gone back to the question that you're correcting.
pub fn Correction.has_gone_back(self) -> Bool { @waiting() is not none }

// What the reply that you're correcting counted as. With no such reply, it's blank.
pub fn Correction.old_score(self) -> Score { @retry()?.old_score else Score {} }

// Follows a reply to `question` that counted as `score`.
pub fn Correction.advance(edit self, question: Question, score: Score, is_queried: Bool) {
  if @is_unused() { self = :available(question, score) } else if not is_queried { self = :over }
}

// What follows the first place where the text has this word, in any capitals.
fn after_word(text: Str, word: Str) -> Str? {
  at = try text.lower_ascii().find_bytes(word)
  text[at + word.size..]
}

fn without_apologies(phrase: [Word]) -> [Word] {
  var at = 0
  loop {
    if text_at(phrase, at) is "sorry" | "oops" | "oh" | "no" | "dear" {
      at += 1
    } else if plain_text(phrase[at..].first_items(3)) == "i am sorry" {
      at += 3
    } else {
      return phrase[at..]
    }
  }
}

// What follows the "I meant" or "I meant to say", just as it was typed, or none if the line isn't a
// correction.
pub fn second_go(line: Str) -> Str? {
  rest = try after_word(line, "meant")
  for phrase in words.phrases(line) {
    said = without_apologies(phrase.words)
    if said.is_empty() { continue }
    if text_at(said, 0) != "i" or text_at(said, 1) != "meant" { return none }
    if text_at(said, 2) != "to" { return rest }
    return if text_at(said, 3) == "say" { after_word(rest, "say") } else { none }
  }

  none
}

fn is_sentence(phrase: [Word]) -> Bool {
  [first, ..] = phrase else return false
  first.text is "yes" | "no"
    or phrase[1..].any(word => looks_like_verb(word.text))
    or phrase[..phrase.size - 1].any(word => word.text is "i" | "we" | "they")
}

// Whether these words, coming after a "that", make it the subject, as in "that never happened".
fn is_predicate(phrase: [Word]) -> Bool {
  word = phrase.first_where(each => not is_adverb(each.text)) else return false
  verb = read_verb(word.text)
  not word.is_capitalized()
    and (is_helper(word.text)
      or verb.form == :past
      or (verb.is_listed and verb.form == :third_person))
}

// Drops the "that" of "that I don't swim", but not of "that's a lie" or "that as a joke".
fn without_that(rest: Str) -> Str {
  phrases = words.phrases(rest)
  if phrases.is_empty() or phrases[0].words[0].text != "that" { return rest }

  after = phrases[0].words[1..]
  leads_in = if after.is_empty() {
    phrases.size > 1 and is_sentence(phrases[1].words)
  } else {
    is_sentence(after) and not is_predicate(after)
  }

  if leads_in { after_word(rest, "that") else rest } else { rest }
}

// After "I meant", these are small talk, though each begins as a yes or a no does.
const courtesies = phrase_list("every word, every word of it, no harm, no offence, no offense")

fn is_courtesy(rest: Str) -> Bool {
  words.phrases(rest) is [phrase] and courtesies.has(plain_text(phrase.words))
}

// Reads what follows the "I meant". She doesn't catch it if it's only small talk.
pub fn read(rest: Str, question: Question, beliefs: [Fact]) -> Reading {
  claim if result.is_understood {
    result.speech.assumed.size + result.speech.stated.size > 0 or result.is_shrug
  }

  if is_courtesy(rest) { return Reading {} }

  reading = read_reply(without_that(rest), question, beliefs)

  // Catching only the "my mother" of a statement that's lost isn't making sense of it.
  heard = if reading.unheard.is_empty() { reading.speech.facts() } else { reading.speech.stated }
  says_something = reading.is_shrug or not heard.is_empty()
  Reading { ..reading, is_understood: reading.is_understood and says_something }
}
