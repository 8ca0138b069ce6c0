// Moves a time or an adverb that opens a clause to where it would be later in it.
import ./mentions { Cast }
import ./predicates { is_adverb, read_predicate }
import ./times
import ./words { Word, starts_subject, text_at, word_set }

// These go at the end of a clause.
const closing_adverbs = word_set("lately nowadays occasionally twice")

// These add nothing that she keeps. Any other could be a hedge, as "allegedly" is.
const idle_adverbs = word_set("""
  basically clearly eventually fortunately frequently generally mainly naturally normally
  originally personally previously seriously thankfully
  """)

const max_opening = 7  // words

// `opening` is what comes before the subject, and `rest` what comes after it.
fn reordered(opening: [Word], subject: [Word], rest: [Word]) -> List<Word>? {
  body = predicates.without_tail(rest)
  if body.all(word => is_adverb(word.text)) or starts_subject(rest[0].text) { return none }

  said = opening.filter(word => not idle_adverbs.has(word.text))
  size = if times.is_time(said) {
    0
  } else {
    said.find_where(word => word.text == "not" or not is_adverb(word.text)) else said.size
  }

  (adverbs, time, predicate) = (said[..size], said[size..], read_predicate(rest))
  is_closing = time is [word] and closing_adverbs.has(word.text)
  if not (time.is_empty() or is_closing or times.is_time(time)) { return none }

  // The "once" of "once I get there" isn't about the past.
  if adverbs.any(word => word.text == "once") and not predicate.is_past { return none }

  // With no verb to narrow, "last year I didn't" says no more than "I sometimes didn't".
  is_occasion = text_at(time, 0) is not "" | "for" | "since" | "lately" | "nowadays"
  if predicate.verb == "" and is_occasion { return subject + [Word("sometimes")] + rest }

  // The capital of "Last year" only began the sentence.
  moved = time.first_items(1).map(word => Word(word.text)) + time[min(1, time.size)..]
  subject + adverbs + body + moved + rest[body.size..]
}

// Makes "I bit a swan last year" of "last year I bit a swan", or none if it has no such opening.
pub fn in_order(phrase: [Word], cast: Cast) -> List<Word>? {
  first = text_at(phrase, 0)
  if starts_subject(first) { return none }

  for at in 1..min(phrase.size, max_opening + 1) {
    if not (starts_subject(phrase[at].text) or phrase[at].is_capitalized()) { continue }

    subject = cast.read_mention(phrase[at..]) else continue
    end = at + subject.size
    if reordered(phrase[..at], phrase[at..end], phrase[end..]) is some(clause) { return clause }
  }

  none
}
