// Reads a fragment that begins with "no" or "not" as an answer to a yes-or-no question.
import ./facts { Fact }
import ./idioms { Idiom }
import ./nouns
import ./predicates
import ./questions { Question }
import ./trials
import ./verbs { read_verb }
import ./words { Word, plain_text, text_at, word_set }

// What follows the "no" of "no regrets" or "no more limericks".
fn names_activity(phrase: [Word], asked: Fact) -> Bool {
  is_more = text_at(phrase, 0) == "more"
  if not is_more and read_verb(text_at(phrase, 0)).base != asked.verb { return false }

  end = phrase.find_where(word => word.text is "whatsoever" | "about" | "since") else phrase.size
  named = predicates.without_tail(phrase[if is_more { 1 } else { 0 }..end])
  if named.is_empty() { return is_more }

  (verb, object) = (read_verb(named[0].text), nouns.object_key(named[1..]))
  (verb.base == asked.verb and verb.form != :past and (object == "" or object == asked.object))
    or (is_more and nouns.object_key(named) == asked.object)
}

const softeners = word_set("""
  actually altogether auntie completely dear entirely exactly fully just quite really sadly though
  totally unfortunately yet
  """)

// What follows the "not" of "not completely", "not just yet" or "I think not".
fn is_degree(phrase: [Word]) -> Bool {
  rest = plain_text(phrase).trim_prefix("at all").trim_prefix("for good").trim_prefix("one bit")
  rest.words().all(word => softeners.has(word))
}

// What follows the "not" of "not very often", which says that it still happens.
fn is_frequency(phrase: [Word]) -> Bool {
  at = phrase.find_where(
    word => word.text is not "as" | "so" | "that" | "too" | "very" | "quite" | "nearly"
  ) else return false
  phrase[at].text is "often" | "always" | "usually" | "regularly" | "constantly" | "every"
    or plain_text(phrase[at..].first_items(3)) == "all the time"
    or (phrase[at].text == "much" and text_at(phrase, at - 1) == "as")
}

// Reads "not racing now" as if it had its subject, and keeps only what that does to her question.
fn read_in_full(phrase: [Word], question: Question) -> Idiom? {
  stated = trials.as_predicate(question.subject(), phrase, question)
  if stated.any(fact => fact.time == :before and question.is_challenged_by(fact)) {
    return :never_happened
  }

  answer = try stated.first_where(fact => question.is_answered_by(fact))
  if answer.holds { :goes_on } else { :has_ended }
}

const emphasis = word_set("absolutely certainly definitely just really still")

// The stock answer that the fragment comes to, if any.
pub fn meaning(phrase: [Word], question: Question) -> Idiom? {
  :whether(choice) = question.asks else return none
  start = try phrase.find_where(word => not emphasis.has(word.text))
  rest = phrase[start + 1..]
  match phrase[start].text {
    "no" if names_activity(rest, choice.yes) => :has_ended
    "not" if is_degree(rest) => :no
    "not" if is_frequency(rest) => :goes_on
    "not" if text_at(rest, 0) == "since" and rest.size > 1 => :has_ended
    "not" => read_in_full(phrase[start..], question)
    else => none
  }
}
