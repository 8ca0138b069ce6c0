// Recognizes the words that say when, such as "last year" and "on Sundays".
import ./nouns { noun_key }
import ./words { Word, text_at, word_set }

const periods = word_set("""
  minute hour day week weekend weekday fortnight month year decade age morning afternoon evening
  night dawn dusk noon midnight spring summer autumn winter christmas easter monday tuesday wednesday
  thursday friday saturday sunday january february march april may june july august september october
  november december
  """)

// These are times only after a word such as "before".
const events = word_set("bed breakfast dinner lunch school supper tea time work")

const counts = word_set("""
  a an one two three four five six seven eight nine ten twenty few couple of several many some long
  """)

const qualifiers = word_set("""
  after all ago at before during each early every for in last late most next on once other since the
  this twice until
  """)

fn is_period(word: Str) -> Bool { periods.has(word) or periods.has(noun_key(word)) }

fn is_number(word: Str) -> Bool { word != "" and word.bytes.all(byte => byte.is_digit()) }

// Whether the words say when, and nothing else.
pub fn is_time(phrase: [Word]) -> Bool {
  if phrase is [word] {
    return word.text is "today" | "tonight" | "tomorrow" | "yesterday"
  }

  first = text_at(phrase, 0)
  if phrase is [_, event]
      and first is "after" | "at" | "before" | "during"
      and events.has(noun_key(event.text)) {
    return true
  }

  // "When I was young"
  if first == "when" and text_at(phrase, 2) is "was" | "were" { return 4 <= phrase.size <= 6 }

  // "The day I left" isn't a time and a clause.
  (first != "the" or text_at(phrase, 1) == "other")
    and phrase.any(word => is_period(word.text) or is_number(word.text) or word.text == "ago")
    and phrase.all(word => {
      is_period(word.text)
        or is_number(word.text)
        or counts.has(word.text)
        or qualifiers.has(word.text)
        or word.text is "time" | "tomorrow" | "yesterday"
    })
}

// Whether the words begin with a time that has no preposition, as "two years ago" and "this
// morning" do.
pub fn starts_bare_time(phrase: [Word]) -> Bool {
  first = text_at(phrase, 0)
  if first == "tomorrow" { return true }
  if first is "this" | "next" | "most" | "each" { return is_period(text_at(phrase, 1)) }

  lead = phrase.first_items(5)
  at = lead.find_where(word => not (counts.has(word.text) or is_number(word.text)))
    else return false
  is_period(lead[at].text) and text_at(lead, at + 1) == "ago"
}
