// Recognizes a line that only asks part of her question back, as "My husband?" does.
import ./idioms
import ./nouns
import ./predicates
import ./questions { Question }
import ./verbs { read_verb }
import ./words { Word, word_set }

// The form in which a word of yours is compared with hers.
fn stem(word: Str) -> Text {
  match word {
    "i" | "me" => "you"
    "my" => "your"
    "am" | "are" | "'s" => "be"
    else => nouns.noun_key(read_verb(word).base)
  }
}

// These can stand for her words or go with them, and add nothing.
const padding = word_set("""
  a an the he she it they him her them his 's is does did has what pardon eh huh really
  """)

fn is_padding(word: Word) -> Bool { padding.has(word.text) or idioms.openers.has(word.text) }

// Whether every verb in it is asked, which isn't so in "He does, right?".
fn only_asks(line: Str) -> Bool {
  (asked, some(rest)) = line.cut_last('?') else return false
  words.phrases(rest).is_empty() and asked.split('?').all(sentence => {
    var phrases = words.phrases(sentence)
    phrases.retain(phrase => words.plain_text(phrase.words) is not "dear" | "aunt" | "auntie")
    _ = phrases.pop()
    not phrases.any(phrase => predicates.has_verb(phrase.words))
  })
}

pub fn is_echo(line: Str, question: Question) -> Bool {
  if not only_asks(line) { return false }

  hers = words.split_words(question.words).map(word => stem(word.text))
  yours = words.phrases(line).flat_map(phrase => phrase.words)
  yours.all(word => hers.has(stem(word.text)) or is_padding(word))
    and yours.any(word => hers.has(stem(word.text)) and word.text != "what")
}
