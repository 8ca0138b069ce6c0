// Splits a typed line into phrases, and those into words.
import unicode

pub data Word {
  text: Text,   // in lower case
  typed: Text,  // as it was typed
}

pub fn Word.new(typed: Str) -> Word { Word { text: unicode.lower(typed), typed } }

// Shouting doesn't count.
pub fn Word.is_capitalized(self) -> Bool { @text != @typed and unicode.upper(@typed) != @typed }

// The words between two punctuation marks.
pub data Phrase { words: List<Word>, ends_sentence: Bool, is_question: Bool }

pub fn word_set(text: Str) -> Set<Text> { Set.of(text.words().map(word => Text(word))) }

pub fn plain_text(words: [Word]) -> Text { words.map(word => word.text).join(" ") }

pub fn typed_text(words: [Word]) -> Text { words.map(word => word.typed).join(" ") }

// The word at this position in lower case, or "" past either end.
pub fn text_at(words: [Word], at: Int) -> Str {
  if 0 <= at < words.size { words[at].text } else { "" }
}

pub fn capitalized(text: Str) -> Text {
  first = text.chars.first() else return ""
  "{unicode.upper_char(first)}{text[first.utf8_size()..]}"
}

table respelled(word: Str) -> Str? {
  "can't" or "cant" or "cannot" => "can not"
  "won't" or "wont"             => "will not"
  "ain't" or "aint"             => "am not"
  "dont"                        => "do not"
  "doesnt"                      => "does not"
  "didnt"                       => "did not"
  "hasnt"                       => "has not"
  "havent"                      => "have not"
  "isnt"                        => "is not"
  "wasnt"                       => "was not"
  "im"                          => "I am"
  "ive"                         => "I have"
  "hes"                         => "he 's"
  "shes"                        => "she 's"
  "thats"                       => "that 's"
  "whos"                        => "who 's"
  "dunno"                       => "I do not know"
  else                          => none
}

// "'s" stays as it is, since only the grammar can tell "is" from "has" and from a possessive.
const contractions: List<(Text, Text)> = [
  ("n't", "not"),
  ("'m", "am"),
  ("'re", "are"),
  ("'ve", "have"),
  ("'ll", "will"),
  ("'d", "would"),
  ("'s", "'s"),
]

fn expanded(typed: Str) -> List<Word> {
  word = Word(typed.trim_chars(ascii_set("'-")))
  if word.text == "" { return [] }
  if respelled(word.text) is some(full) { return full.words().map(each => Word(each)) }
  for (ending, full) in contractions {
    if word.typed.lower_ascii().ends_with(ending) and word.typed.size > ending.size {
      return [Word(word.typed[..word.typed.size - ending.size]), Word(full)]
    }
  }

  [word]
}

// As in "1,000.5". `phrases` leaves these in a word only between two digits.
fn is_number_mark(c: Char) -> Bool { c is '.' | ',' | ':' }

pub fn split_words(text: Str) -> List<Word> {
  joined = text.replace(" in law", "-in-law")
  parts = unicode.split_where(joined, c => {
    not (unicode.is_letter(c) or c.is_digit() or is_number_mark(c) or c is '\'' | '-')
  })

  parts.flat_map(part => expanded(part))
}

pub fn starts_subject(word: Str) -> Bool {
  word is "i" | "we" | "he" | "she" | "they" | "it" | "my" | "our" | "his" | "her"
}

// Whether these are the two halves of a phrase such as "called Mr. Bites".
fn is_cut_at_title(before: [Word], after: [Word]) -> Bool {
  text_at(before, before.size - 1) is "mr" | "mrs" | "ms" | "dr" | "st"
    and not starts_subject(text_at(after, 0))
}

pub fn phrases(line: Str) -> List<Phrase> {
  plain = unicode.nfc(line).replace("’", "'").replace(" - ", ",").replace("--", ",") + "."
  chars = plain.char_list()
  var found = List<Phrase>(), pending = "", last_mark: Char = '.'
  for at, c in chars {
    ends_sentence = c is '.' | '!' | '?' | ';' | '…'
    is_mark = ends_sentence or c is ',' | ':' | '—' | '–' | '(' | ')'
    is_in_number = is_number_mark(c)
      and 0 < at < chars.size - 1
      and chars[at - 1].is_digit()
      and chars[at + 1].is_digit()
    if is_in_number or not is_mark {
      pending.push_char(c)
      continue
    }

    words = split_words(pending)
    if not words.is_empty() {
      var phrase = Phrase { words, ends_sentence, is_question: c == '?' }
      if last_mark == '.' and found.last() is some(last) and is_cut_at_title(last.words, words) {
        phrase.words = last.words + words
        _ = found.pop()
      }

      found.push(phrase)
    }

    last_mark = c
    pending.clear()
  }

  found
}
