// Tells small talk from a statement that she can't read, which has to be noted as lost.
import ./nouns
import ./predicates { Predicate, has_verb, read_predicate }
import ./times
import ./words { Word, plain_text, text_at, word_set }

const verbs_of_talk = word_set("believe hear hope know mean remember say see tell think understand")

fn is_personal(word: Str) -> Bool { word is "i" | "we" | "he" | "she" }

// Whether a clause that came to no fact wasn't meant to, as "I told you so", "I love you" and "he's
// my brother" aren't.
pub fn is_idle(predicate: Predicate) -> Bool {
  rest = predicate.complement
  predicate.verb == ""
    or plain_text(rest) == "you"
    or (predicate.verb == "be" and text_at(rest, 0) == "my")
    or (verbs_of_talk.has(predicate.verb)
      and not has_verb(rest)
      and not rest.any(word => is_personal(word.text)))
}

// A clause that follows one of these isn't stated, as in "since I was a child".
const subordinators = word_set("after all as before how like since than until what when where why")

// Whether the words say something of you or yours, as "people say I smoke" and "the dog bites" do.
pub fn is_statement(piece: [Word]) -> Bool {
  has_clause = any at in 1..piece.size {
    is_personal(piece[at].text)
      and not subordinators.has(piece[at - 1].text)
      and not is_idle(read_predicate(piece[at + 1..].first_items(8)))
  }

  // "That's my business" and "with my racing llama" aren't statements.
  is_remark = text_at(piece, 0) is "it" | "that" | "this" | "you"
    or subordinators.has(text_at(piece, 0))
    or piece.any(word => word.text == "maud")
  has_main_verb = any at in 1..piece.size {
    has_verb(piece[at..at + 1])
      and piece[at].text != "'s"
      and not nouns.determiners.has(piece[at - 1].text)
  }

  is_of_yours =
    piece.any(word => word.text is "my" | "our" or nouns.is_being(nouns.noun_key(word.text)))
  has_clause or (has_main_verb and is_of_yours and not is_remark)
}

// Small talk, such as "the road is wet", makes sense but says nothing of your life.
pub fn is_small_talk(piece: [Word]) -> Bool {
  if piece is [word] { return word.text.ends_with("ly") or times.is_time(piece) }
  is_aside = piece.any(word => nouns.detail_starters.has(word.text)) or times.is_time(piece)
  piece[0].text is not "he" | "she" | "i" and (has_verb(piece[1..]) or is_aside)
}
