// Cuts a phrase at its conjunctions, into the pieces that are read one at a time.
import ./idioms
import ./mentions
import ./predicates { has_verb, is_helper }
import ./protests
import ./questions { Question }
import ./trials
import ./words { Word, starts_subject, text_at }

// A clause, or a part of one, and the word such as "and" that it follows, if any.
pub data Piece { words: List<Word>, link: Text }

// Whether a fragment carries on past this conjunction, as in "anywhere but Oslo", "not drinking and
// driving", "not if I can help it" and "born and bred".
fn runs_on(piece: [Word], link: Str, rest: [Word]) -> Bool {
  if piece is [word] and word.text is "anything" | "anywhere" { return link == "but" }
  if piece is [word] and word.text == "not" { return true }
  if text_at(piece, piece.size - 1) == "born" and text_at(rest, 0) == "bred" { return true }

  at = piece.first_items(3).find_where(word => word.text == "not") else return false
  is_complete = at == piece.size - 1
    or has_verb(piece[..at])
    or (piece.size <= 8 and idioms.idiom_of(piece[at..]) is not none)
  starts_clause = starts_subject(text_at(rest, 0))
    and rest.first_items(4).any(word => predicates.looks_like_verb(word.text))
  not is_complete and (link is "or" | "if" | "unless" or (link == "and" and not starts_clause))
}

fn split_at_conjunctions(phrase: [Word]) -> List<Piece> {
  var pieces = List<Piece>(), start = 0
  for at, word in phrase {
    is_break = word.text is "and" | "or" | "but" | "if" | "unless"
      or (mentions.conjunctions.has(word.text) and starts_subject(text_at(phrase, at + 1)))
      or (word.text == "because" and text_at(phrase, at + 1) is "that" | "there")
    if is_break and not runs_on(phrase[start..at], word.text, phrase[at + 1..]) {
      var piece = Piece { words: phrase[start..at], link: text_at(phrase, start - 1) }

      // "Nothing but teeth" is teeth, and nothing else.
      if text_at(phrase, at - 1) is "nothing" | "anything"
          and word.text == "but"
          and at > start + 1
          and not starts_subject(text_at(phrase, at + 1)) {
        piece.words.push(Word("else"))
      }

      pieces.push(piece)
      start = at + 1
    }
  }

  pieces.push(Piece { words: phrase[start..], link: text_at(phrase, start - 1) })
  pieces.filter(piece => not piece.words.is_empty())
}

// Supplies the comma of "I have a wife not a husband".
fn split_at_contrast(piece: Piece, question: Question) -> List<Piece> {
  at = piece.words.find_where(word => word.text == "not") else return [piece]
  (clause, rest) = (piece.words[..at], piece.words[at..])
  is_contrast = clause.any(word => word.text is "have" | "own")
    and mentions.can_be_in_noun(text_at(clause, at - 1))
    and protests.contrast([], rest, question) is not none
  if not is_contrast { return [piece] }
  [Piece { words: clause, link: piece.link }, Piece { words: rest, link: "" }]
}

// "If" states neither of its sides, and nor does "or", unless it's as in "I have no dog or cat".
// `is_denied` says that the phrase carries on a list like that.
pub fn is_undecided(phrase: [Word], is_denied: Bool) -> Bool {
  is_negated = is_denied or phrase.any(word => word.text is "not" | "no" | "never")
  phrase.any(word => word.text is "if" | "unless") or any at in 0..phrase.size {
    phrase[at].text == "or" and (not is_negated or starts_subject(text_at(phrase, at + 1)))
  }
}

// Whether the words are a yes or a no and nothing more, as "well no" and "no I don't" are.
fn is_yes_or_no(phrase: [Word]) -> Bool {
  if phrase.size > 8 { return false }
  if idioms.after_any(idioms.openers, phrase) is some(rest) and is_yes_or_no(rest) { return true }

  any end in 1..=phrase.size {
    idioms.idiom_of(phrase[..end]) is some(:yes | :no) and phrase[end..].all(word => {
      starts_subject(word.text)
        or predicates.is_tail(word.text)
        or is_helper(word.text)
        or word.text == "not"
    })
  }
}

// Whether the first clause is negative, or challenges her without that, as "I'm single" can.
fn starts_with_denial(phrase: [Word], question: Question) -> Bool {
  clause =
    phrase[..phrase.find_where(word => mentions.conjunctions.has(word.text)) else phrase.size]
  clause.any(word => word.text is "not" | "never" | "no" | "nothing")
    or trials.is_challenge(clause, question)
}

const reasons = idioms.phrase_list("""
  seeing as how, seeing as, seeing that, seeing how, given that, considering that, considering
  """)

// Turns a "seeing as" into "because", if it opens the phrase or follows a yes or a no. So it does a
// "since" or an "as", if that comes between a yes or a no and a denial.
fn with_because(take phrase: List<Word>, question: Question, has_answered: Bool) -> List<Word> {
  if phrase.find_where(word => word.text is "seeing" | "given" | "considering") is some(start)
      and (start == 0 or is_yes_or_no(phrase[..start]))
      and idioms.after_any(reasons, phrase[start..]) is some(reason)
      and (starts_subject(text_at(reason, 0)) or text_at(reason, 0) is "that" | "there") {
    return phrase[..start] + [Word("because")] + reason
  }

  at = phrase.find_where(word => word.text is "since" | "as") else return phrase
  follows_answer = if at == 0 { has_answered } else { is_yes_or_no(phrase[..at]) }
  if follows_answer and starts_with_denial(phrase[at + 1..], question) {
    phrase[at].text = "because"
  }

  phrase
}

// `has_answered` says that the line has had a yes or a no before this phrase.
pub fn split(take phrase: List<Word>, question: Question, has_answered: Bool) -> List<Piece> {
  split_at_conjunctions(with_because(phrase, question, has_answered))
    .flat_map(piece => split_at_contrast(piece, question))
}
