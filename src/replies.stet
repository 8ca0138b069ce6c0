// Reads a whole typed line as a reply to a question. The line is cut into phrases at its
// punctuation, and those into pieces at their conjunctions. A Reader hears each piece in turn, as
// `hear_piece` says, and `read_line` then sums them up.
part replies/challenges, replies/conclusions, replies/grammar, replies/stock_phrases, replies/values

import ./answers
import ./asides
import ./clauses { Listener, Mood }
import ./complements
import ./denials
import ./echoes
import ./facts { Attribute, Fact, Who, conflicts }
import ./guesses { Guesser, Manner }
import ./idioms { Idiom }
import ./lists
import ./memory { Speech }
import ./mentions
import ./nouns
import ./openings
import ./pieces { Piece }
import ./predicates { Predicate, has_verb, is_helper, read_predicate }
import ./protests
import ./questions { Question, YesOrNo }
import ./times
import ./trials
import ./verbs { read_verb }
import ./words { Phrase, Word, starts_subject, text_at }

pub data Reading {
  speech: Speech = Speech {},
  is_understood: Bool = false,  // whether any of it made sense
  is_challenge: Bool = false,   // whether it goes against something that she took for granted
  is_vague: Bool = false,       // whether it disputes gossip without saying which part
  is_shrug: Bool = false,
  is_confession: Bool = false,
  asks_back: Bool = false,
  unheard: List<Text> = [],  // the parts that made no sense
}

// What lasts only to the end of the sentence that's being read.
data Sentence {
  mood: Mood = :stating,                    // so that "maybe" covers all that follows it
  opening_time: List<Word> = [],            // the "last year" of "Last year, I bit a swan"
  clause_before: (Who, Predicate)? = none,  // the last one in the earlier sentences
}

type Reader {
  listener: Listener,
  reading: Reading = Reading {},
  sentence: Sentence = Sentence {},
  idioms_heard: Set<Idiom> = Set(),
  short_answer: Fact? = none,  // what the first "yes" or "no" came to
  has_bare_word: Bool = false,  // whether there's been one, such as "Theo", that she doesn't expect
  has_lost_job: Bool = false,  // whether she asked for one, and got the like of "pulling teeth"
  has_lost_denial: Bool = false,  // whether a fragment that begins with "not" made no sense
  has_unread_protest: Bool = false,  // whether nothing was made of some "not" or "never"
  disputed: Fact? = none,  // the past that she took for granted, if it's been called a lie
}

// Notes that some of the line made sense, whether or not it said anything.
fn Reader.understand(edit self) { @reading.is_understood = true }

// Whether the last clause is in this sentence. One that only repeats the clause before the sentence
// can't be told from it, and doesn't count.
fn Reader.has_clause_in_sentence(self) -> Bool { @listener.last_clause != @sentence.clause_before }

// A question of yours states nothing, whatever the mood of its sentence.
fn Reader.mood(self, is_question: Bool) -> Mood {
  if is_question { :hedging } else { @sentence.mood }
}

fn Reader.leave_unread(edit self, piece: [Word]) {
  if piece.any(word => word.text is "not" | "never") { @has_unread_protest = true }
}

fn Reader.lose(edit self, piece: [Word]) {
  @leave_unread(piece)
  @reading.unheard.push(words.typed_text(piece).replace(" 's", "'s"))
  if piece[0].text == "not" { @has_lost_denial = true }
}

// Grammar comes last, since it would make a fact of almost anything, even "I don't know".
fn Reader.hear_piece(edit self, piece: Piece, is_question: Bool) {
  time = replace(edit @sentence.opening_time, [])

  // A stock phrase can start as a lead-in does ("no idea", "I think so"), or can follow any number
  // of them ("oh well no idea"). So she looks for one before she takes off each lead-in.
  var rest = piece.words[..]
  loop {
    if rest.is_empty() { return @understand() }
    if @hear_stock_phrase(rest, piece.link, is_question) { return }

    size = @hear_lead_in(rest, piece.link, is_question)
    if size == 0 { break }
    rest = rest[size..]
  }

  // All that follows works out who's meant, which is slow in a long chain of owners.
  if mentions.has_long_chain(rest) { return @lose(rest) }

  // By its grammar, "that was my brother" is small talk, and "not married" is a fact.
  if @hear_scapegoat(rest, is_question) { return }
  if rest[0].text == "not" { return @hear_not_fragment(rest, is_question) }

  @hear_by_grammar(time, rest, piece.link, is_question)
}

// Whether the line so far has a yes or a no, or a short answer such as "I don't".
fn Reader.has_answered(self) -> Bool {
  @idioms_heard.any(idiom => idiom is :yes | :no | :untrue)
    or (@listener.last_clause is some((_, predicate)) and predicate.verb == "")
}

// `link` is the "and" or "or" of the list that the phrase would carry on, if any.
fn Reader.hear_phrase(edit self, phrase: Phrase, link: Str) {
  var said = copy phrase.words, is_denied = false

  // The comma of "dogs, cats and goats" stands for an "and".
  if link != ""
      and @has_clause_in_sentence()
      and @listener.last_clause is some((_, earlier))
      and lists.is_open(earlier) {
    if said[0].text != link { said.insert(0, Word(link)) }
    is_denied = lists.is_denied(earlier)
  }

  if pieces.is_undecided(said, is_denied) { @sentence.mood = :hedging }
  for piece in pieces.split(said, @listener.question, @has_answered()) {
    @hear_piece(piece, phrase.is_question)
  }

  if phrase.ends_sentence {
    @sentence = Sentence { clause_before: @listener.last_clause }
  }
}

fn hear_line(line: Str, question: Question, beliefs: [Fact], guesser: Guesser) -> Reader {
  var reader = Reader { listener: Listener(question, beliefs, guesser) }
  phrases = words.phrases(line)
  for at, link in lists.links(phrases) { reader.hear_phrase(phrases[at], link) }
  reader
}

// Hears the line, and hears it again if only a guess can answer her.
fn hear_with_best_guess(line: Str, question: Question, beliefs: [Fact]) -> Reader {
  first = hear_line(line, question, beliefs, Guesser())
  guesser = first.listener.guesser.for_second_reading() else return first
  if first.listener.has_answer() { first } else { hear_line(line, question, beliefs, guesser) }
}

fn read_line(line: Str, question: Question, beliefs: [Fact]) -> Reading {
  var reader = hear_with_best_guess(line, question, beliefs)

  // "That's a lie", and a no to her query, depend on the rest of the line, so they come now.
  if not reader.settle_dispute() { return Reading { is_vague: true } }
  is_news_settled = question.kind is :query(news) and reader.settle_news(news)
  reading = reader.sum_up()

  // "My husband?" is small talk, but "What husband?" isn't. Her own words can have a "not" in them,
  // so this comes before the tests of what was missed.
  if not (reading.is_challenge or is_news_settled) and echoes.is_echo(line, question) {
    return Reading { is_understood: true, asks_back: reading.asks_back }
  }

  if reader.has_lost_the_point(reading)
      or reader.may_have_missed_protest(reading, is_news_settled) {
    return Reading {}
  }

  reading
}

// `beliefs` says whom a name belongs to, and what needs no introduction.
pub fn read_reply(line: Str, question: Question, beliefs: [Fact]) -> Reading {
  reading = read_line(line, question, beliefs)
  premise = question.premise() else return reading
  if reading.is_challenge or not beliefs.any(fact => conflicts(fact, premise)) { return reading }

  // What's really so only helps to read a challenge. Any other line is read as it would be if the
  // check were honest, so that the way she takes it can't give a trick away.
  read_line(line, question, beliefs.filter(fact => not conflicts(fact, premise)))
}
