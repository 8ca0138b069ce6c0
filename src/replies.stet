// Reads a whole typed line as a reply to a question.
import ./answers
import ./asides
import ./clauses { Listener, Mood }
import ./complements
import ./denials
import ./echoes
import ./facts { Attribute, Fact, Who, conflicts }
import ./guesses { Guesser, Manner }
import ./idioms { Idiom }
import ./lists
import ./memory { Speech }
import ./mentions
import ./nouns
import ./openings
import ./pieces { Piece }
import ./predicates { Predicate, has_verb, is_helper, read_predicate }
import ./protests
import ./questions { Question, YesOrNo }
import ./times
import ./trials
import ./verbs { read_verb }
import ./words { Phrase, Word, starts_subject, text_at }

pub data Reading {
  speech: Speech = Speech {},
  is_understood: Bool = false,  // whether any of it made sense
  is_challenge: Bool = false,   // whether it goes against something that she took for granted
  is_vague: Bool = false,       // whether it disputes gossip without saying which part
  is_shrug: Bool = false,
  is_confession: Bool = false,
  asks_back: Bool = false,
  unheard: List<Text> = [],  // the parts that made no sense
}

// What lasts only to the end of the sentence that's being read.
data Sentence {
  mood: Mood = :stating,                    // so that "maybe" covers all that follows it
  opening_time: List<Word> = [],            // the "last year" of "Last year, I bit a swan"
  clause_before: (Who, Predicate)? = none,  // the last one in the earlier sentences
}

type Reader {
  listener: Listener,
  reading: Reading = Reading {},
  sentence: Sentence = Sentence {},
  idioms_heard: Set<Idiom> = Set(),
  short_answer: Fact? = none,  // what the first "yes" or "no" came to
  has_bare_word: Bool = false,  // whether there's been one, such as "Theo", that she doesn't expect
  has_lost_job: Bool = false,  // whether she asked for one, and got the like of "pulling teeth"
  has_lost_denial: Bool = false,  // whether a fragment that begins with "not" made no sense
  has_unread_protest: Bool = false,  // whether nothing was made of some "not" or "never"
  disputed: Fact? = none,  // the past that she took for granted, if it's been called a lie
}

// Notes that some of the line made sense, whether or not it said anything.
fn Reader.understand(edit self) { @reading.is_understood = true }

// Whether the last clause is in this sentence. One that only repeats the clause before the sentence
// can't be told from it, and doesn't count.
fn Reader.has_clause_in_sentence(self) -> Bool { @listener.last_clause != @sentence.clause_before }

// A question of yours states nothing, whatever the mood of its sentence.
fn Reader.mood(self, is_question: Bool) -> Mood {
  if is_question { :hedging } else { @sentence.mood }
}

fn Reader.deny_ever(edit self, fact: Fact) {
  @listener.state(fact.at(:before).opposite())
  @listener.state(fact.at(:now).opposite())
}

fn Reader.hear_idiom(edit self, idiom: Idiom) {
  @understand()
  @idioms_heard.add(idiom)
  if idiom == :confession { @reading.is_confession = true }
  if idiom == :shrug or (idiom is :no | :untrue and @listener.question.asks is :anything) {
    @reading.is_shrug = true
  }

  if idiom is :untrue | :never_happened and copy @listener.question.premise() is some(premise) {
    return @listener.state(premise.opposite())
  }

  if idiom == :untrue {
    @disputed = @listener.question.assumptions.first_where(fact => fact.time == :before)
  }

  choice = @listener.yes_or_no() else return

  // After "You once smoked?", these say that you did.
  if @listener.question.queries_past() and idiom is :has_ended | :long_ago {
    @listener.state(choice.topic.at(:before))
    if idiom == :has_ended { @listener.state(choice.topic.opposite()) }
    return
  }

  ongoing = Fact { ..choice.yes, holds: true }
  answer = match idiom {
    :yes => choice.yes
    :no | :untrue => choice.yes.opposite()
    :goes_on => ongoing
    :has_ended | :long_ago => ongoing.opposite()
    :never_happened => return @deny_ever(choice.topic)
    :shrug | :confession | :chatter => return
  }

  // After "Has he stopped?", "no, not anymore" says that he has.
  if @short_answer is none or (idiom is :has_ended | :long_ago and not choice.yes.holds) {
    @short_answer = answer
  }
}

// Whether a fragment is still about her question, which it isn't in "I smoke, but not often".
fn Reader.is_on_topic(self, piece: [Word], choice: YesOrNo) -> Bool {
  (who, predicate) = @listener.last_clause else return true
  who == choice.topic.who
    and (predicate.verb is "" | "stop" | "quit" | "give" | "retire" | "start"
      or predicate.verb == choice.topic.verb
      or predicate.verb == choice.yes.verb
      or piece.any(word => read_verb(word.text).base == choice.yes.verb))
}

// Reads "no regrets", "not completely" or "not since the crash".
fn Reader.hear_denial(edit self, piece: [Word], mood: Mood) -> Bool {
  choice = @listener.yes_or_no() else return false
  idiom = denials.meaning(piece, @listener.question) else return false
  if mood == :hedging or not @is_on_topic(piece, choice) { return false }

  // "Not since my wife left" supposes a wife, but "my accident" is nothing that you have.
  if piece.any(word => nouns.is_being(nouns.noun_key(word.text))) {
    event = Predicate { verb: read_verb(piece[piece.size - 1].text).base, is_past: true }
    _ = @listener.hear_possessives(piece, event)
  }

  // It outweighs an earlier "yes" or "he stopped", unless it only softens it, as in "yes, but not
  // completely" after "Do you regret it?".
  if idiom != :no or not choice.yes.holds { @short_answer = none }
  @hear_idiom(idiom)
  if @short_answer is some(answer) { @listener.overrule(answer) }
  true
}

// Whether the words name the fact, as "brother" and "racing" can.
fn picks_out(phrase: [Word], fact: Fact) -> Bool {
  (key, verb) = (nouns.object_key(phrase), read_verb(text_at(phrase, 0)))
  fact.holds
    and ((key != "" and key == fact.object) or (verb.form == :gerund and verb.base == fact.verb))
}

// Reads "what brother?", "what racing?" or "who's Theo?".
fn Reader.hear_challenge(edit self, piece: [Word]) -> Bool {
  rest = idioms.after_any(idioms.challenges, piece) else return false
  if rest.is_empty() or rest.size > 3 { return false }

  // At a query, "no smoking" is left to be an answer, and "what a llama" to be small talk.
  if @listener.question.kind is :query(news)
      and picks_out(rest, news)
      and piece[0].text != "no"
      and rest[0].text is not "a" | "an" {
    @hear_idiom(:no)
    return true
  }

  target =
    @listener.question.assumptions.first_where(fact => picks_out(rest, fact)) else return false
  is_about_now = target.verb == "be called" or @listener.question.premise() == target
  if is_about_now { @listener.state(target.opposite()) } else { @deny_ever(target) }
  @understand()
  true
}

// Reads "that was my brother" or "you mean my wife", where she has it from Maud.
fn Reader.hear_scapegoat(edit self, piece: [Word], is_question: Bool) -> Bool {
  if @sentence.mood == :hedging { return false }

  other =
    protests.scapegoat(piece, is_question, @listener.question, @listener.cast) else return false
  if (@listener.question.subject(), other.who) is ([spouse], [noun]) and protests.is_partner(noun) {
    for fact in other.assumed { @listener.state(fact) }
    @listener.state(nouns.having([], spouse).opposite())
    @understand()
  } else {
    @listener.assume_all(other.assumed, Predicate {})
    @hear_idiom(:untrue)
  }

  true
}

// Reads the "not a husband" of "I have a wife, not a husband", if her question assumes one.
fn Reader.hear_contrast(edit self, piece: [Word]) -> Bool {
  (who, predicate) = @listener.last_clause else return false
  if predicate.verb is not "have" | "own" or predicate.is_hedged { return false }

  @listener.state(protests.contrast(who, piece, @listener.question) else return false)
  true
}

// "She" is Maud too, unless you've spoken of somebody since.
fn Reader.blames_maud(self, piece: [Word]) -> Bool {
  is_last_named = @listener.cast.recent.size == 1
  @listener.question.kind is :gossip
    and (idioms.blames(piece, "maud") or (is_last_named and idioms.blames(piece, "she")))
}

// Whether it's the verb of "he cheats and lies", and not the protest of "He never did. Lies!".
fn Reader.is_verb_lies(self, piece: [Word], is_joined: Bool) -> Bool {
  (who, earlier) = @listener.last_clause else return false
  is_in_list = @has_clause_in_sentence() and not earlier.is_negated
  piece.first_where(word => not predicates.is_adverb(word.text))?.text == "lies"
    and not who.is_empty()
    and (is_joined or is_in_list)
}

// After "Are you glad that your ferret howls?", "it doesn't" is about the ferret, and isn't a no.
fn Reader.is_about_pet(self, piece: [Word]) -> Bool {
  @listener.question.kind is :glad_check(_)
    and words.plain_text(piece) is "it does" | "it does not"
    and @listener.cast.read_mention(piece) is not none
}

fn Reader.idiom_of(self, piece: [Word], is_joined: Bool) -> Idiom? {
  if @is_verb_lies(piece, is_joined) or @is_about_pet(piece) { return none }

  // "Every day I knit" says more than how often.
  if piece[0].text is "every" | "only" and openings.in_order(piece, @listener.cast) is not none {
    return none
  }

  // After "You don't ski?", "never" agrees with her.
  if @listener.question.kind is :query(news)
      and not news.holds
      and words.plain_text(piece) == "never" {
    return :yes
  }

  if @blames_maud(piece) { :untrue } else { idioms.idiom_of(piece) }
}

// Whether it says something of somebody, as "Theo races" does and "my brother Theo" doesn't.
fn Reader.is_sentence(self, piece: [Word]) -> Bool {
  subject = @listener.cast.read_mention(piece) else return false
  if words.plain_text(piece.last_items(2)) is "his name" | "her name" | "the name" { return false }
  next = piece[subject.size..].first_where(word => not predicates.is_adverb(word.text))
  piece[0].text is "i" | "we" | "they"
    or (next is some(word) and predicates.looks_like_verb(word.text))
}

// Reads a short answer that has in it the name, town or job that she expects.
fn Reader.hear_expected(edit self, answer: [Word]) -> Bool {
  known = copy @listener.expected else return false

  // "Oslo, Pellwick is too far" gives Oslo, but "Easy, Pellwick is home" doesn't give Easy.
  is_remark = answer.any(word => is_helper(word.text))
    and text_at(answer, answer.size - 1) is not "home" | "name"
  is_aside = @has_bare_word and (@sentence.mood == :hedging or is_remark)
  if is_aside or @is_sentence(answer) or not answers.gives(answer, known) { return false }

  // "With my llama" supposes a llama, but "my Theo" doesn't suppose a theo.
  for part in answer.split_where(word => nouns.detail_starters.has(word.text)) {
    if not answers.gives(part, known) { _ = @listener.hear_possessives(part) }
  }

  @listener.state(known, @sentence.mood)
  true
}

// Whether it has the name, town or job that her check assumes.
fn Reader.repeats_premise(self, piece: [Word]) -> Bool {
  premise = @listener.question.premise() else return false
  @listener.question.is_after(premise) and answers.gives(piece, premise)
}

// Reads the "Oslo" of "You mean Oslo", which is neither what she said nor what she has.
fn Reader.hear_other_value(edit self, piece: [Word], is_question: Bool) -> Bool {
  known = copy @listener.expected else return false
  answer = answers.without_fillers(predicates.without_tail(piece))
  if answers.is_clause(answer) or answer.size > 4 or idioms.idiom_of(answer) is not none {
    return false
  }

  if @repeats_premise(answer) or answers.gives(answer, known) { return false }

  // Neither "You mean generally?" nor "You mean the two of us" offers a town.
  is_one_word = not nouns.object_key(answer).has(' ')
  looks_right = answer.any(word => word.is_capitalized() or nouns.jobs.has(word.text))
  if not (looks_right or (is_one_word and not is_question)) { return false }

  attribute = Attribute.all.first_where(each => each.verb == known.verb) else panic("no attribute")
  @listener.state(
    complements.value_of(known.who, attribute, answer) else return false,
    @sentence.mood,
  )
  true
}

// At a trick, the right name, town or job counts by itself, though she didn't ask for one.
fn Reader.hear_truth(edit self, said: [Word], truth: Fact) -> Bool {
  if @hear_expected(said) { return true }

  // "Conrad is coming" gives his name, and goes on to say more.
  if truth.verb == "be called" and answers.gives(said.first_items(1), truth) {
    @listener.state(truth, @sentence.mood)
  }

  false
}

// Reads "can't quite remember" or "somewhere nice".
fn Reader.hear_evasion(edit self, said: [Word]) -> Bool {
  // It's you who can't remember, whomever she asked about.
  if text_at(said, 0) is "can" | "do"
      and text_at(said, 1) == "not"
      and read_predicate(said).verb is "remember" | "recall" | "know" | "say" {
    @hear_idiom(:shrug)
    return true
  }

  if not answers.is_evasion(said) { return false }
  _ = @listener.hear_possessives(said)
  true
}

fn Reader.hear_guess(edit self, said: [Word], is_announced: Bool, is_asked: Bool) -> Bool {
  manner = Manner { is_announced, is_asked, is_hedged: @sentence.mood == :hedging }
  guess =
    guesses.from_bare_words(said, manner, @listener.question, @listener.expected) else return false
  is_first = not replace(edit @has_bare_word, true) and @listener.last_clause is none
  if @listener.takes_guess(guess) {
    @listener.state(guess.value, @sentence.mood)
    return true
  }

  // The first word of "Easy, Pellwick" only leads up to the answer, so it isn't lost.
  is_first and @listener.expected is not none and not has_verb(said)
}

// Reads a bare answer to "what?" or "where?", or one that gives the truth behind a trick. Almost
// any word can be guessed to be one, so guessing comes last.
fn Reader.hear_value(edit self, piece: [Word], link: Str, is_question: Bool) -> Bool {
  // An "or" that doesn't hedge carries on a denial, as in "not Oslo or Bergen".
  if link == "or" and @sentence.mood == :stating { return false }

  is_announced = text_at(piece, 0) is "it" | "that" and text_at(piece, 1) is "is" | "'s"
  said = piece[if is_announced { 2 } else { 0 }..]
  if @listener.truth_behind_trick() is some(truth) { return @hear_truth(said, truth) }

  // These two can't be mistaken, so they count anywhere in the line.
  :which(who, attribute) = copy @listener.question.asks else return false
  if @hear_expected(said) or @hear_evasion(said) { return true }

  // Other words count only where an answer is still due.
  is_in_list =
    @listener.last_clause is some((_, earlier)) and lists.carries_on(earlier, piece, link)
  if is_in_list or @listener.has_answer() { return false }

  // A guess would make a job of "pulling teeth", or of what follows it, or of "retired dentist".
  if attribute == :job {
    if guesses.is_activity(said) {
      @lose(piece)
      @has_lost_job = true
      return true
    }

    if @has_lost_job { return false }
    if guesses.described_job(said) is some(complement) {
      return @listener.hear_predicate(who, Predicate { verb: "be", complement }, @sentence.mood)
    }
  }

  @hear_guess(said, is_announced, is_asked: is_question)
}

// Reads a question of yours. It states nothing, but may take plenty for granted.
fn Reader.hear_question(edit self, piece: [Word]) -> Bool {
  is_open = text_at(piece, 0) is "what" | "who" | "where" | "when" | "why" | "how" | "which"
  rest = piece[if is_open { 1 } else { 0 }..]
  skipped = if text_at(rest, 1) == "not" { 2 } else { 1 }
  is_inverted = is_helper(text_at(rest, 0))
    and (starts_subject(text_at(rest, skipped)) or text_at(rest, skipped) == "you")
  if rest.is_empty() or not (is_open or is_inverted) or times.is_time(piece) { return false }

  @reading.asks_back = true
  if is_inverted and @listener.cast.read_mention(rest[skipped..]) is some(subject) {
    end = skipped + subject.size
    _ = @listener.hear_clause(rest[skipped..end] + rest[..skipped] + rest[end..], :hedging)
  } else {
    _ = @listener.hear_possessives(piece)
  }

  true
}

// Reads "you know I smoke" or "how did you know that I smoke?".
fn Reader.hear_reminder(edit self, piece: [Word]) -> Bool {
  at = piece.find_where(word => word.text is "know" | "remember") else return false
  if text_at(piece, at - 1) != "you" { return false }
  clause = piece[at + if text_at(piece, at + 1) == "that" { 2 } else { 1 }..]
  @listener.hear_clause(clause, :assuming) is not none
}

// The "one" of "never one bit" is no verb, though "bit" could be. And when she asks for a name, the
// "Mr" of "no longer Mr Bites" is likelier to be part of that.
fn Reader.is_main_verb(self, word: Str, piece: [Word]) -> Bool {
  can_be_guessed = mentions.can_be_in_noun(word) and @listener.question.asks is not :which(_, _)
  has_verb(piece) and (read_verb(word).is_listed or can_be_guessed)
}

// Whom a reply with no subject is about. It's whoever she asked about, unless it would be a
// challenge if it were about you, as "never been married" is.
fn unsaid_subject(piece: [Word], question: Question) -> Who {
  if piece[0].text is "does" | "has" | "is" { return question.subject() }

  stated = trials.as_predicate([], piece, question)
  is_challenge = stated.any(fact => not fact.holds and question.is_challenged_by(fact))
  if is_challenge { [] } else { question.subject() }
}

// Reads a piece with no subject, such as "never raced", or "a cat" after "I have a dog and".
fn Reader.hear_remnant(edit self, piece: [Word], link: Str, mood: Mood) -> Bool {
  (first, verb, is_joined) = (piece[0].text, read_verb(piece[0].text), link != "")
  last_clause = copy @listener.last_clause
  if last_clause is some((subject, earlier)) and earlier.with_verb(piece, link) is some(shared) {
    return @listener.hear_predicate(subject, shared, mood)
  }

  starts_predicate = predicates.is_adverb(first)
    or is_helper(first)
    or (first == "no" and text_at(piece, 1) == "longer")
    or (verb.is_listed
      and text_at(piece, 1) is not "called" | "named"
      and (verb.form != :plain or is_joined or first is "love" | "hate" | "quit"))
  if starts_predicate {
    predicate = read_predicate(piece)
    who = if last_clause is some((subject, _)) {
      subject
    } else {
      unsaid_subject(piece, @listener.question)
    }

    // By itself, "barely" is neither a yes nor a no.
    is_bare = predicate.verb == "" and predicate.helper == ""
    if is_bare and piece.any(word => word.text is "barely" | "scarcely") { return false }
    if predicate.verb != "" and not @is_main_verb(predicate.verb, piece) { return false }
    if not @listener.hear_predicate(who, predicate, mood) { return false }
    @listener.assume_all(questions.existence(who), predicate)
    return true
  }

  (who, predicate) = last_clause else return false
  if not lists.is_next_item(predicate, piece, link, @has_clause_in_sentence()) { return false }
  object = lists.as_object(predicate, piece, link, @listener.cast) else return false
  @listener.hear_predicate(who, predicate.with_object(object, link), mood)
}

// Whether it opens with a "no" that belongs to the next word, and isn't an answer, as in "no
// worries", "a dog and no cat" or, when she asks for one, "no name".
fn Reader.is_bound_no(self, piece: [Word], is_joined: Bool) -> Bool {
  [first, next, ..] = piece else return false
  if next.text is "longer" | "one" { return true }
  if first.text != "no" or not mentions.can_be_in_noun(next.text) { return false }

  verb = read_verb(next.text)
  (verb.is_listed and verb.form is :third_person | :gerund)
    or (is_joined and @listener.last_clause is not none)
    or (@listener.question.asks is :which(_, _) and not next.is_capitalized())
}

fn Reader.leave_unread(edit self, piece: [Word]) {
  if piece.any(word => word.text is "not" | "never") { @has_unread_protest = true }
}

fn Reader.lose(edit self, piece: [Word]) {
  @leave_unread(piece)
  @reading.unheard.push(words.typed_text(piece).replace(" 's", "'s"))
  if piece[0].text == "not" { @has_lost_denial = true }
}

// A denial that isn't read as a challenge may still be meant as one, as in "I told you I never
// did", so that's left to go unread.
fn is_stray_denial(clause: [Word], question: Question) -> Bool {
  clause.any(word => word.text is "not" | "never") and not trials.is_challenge(clause, question)
}

// Reads "Not Saltby" or "I never said that", at a check or a query.
fn Reader.hear_protest(edit self, piece: [Word], is_question: Bool) -> Bool {
  // "Not Saltby?" only asks.
  is_doubtful = @sentence.mood == :hedging or (is_question and piece[0].text == "not")
  if is_doubtful or not protests.denies_premise_or_news(piece, @listener.question) { return false }

  if protests.admits_invention(piece) { @short_answer = none }  // "Yes, but I made it up"
  @hear_idiom(:untrue)
  true
}

// Reads words that mean something as a whole, and returns whether they did. The exact phrases come
// first, since the looser patterns after them would take "not anymore" or "no way" apart.
fn Reader.hear_stock_phrase(edit self, piece: [Word], link: Str, is_question: Bool) -> Bool {
  // These only ask her to say it again, as she does when she hasn't understood.
  if piece is [word] and word.text is "what" | "pardon" | "eh" | "huh" { return true }

  if piece.size <= 8 and @idiom_of(piece, link != "") is some(idiom) {
    @hear_idiom(if @sentence.mood == :hedging { :shrug } else { idiom })
    return true
  }

  @hear_challenge(piece)
    or @hear_protest(piece, is_question)
    or @hear_denial(piece, @mood(is_question))
}

// Reads a "well", a "you mean", a "maybe" or a "yes" that only leads into the rest, and returns how
// many words that used. It's 0 if there's none.
fn Reader.hear_lead_in(edit self, piece: [Word], link: Str, is_question: Bool) -> Int {
  if idioms.after_any(idioms.openers, piece) is some(rest) { return piece.size - rest.size }

  if @listener.question.is_check() {
    if idioms.after_any(idioms.you_mean, piece) is some(rest) {
      return if @hear_other_value(rest, is_question) { piece.size } else { piece.size - rest.size }
    }

    if idioms.after_any(idioms.i_told_you, piece) is some(rest)
        and not is_stray_denial(rest, @listener.question) {
      return piece.size - rest.size
    }
  }

  if idioms.after_any(idioms.hedges, piece) is some(rest) {
    @hear_idiom(:shrug)
    @sentence.mood = :hedging
    return piece.size - rest.size
  }

  first = piece[0].text
  is_answer = first is "yes" | "yeah" | "yep" | "yup" | "no" | "nope" | "nah"
  if not is_answer or @is_bound_no(piece, link != "") { return 0 }
  @hear_idiom(if first.starts_with("y") { :yes } else { :no })
  1
}

// A "not ..." that's no stock phrase is a contrast, or else it's lost.
fn Reader.hear_not_fragment(edit self, piece: [Word], is_question: Bool) {
  if @mood(is_question) == :stating and @hear_contrast(piece) { return }

  // The hedge of "probably not" has said it all.
  if piece.size > 1 or not @reading.is_shrug { @lose(piece) }
}

// How far the grammar got with some words.
type Parse =
  | made_sense
  | came_to_nothing  // It's a clause, but no fact came of it, as with "I never touched it".
  | failed

// Each reading here would misread the words of those above it. As a plain clause, "you know I
// smoke" would state nothing, and as a bare answer, "which one" would be a name.
fn Reader.parse(edit self, clause: [Word], link: Str, is_question: Bool) -> Parse {
  blank_count = @listener.blank_count
  if @hear_reminder(clause) or @hear_question(clause) or @hear_value(clause, link, is_question) {
    return :made_sense
  }

  mood = @mood(is_question)
  if @listener.hear_clause(clause, mood) is none and not @hear_remnant(clause, link, mood) {
    return :failed
  }

  if @listener.blank_count > blank_count { :came_to_nothing } else { :made_sense }
}

// Whether words that she can't parse are small talk. Any "my llama" in them counts even if not.
fn Reader.hear_small_talk(edit self, piece: [Word], is_question: Bool) -> Bool {
  (@listener.hear_possessives(piece) or asides.is_small_talk(piece) or @repeats_premise(piece))
    and (is_question or not asides.is_statement(piece))
}

// Reads the words by their grammar, or notes them as lost. `time` is any that came just before
// them.
fn Reader.hear_by_grammar(edit self, time: [Word], piece: [Word], link: Str, is_question: Bool) {
  opens_clause = link != "" or not @has_clause_in_sentence()
  if times.is_time(piece) and opens_clause and not is_question { @sentence.opening_time = piece }
  clause = openings.in_order(time + piece, @listener.cast)
    else openings.in_order(piece, @listener.cast)
    else copy piece

  blank_count = @listener.blank_count
  parse = @parse(clause, link, is_question)

  // Even a question that makes sense can have a clause in it that came to nothing.
  if parse == :failed or @listener.blank_count > blank_count { @leave_unread(piece) }

  makes_sense = match parse {
    :made_sense => true
    :came_to_nothing =>
      is_question or (@listener.last_clause is some((_, predicate)) and asides.is_idle(predicate))
    :failed => @hear_small_talk(piece, is_question)
  }

  if makes_sense { @understand() } else { @lose(piece) }
}

// Grammar comes last, since it would make a fact of almost anything, even "I don't know".
fn Reader.hear_piece(edit self, piece: Piece, is_question: Bool) {
  time = replace(edit @sentence.opening_time, [])

  // A stock phrase can start as a lead-in does ("no idea", "I think so"), or can follow any number
  // of them ("oh well no idea"). So she looks for one before she takes off each lead-in.
  var rest = piece.words[..]
  loop {
    if rest.is_empty() { return @understand() }
    if @hear_stock_phrase(rest, piece.link, is_question) { return }

    size = @hear_lead_in(rest, piece.link, is_question)
    if size == 0 { break }
    rest = rest[size..]
  }

  // All that follows works out who's meant, which is slow in a long chain of owners.
  if mentions.has_long_chain(rest) { return @lose(rest) }

  // By its grammar, "that was my brother" is small talk, and "not married" is a fact.
  if @hear_scapegoat(rest, is_question) { return }
  if rest[0].text == "not" { return @hear_not_fragment(rest, is_question) }

  @hear_by_grammar(time, rest, piece.link, is_question)
}

// Whether the line so far has a yes or a no, or a short answer such as "I don't".
fn Reader.has_answered(self) -> Bool {
  @idioms_heard.any(idiom => idiom is :yes | :no | :untrue)
    or (@listener.last_clause is some((_, predicate)) and predicate.verb == "")
}

// `link` is the "and" or "or" of the list that the phrase would carry on, if any.
fn Reader.hear_phrase(edit self, phrase: Phrase, link: Str) {
  var said = copy phrase.words, is_denied = false

  // The comma of "dogs, cats and goats" stands for an "and".
  if link != ""
      and @has_clause_in_sentence()
      and @listener.last_clause is some((_, earlier))
      and lists.is_open(earlier) {
    if said[0].text != link { said.insert(0, Word(link)) }
    is_denied = lists.is_denied(earlier)
  }

  if pieces.is_undecided(said, is_denied) { @sentence.mood = :hedging }
  for piece in pieces.split(said, @listener.question, @has_answered()) {
    @hear_piece(piece, phrase.is_question)
  }

  if phrase.ends_sentence {
    @sentence = Sentence { clause_before: @listener.last_clause }
  }
}

fn hear_line(line: Str, question: Question, beliefs: [Fact], guesser: Guesser) -> Reader {
  var reader = Reader { listener: Listener(question, beliefs, guesser) }
  phrases = words.phrases(line)
  for at, link in lists.links(phrases) { reader.hear_phrase(phrases[at], link) }
  reader
}

// Hears the line, and hears it again if only a guess can answer her.
fn hear_with_best_guess(line: Str, question: Question, beliefs: [Fact]) -> Reader {
  first = hear_line(line, question, beliefs, Guesser())
  guesser = first.listener.guesser.for_second_reading() else return first
  if first.listener.has_answer() { first } else { hear_line(line, question, beliefs, guesser) }
}

// Whether the rest of the line shows what "that's a lie" meant, by naming the false part, or by
// granting the past as "he stopped" does.
fn Reader.explains_dispute(self, past: Fact) -> Bool {
  @listener.speech().facts().any(fact => {
    @listener.question.is_challenged_by(fact) or fact.at(:before).implies(past)
  })
}

// Turns any "that's a lie" into a denial. Returns false if there's no telling which part it denies.
fn Reader.settle_dispute(edit self) -> Bool {
  past = copy @disputed else return true
  if @explains_dispute(past) { return true }
  if @listener.question.kind is :gossip and @listener.question.assumptions.size > 1 { return false }

  @deny_ever(past)
  true
}

// Finishes a reply to her query, and returns whether it confirms or denies the news.
fn Reader.settle_news(edit self, news: Fact) -> Bool {
  if @short_answer is none and @listener.has_said_no { @short_answer = news.opposite() }
  answer = copy @short_answer else return @listener.settles(news)
  @listener.drop_repeats_against(answer)
  true
}

// "I love it, but it's Pellwick" mustn't leave you liking life in Saltby.
fn drop_answer_on_false_premise(edit stated: List<Fact>, said: [Fact], question: Question) {
  if question.premise() is some(premise)
      and said.any(fact => conflicts(fact, premise))
      and question.asks is :whether(choice)
      and choice.yes.who.is_empty() {
    stated.retain(fact => Fact { ..fact, holds: true, wording: choice.yes.wording } != choice.yes)
  }
}

// Puts together all that the line's pieces came to.
fn Reader.sum_up(self) -> Reading {
  var speech = @listener.speech()
  said = speech.facts()
  is_challenge = said.any(fact => @listener.question.is_challenged_by(fact))
  drop_answer_on_false_premise(edit speech.stated, said, @listener.question)

  // The "no" of "no, he never raced" belongs to the challenge, and that of "no, he stopped" is
  // explained by what follows it.
  if @short_answer is some(answer)
      and not is_challenge
      and not said.any(fact => conflicts(fact, answer) or fact == answer) {
    speech.stated.insert(0, answer)
  }

  // Words that were lost may still have taken something for granted.
  is_understood = @reading.is_understood or not said.is_empty()
  Reading { ..@reading, speech, is_challenge, is_understood }
}

// Catching only the "dear" of "not on your life, dear" isn't catching the line.
fn Reader.has_lost_the_point(self, reading: Reading) -> Bool {
  (@has_lost_denial or @has_lost_job)
    and reading.speech.facts().is_empty()
    and not (reading.is_shrug or reading.is_confession)
}

fn Reader.says_yes(self, reading: Reading) -> Bool {
  if @idioms_heard.has(:yes) { return true }

  choice = @listener.yes_or_no() else return false
  reading.speech.stated.any(fact => fact.implies(choice.yes))
}

// What went unread may have been a protest. Then the rest mustn't pass for accepting what she
// assumed, or for standing by a queried reply, unless it leaves no doubt.
fn Reader.may_have_missed_protest(self, reading: Reading, is_news_settled: Bool) -> Bool {
  @has_unread_protest and match @listener.question.kind {
    :ordinary => false
    :gossip | :check(_) | :glad_check(_) => not (reading.is_challenge or @says_yes(reading))
    :query(_) => not is_news_settled
  }
}

fn read_line(line: Str, question: Question, beliefs: [Fact]) -> Reading {
  var reader = hear_with_best_guess(line, question, beliefs)

  // "That's a lie", and a no to her query, depend on the rest of the line, so they've waited for
  // it.
  if not reader.settle_dispute() { return Reading { is_vague: true } }
  is_news_settled = question.kind is :query(news) and reader.settle_news(news)
  reading = reader.sum_up()

  // "My husband?" is small talk, but "What husband?" isn't. Her own words can have a "not" in them,
  // so this comes before the tests of what was missed.
  if not (reading.is_challenge or is_news_settled) and echoes.is_echo(line, question) {
    return Reading { is_understood: true, asks_back: reading.asks_back }
  }

  if reader.has_lost_the_point(reading)
      or reader.may_have_missed_protest(reading, is_news_settled) {
    return Reading {}
  }

  reading
}

// `beliefs` says whom a name belongs to, and what needs no introduction.
pub fn read_reply(line: Str, question: Question, beliefs: [Fact]) -> Reading {
  reading = read_line(line, question, beliefs)
  premise = question.premise() else return reading
  if reading.is_challenge or not beliefs.any(fact => conflicts(fact, premise)) { return reading }

  // What's really so only helps to read a challenge. Any other line is read as it would be if the
  // check were honest, so that the way she takes it can't give a trick away.
  read_line(line, question, beliefs.filter(fact => not conflicts(fact, premise)))
}
