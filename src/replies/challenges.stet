// Reads the ways of challenging her that aren't plain sentences.
part of replies

fn Reader.deny_ever(edit self, fact: Fact) {
  @listener.state(fact.at(:before).opposite())
  @listener.state(fact.at(:now).opposite())
}

// Whether the words name the fact, as "brother" and "racing" can.
fn picks_out(phrase: [Word], fact: Fact) -> Bool {
  (key, verb) = (nouns.object_key(phrase), read_verb(text_at(phrase, 0)))
  fact.holds
    and ((key != "" and key == fact.object) or (verb.form == :gerund and verb.base == fact.verb))
}

// Reads "what brother?", "what racing?" or "who's Theo?".
fn Reader.hear_challenge(edit self, piece: [Word]) -> Bool {
  rest = idioms.after_any(idioms.challenges, piece) else return false
  if rest.is_empty() or rest.size > 3 { return false }

  // At a query, "no smoking" is left to be an answer, and "what a llama" to be small talk.
  if @listener.question.kind is :query(news)
      and picks_out(rest, news)
      and piece[0].text != "no"
      and rest[0].text is not "a" | "an" {
    @hear_idiom(:no)
    return true
  }

  target =
    @listener.question.assumptions.first_where(fact => picks_out(rest, fact)) else return false
  is_about_now = target.verb == "be called" or @listener.question.premise() == target
  if is_about_now { @listener.state(target.opposite()) } else { @deny_ever(target) }
  @understand()
  true
}

// Reads "Not Saltby" or "I never said that", at a check or a query.
fn Reader.hear_protest(edit self, piece: [Word], is_question: Bool) -> Bool {
  // "Not Saltby?" only asks.
  is_doubtful = @sentence.mood == :hedging or (is_question and piece[0].text == "not")
  if is_doubtful or not protests.denies_premise_or_news(piece, @listener.question) { return false }

  if protests.admits_invention(piece) { @short_answer = none }  // "Yes, but I made it up"
  @hear_idiom(:untrue)
  true
}

// Reads "that was my brother" or "you mean my wife", where she has it from Maud.
fn Reader.hear_scapegoat(edit self, piece: [Word], is_question: Bool) -> Bool {
  if @sentence.mood == :hedging { return false }

  other =
    protests.scapegoat(piece, is_question, @listener.question, @listener.cast) else return false
  if (@listener.question.subject(), other.who) is ([spouse], [noun]) and protests.is_partner(noun) {
    for fact in other.assumed { @listener.state(fact) }
    @listener.state(nouns.having([], spouse).opposite())
    @understand()
  } else {
    @listener.assume_all(other.assumed, Predicate {})
    @hear_idiom(:untrue)
  }

  true
}

// Reads the "not a husband" of "I have a wife, not a husband", if her question assumes one.
fn Reader.hear_contrast(edit self, piece: [Word]) -> Bool {
  (who, predicate) = @listener.last_clause else return false
  if predicate.verb is not "have" | "own" or predicate.is_hedged { return false }

  @listener.state(protests.contrast(who, piece, @listener.question) else return false)
  true
}

// A "not ..." that's no stock phrase is a contrast, or else it's lost.
fn Reader.hear_not_fragment(edit self, piece: [Word], is_question: Bool) {
  if @mood(is_question) == :stating and @hear_contrast(piece) { return }

  // The hedge of "probably not" has said it all.
  if piece.size > 1 or not @reading.is_shrug { @lose(piece) }
}
