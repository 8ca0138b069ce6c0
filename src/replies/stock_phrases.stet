// Reads the words that need no grammar: stock answers, and what leads into a clause.
part of replies

fn Reader.hear_idiom(edit self, idiom: Idiom) {
  @understand()
  @idioms_heard.add(idiom)
  if idiom == :confession { @reading.is_confession = true }
  if idiom == :shrug or (idiom is :no | :untrue and @listener.question.asks is :anything) {
    @reading.is_shrug = true
  }

  if idiom is :untrue | :never_happened and copy @listener.question.premise() is some(premise) {
    return @listener.state(premise.opposite())
  }

  if idiom == :untrue {
    @disputed = @listener.question.assumptions.first_where(fact => fact.time == :before)
  }

  choice = @listener.yes_or_no() else return

  // After "You once smoked?", these say that you did.
  if @listener.question.queries_past() and idiom is :has_ended | :long_ago {
    @listener.state(choice.topic.at(:before))
    if idiom == :has_ended { @listener.state(choice.topic.opposite()) }
    return
  }

  ongoing = Fact { ..choice.yes, holds: true }
  answer = match idiom {
    :yes => choice.yes
    :no | :untrue => choice.yes.opposite()
    :goes_on => ongoing
    :has_ended | :long_ago => ongoing.opposite()
    :never_happened => return @deny_ever(choice.topic)
    :shrug | :confession | :chatter => return
  }

  // After "Has he stopped?", "no, not anymore" says that he has.
  if @short_answer is none or (idiom is :has_ended | :long_ago and not choice.yes.holds) {
    @short_answer = answer
  }
}

// "She" is Maud too, unless you've spoken of somebody since.
fn Reader.blames_maud(self, piece: [Word]) -> Bool {
  is_last_named = @listener.cast.recent.size == 1
  @listener.question.kind is :gossip
    and (idioms.blames(piece, "maud") or (is_last_named and idioms.blames(piece, "she")))
}

// Whether it's the verb of "he cheats and lies", and not the protest of "He never did. Lies!".
fn Reader.is_verb_lies(self, piece: [Word], is_joined: Bool) -> Bool {
  (who, earlier) = @listener.last_clause else return false
  is_in_list = @has_clause_in_sentence() and not earlier.is_negated
  piece.first_where(word => not predicates.is_adverb(word.text))?.text == "lies"
    and not who.is_empty()
    and (is_joined or is_in_list)
}

// After "Are you glad that your ferret howls?", "it doesn't" is about the ferret, and isn't a no.
fn Reader.is_about_pet(self, piece: [Word]) -> Bool {
  @listener.question.kind is :glad_check(_)
    and words.plain_text(piece) is "it does" | "it does not"
    and @listener.cast.read_mention(piece) is not none
}

fn Reader.idiom_of(self, piece: [Word], is_joined: Bool) -> Idiom? {
  if @is_verb_lies(piece, is_joined) or @is_about_pet(piece) { return none }

  // "Every day I knit" says more than how often.
  if piece[0].text is "every" | "only" and openings.in_order(piece, @listener.cast) is not none {
    return none
  }

  // After "You don't ski?", "never" agrees with her.
  if @listener.question.kind is :query(news)
      and not news.holds
      and words.plain_text(piece) == "never" {
    return :yes
  }

  if @blames_maud(piece) { :untrue } else { idioms.idiom_of(piece) }
}

// Whether a fragment is still about her question, which it isn't in "I smoke, but not often".
fn Reader.is_on_topic(self, piece: [Word], choice: YesOrNo) -> Bool {
  (who, predicate) = @listener.last_clause else return true
  who == choice.topic.who
    and (predicate.verb is "" | "stop" | "quit" | "give" | "retire" | "start"
      or predicate.verb == choice.topic.verb
      or predicate.verb == choice.yes.verb
      or piece.any(word => read_verb(word.text).base == choice.yes.verb))
}

// Reads "no regrets", "not completely" or "not since the crash".
fn Reader.hear_denial(edit self, piece: [Word], mood: Mood) -> Bool {
  choice = @listener.yes_or_no() else return false
  idiom = denials.meaning(piece, @listener.question) else return false
  if mood == :hedging or not @is_on_topic(piece, choice) { return false }

  // "Not since my wife left" supposes a wife, but "my accident" is nothing that you have.
  if piece.any(word => nouns.is_being(nouns.noun_key(word.text))) {
    event = Predicate { verb: read_verb(piece[piece.size - 1].text).base, is_past: true }
    _ = @listener.hear_possessives(piece, event)
  }

  // It outweighs an earlier "yes" or "he stopped", unless it only softens it, as in "yes, but not
  // completely" after "Do you regret it?".
  if idiom != :no or not choice.yes.holds { @short_answer = none }
  @hear_idiom(idiom)
  if @short_answer is some(answer) { @listener.overrule(answer) }
  true
}

// Reads words that mean something as a whole, and returns whether they did. The exact phrases come
// first, since the looser patterns after them would take "not anymore" or "no way" apart.
fn Reader.hear_stock_phrase(edit self, piece: [Word], link: Str, is_question: Bool) -> Bool {
  // These only ask her to say it again, as she does when she hasn't understood.
  if piece is [word] and word.text is "what" | "pardon" | "eh" | "huh" { return true }

  if piece.size <= 8 and @idiom_of(piece, link != "") is some(idiom) {
    @hear_idiom(if @sentence.mood == :hedging { :shrug } else { idiom })
    return true
  }

  @hear_challenge(piece)
    or @hear_protest(piece, is_question)
    or @hear_denial(piece, @mood(is_question))
}

// Whether it opens with a "no" that belongs to the next word, and isn't an answer, as in "no
// worries", "a dog and no cat" or, when she asks for one, "no name".
fn Reader.is_bound_no(self, piece: [Word], is_joined: Bool) -> Bool {
  [first, next, ..] = piece else return false
  if next.text is "longer" | "one" { return true }
  if first.text != "no" or not mentions.can_be_in_noun(next.text) { return false }

  verb = read_verb(next.text)
  (verb.is_listed and verb.form is :third_person | :gerund)
    or (is_joined and @listener.last_clause is not none)
    or (@listener.question.asks is :which(_, _) and not next.is_capitalized())
}

// A denial that isn't read as a challenge may still be meant as one, as in "I told you I never
// did", so that's left to go unread.
fn is_stray_denial(clause: [Word], question: Question) -> Bool {
  clause.any(word => word.text is "not" | "never") and not trials.is_challenge(clause, question)
}

// Reads a "well", a "you mean", a "maybe" or a "yes" that only leads into the rest, and returns how
// many words that used. It's 0 if there's none.
fn Reader.hear_lead_in(edit self, piece: [Word], link: Str, is_question: Bool) -> Int {
  if idioms.after_any(idioms.openers, piece) is some(rest) { return piece.size - rest.size }

  if @listener.question.is_check() {
    if idioms.after_any(idioms.you_mean, piece) is some(rest) {
      return if @hear_other_value(rest, is_question) { piece.size } else { piece.size - rest.size }
    }

    if idioms.after_any(idioms.i_told_you, piece) is some(rest)
        and not is_stray_denial(rest, @listener.question) {
      return piece.size - rest.size
    }
  }

  if idioms.after_any(idioms.hedges, piece) is some(rest) {
    @hear_idiom(:shrug)
    @sentence.mood = :hedging
    return piece.size - rest.size
  }

  first = piece[0].text
  is_answer = first is "yes" | "yeah" | "yep" | "yup" | "no" | "nope" | "nah"
  if not is_answer or @is_bound_no(piece, link != "") { return 0 }
  @hear_idiom(if first.starts_with("y") { :yes } else { :no })
  1
}
