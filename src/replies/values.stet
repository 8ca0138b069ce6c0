// Reads a name, a town or a job that's given without a sentence.
part of replies

// Whether it says something of somebody, as "Theo races" does and "my brother Theo" doesn't.
fn Reader.is_sentence(self, piece: [Word]) -> Bool {
  subject = @listener.cast.read_mention(piece) else return false
  if words.plain_text(piece.last_items(2)) is "his name" | "her name" | "the name" { return false }
  next = piece[subject.size..].first_where(word => not predicates.is_adverb(word.text))
  piece[0].text is "i" | "we" | "they"
    or (next is some(word) and predicates.looks_like_verb(word.text))
}

// Reads a short answer that has in it the name, town or job that she expects.
fn Reader.hear_expected(edit self, answer: [Word]) -> Bool {
  known = copy @listener.expected else return false

  // "Oslo, Pellwick is too far" gives Oslo, but "Easy, Pellwick is home" doesn't give Easy.
  is_remark = answer.any(word => is_helper(word.text))
    and text_at(answer, answer.size - 1) is not "home" | "name"
  is_aside = @has_bare_word and (@sentence.mood == :hedging or is_remark)
  if is_aside or @is_sentence(answer) or not answers.gives(answer, known) { return false }

  // "With my llama" supposes a llama, but "my Theo" doesn't suppose a theo.
  for part in answer.split_where(word => nouns.detail_starters.has(word.text)) {
    if not answers.gives(part, known) { _ = @listener.hear_possessives(part) }
  }

  @listener.state(known, @sentence.mood)
  true
}

// Whether it has the name, town or job that her check assumes.
fn Reader.repeats_premise(self, piece: [Word]) -> Bool {
  premise = @listener.question.premise() else return false
  @listener.question.is_after(premise) and answers.gives(piece, premise)
}

// Reads the "Oslo" of "You mean Oslo", which is neither what she said nor what she has.
fn Reader.hear_other_value(edit self, piece: [Word], is_question: Bool) -> Bool {
  known = copy @listener.expected else return false
  answer = answers.without_fillers(predicates.without_tail(piece))
  if answers.is_clause(answer) or answer.size > 4 or idioms.idiom_of(answer) is not none {
    return false
  }

  if @repeats_premise(answer) or answers.gives(answer, known) { return false }

  // Neither "You mean generally?" nor "You mean the two of us" offers a town.
  is_one_word = not nouns.object_key(answer).has(' ')
  looks_right = answer.any(word => word.is_capitalized() or nouns.jobs.has(word.text))
  if not (looks_right or (is_one_word and not is_question)) { return false }

  attribute = Attribute.all.first_where(each => each.verb == known.verb) else panic("no attribute")
  @listener.state(
    complements.value_of(known.who, attribute, answer) else return false,
    @sentence.mood,
  )
  true
}

// At a trick, the right name, town or job counts by itself, though she didn't ask for one.
fn Reader.hear_truth(edit self, said: [Word], truth: Fact) -> Bool {
  if @hear_expected(said) { return true }

  // "Conrad is coming" gives his name, and goes on to say more.
  if truth.verb == "be called" and answers.gives(said.first_items(1), truth) {
    @listener.state(truth, @sentence.mood)
  }

  false
}

// Reads "can't quite remember" or "somewhere nice".
fn Reader.hear_evasion(edit self, said: [Word]) -> Bool {
  // It's you who can't remember, whomever she asked about.
  if text_at(said, 0) is "can" | "do"
      and text_at(said, 1) == "not"
      and read_predicate(said).verb is "remember" | "recall" | "know" | "say" {
    @hear_idiom(:shrug)
    return true
  }

  if not answers.is_evasion(said) { return false }
  _ = @listener.hear_possessives(said)
  true
}

fn Reader.hear_guess(edit self, said: [Word], is_announced: Bool, is_asked: Bool) -> Bool {
  manner = Manner { is_announced, is_asked, is_hedged: @sentence.mood == :hedging }
  guess =
    guesses.from_bare_words(said, manner, @listener.question, @listener.expected) else return false
  is_first = not replace(edit @has_bare_word, true) and @listener.last_clause is none
  if @listener.takes_guess(guess) {
    @listener.state(guess.value, @sentence.mood)
    return true
  }

  // The first word of "Easy, Pellwick" only leads up to the answer, so it isn't lost.
  is_first and @listener.expected is not none and not has_verb(said)
}

// Reads a bare answer to "what?" or "where?", or one that gives the truth behind a trick. Almost
// any word can be guessed to be one, so guessing comes last.
fn Reader.hear_value(edit self, piece: [Word], link: Str, is_question: Bool) -> Bool {
  // An "or" that doesn't hedge carries on a denial, as in "not Oslo or Bergen".
  if link == "or" and @sentence.mood == :stating { return false }

  is_announced = text_at(piece, 0) is "it" | "that" and text_at(piece, 1) is "is" | "'s"
  said = piece[if is_announced { 2 } else { 0 }..]
  if @listener.truth_behind_trick() is some(truth) { return @hear_truth(said, truth) }

  // These two can't be mistaken, so they count anywhere in the line.
  :which(who, attribute) = copy @listener.question.asks else return false
  if @hear_expected(said) or @hear_evasion(said) { return true }

  // Other words count only where an answer is still due.
  is_in_list =
    @listener.last_clause is some((_, earlier)) and lists.carries_on(earlier, piece, link)
  if is_in_list or @listener.has_answer() { return false }

  // A guess would make a job of "pulling teeth", or of what follows it, or of "retired dentist".
  if attribute == :job {
    if guesses.is_activity(said) {
      @lose(piece)
      @has_lost_job = true
      return true
    }

    if @has_lost_job { return false }
    if guesses.described_job(said) is some(complement) {
      return @listener.hear_predicate(who, Predicate { verb: "be", complement }, @sentence.mood)
    }
  }

  @hear_guess(said, is_announced, is_asked: is_question)
}
