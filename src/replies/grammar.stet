// Reads a piece as a question, a clause or the remnant of one.
part of replies

// Reads a question of yours. It states nothing, but may take plenty for granted.
fn Reader.hear_question(edit self, piece: [Word]) -> Bool {
  is_open = text_at(piece, 0) is "what" | "who" | "where" | "when" | "why" | "how" | "which"
  rest = piece[if is_open { 1 } else { 0 }..]
  skipped = if text_at(rest, 1) == "not" { 2 } else { 1 }
  is_inverted = is_helper(text_at(rest, 0))
    and (starts_subject(text_at(rest, skipped)) or text_at(rest, skipped) == "you")
  if rest.is_empty() or not (is_open or is_inverted) or times.is_time(piece) { return false }

  @reading.asks_back = true
  if is_inverted and @listener.cast.read_mention(rest[skipped..]) is some(subject) {
    end = skipped + subject.size
    _ = @listener.hear_clause(rest[skipped..end] + rest[..skipped] + rest[end..], :hedging)
  } else {
    _ = @listener.hear_possessives(piece)
  }

  true
}

// Reads "you know I smoke" or "how did you know that I smoke?".
fn Reader.hear_reminder(edit self, piece: [Word]) -> Bool {
  at = piece.find_where(word => word.text is "know" | "remember") else return false
  if text_at(piece, at - 1) != "you" { return false }
  clause = piece[at + if text_at(piece, at + 1) == "that" { 2 } else { 1 }..]
  @listener.hear_clause(clause, :assuming) is not none
}

// The "one" of "never one bit" is no verb, though "bit" could be. And when she asks for a name, the
// "Mr" of "no longer Mr Bites" is likelier to be part of that.
fn Reader.is_main_verb(self, word: Str, piece: [Word]) -> Bool {
  can_be_guessed = mentions.can_be_in_noun(word) and @listener.question.asks is not :which(_, _)
  has_verb(piece) and (read_verb(word).is_listed or can_be_guessed)
}

// Whom a reply with no subject is about. It's whoever she asked about, unless it would be a
// challenge if it were about you, as "never been married" is.
fn unsaid_subject(piece: [Word], question: Question) -> Who {
  if piece[0].text is "does" | "has" | "is" { return question.subject() }

  stated = trials.as_predicate([], piece, question)
  is_challenge = stated.any(fact => not fact.holds and question.is_challenged_by(fact))
  if is_challenge { [] } else { question.subject() }
}

// Reads a piece with no subject, such as "never raced", or "a cat" after "I have a dog and".
fn Reader.hear_remnant(edit self, piece: [Word], link: Str, mood: Mood) -> Bool {
  (first, verb, is_joined) = (piece[0].text, read_verb(piece[0].text), link != "")
  last_clause = copy @listener.last_clause
  if last_clause is some((subject, earlier)) and earlier.with_verb(piece, link) is some(shared) {
    return @listener.hear_predicate(subject, shared, mood)
  }

  starts_predicate = predicates.is_adverb(first)
    or is_helper(first)
    or (first == "no" and text_at(piece, 1) == "longer")
    or (verb.is_listed
      and text_at(piece, 1) is not "called" | "named"
      and (verb.form != :plain or is_joined or first is "love" | "hate" | "quit"))
  if starts_predicate {
    predicate = read_predicate(piece)
    who = if last_clause is some((subject, _)) {
      subject
    } else {
      unsaid_subject(piece, @listener.question)
    }

    // By itself, "barely" is neither a yes nor a no.
    is_bare = predicate.verb == "" and predicate.helper == ""
    if is_bare and piece.any(word => word.text is "barely" | "scarcely") { return false }
    if predicate.verb != "" and not @is_main_verb(predicate.verb, piece) { return false }
    if not @listener.hear_predicate(who, predicate, mood) { return false }
    @listener.assume_all(questions.existence(who), predicate)
    return true
  }

  (who, predicate) = last_clause else return false
  if not lists.is_next_item(predicate, piece, link, @has_clause_in_sentence()) { return false }
  object = lists.as_object(predicate, piece, link, @listener.cast) else return false
  @listener.hear_predicate(who, predicate.with_object(object, link), mood)
}

// How far the grammar got with some words.
type Parse =
  | made_sense
  | came_to_nothing  // It's a clause, but no fact came of it, as with "I never touched it".
  | failed

// The readings that look for particular words go first, or "which one" would be taken for a name. A
// remnant goes last, since it borrows its subject or its verb from elsewhere.
fn Reader.parse(edit self, clause: [Word], link: Str, is_question: Bool) -> Parse {
  blank_count = @listener.blank_count
  if @hear_reminder(clause) or @hear_question(clause) or @hear_value(clause, link, is_question) {
    return :made_sense
  }

  mood = @mood(is_question)
  if @listener.hear_clause(clause, mood) is none and not @hear_remnant(clause, link, mood) {
    return :failed
  }

  if @listener.blank_count > blank_count { :came_to_nothing } else { :made_sense }
}

// Whether words that she can't parse are small talk. Any "my llama" in them counts even if not.
fn Reader.hear_small_talk(edit self, piece: [Word], is_question: Bool) -> Bool {
  (@listener.hear_possessives(piece) or asides.is_small_talk(piece) or @repeats_premise(piece))
    and (is_question or not asides.is_statement(piece))
}

// Reads the words by their grammar, or notes them as lost. `time` is any that came just before
// them.
fn Reader.hear_by_grammar(edit self, time: [Word], piece: [Word], link: Str, is_question: Bool) {
  opens_clause = link != "" or not @has_clause_in_sentence()
  if times.is_time(piece) and opens_clause and not is_question { @sentence.opening_time = piece }
  clause = openings.in_order(time + piece, @listener.cast)
    else openings.in_order(piece, @listener.cast)
    else copy piece

  blank_count = @listener.blank_count
  parse = @parse(clause, link, is_question)

  // Even a question that makes sense can have a clause in it that came to nothing.
  if parse == :failed or @listener.blank_count > blank_count { @leave_unread(piece) }

  makes_sense = match parse {
    :made_sense => true
    :came_to_nothing =>
      is_question or (@listener.last_clause is some((_, predicate)) and asides.is_idle(predicate))
    :failed => @hear_small_talk(piece, is_question)
  }

  if makes_sense { @understand() } else { @lose(piece) }
}
