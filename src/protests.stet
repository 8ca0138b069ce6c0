// Recognizes the denials that only make sense at a check, a query or gossip, such as "Not Saltby".
import ./facts { Fact, Who }
import ./guesses
import ./idioms { phrase_list, spelled_out }
import ./mentions { Cast, Mention }
import ./nouns { object_key }
import ./predicates { without_tail }
import ./questions { Question }
import ./trials
import ./verbs { read_verb }
import ./words { Word, text_at }

// Whether the words are only the fact's town, job, name or object, as "in Saltby" is.
fn names(phrase: [Word], target: Fact) -> Bool {
  start = if text_at(phrase, 0) is "in" | "as" | "called" { 1 } else { 0 }
  key = object_key(phrase[start..])
  target.holds
    and key != ""
    and (key == target.object or key == object_key(words.split_words(target.wording)))
}

// Each has a _ where the fact is named, and any # is whoever it's about.
const frames = phrase_list("""
  not _, it is not _, that is not _, who is _, _ who, _ does not exist, i do not know _,
  i have no # called _, i do not have a # called _
  """)

fn fits(frame: Str, phrase: [Word], target: Fact) -> Bool {
  (before, some(after)) = frame.cut('_') else panic("a frame has a _")
  lead = before.replace("#", target.who.last() else "#").trim()
  (start, end) = (lead.words().count(), phrase.size - after.words().count())
  start < end
    and spelled_out(phrase[..start]) == lead
    and spelled_out(phrase[end..]) == after.trim()
    and names(phrase[start..end], target)
}

const disownings = phrase_list("""
  i never said, i have never said, never said, i did not say, i never told you, i did not tell you
  """)

// Whether it's as in "I never said that", or "I never said he races" where she assumes so.
fn disowns(phrase: [Word], question: Question, target: Fact) -> Bool {
  rest = idioms.after_any(disownings, phrase) else return false
  claimed = rest[if text_at(rest, 0) == "that" { 1 } else { 0 }..]

  // At a query, "I never told you" may only explain why it's news.
  if claimed.is_empty()
      and question.kind is :query(_)
      and text_at(phrase, phrase.size - 1) == "you" {
    return false
  }

  if spelled_out(claimed) is "" | "so" | "it" | "any such thing" | "anything of the kind" {
    return true
  }

  names(claimed, target)
    or trials.as_clause(claimed, question).any(fact => fact.at(target.time).implies(target))
}

const objections = phrase_list("""
  i said no such thing, that is not what i said, that is not what i told you, that is not right,
  wrong, false, untrue, you are wrong, you are mistaken, you are lying, you have got it wrong,
  you have got that wrong, you made that up
  """)

// At a query, these say that you made the news up.
const admissions = phrase_list("""
  i made it up, i made that up, i made him up, i made her up, i made them up, i invented it,
  it was a joke, that was a joke, it is a joke, i was joking, i was kidding, it was a lie,
  that was a lie, i was lying
  """)

// These deny it too, but they don't outweigh a yes.
const retractions = phrase_list("""
  i was wrong, i made a mistake, my mistake, that is a mistake, scratch that, you misheard,
  you misheard me, you must have misheard, you heard wrong, that is not right, it is not right,
  not right, that is not correct, it is not correct, not correct, that is incorrect,
  it is incorrect, incorrect, it is wrong
  """)

fn unstressed(phrase: [Word]) -> Text {
  spelled_out(
    without_tail(phrase)
      .filter(word => word.text is not "all" | "just" | "only" | "quite" | "really")
  )
}

pub fn admits_invention(phrase: [Word]) -> Bool { admissions.has(unstressed(phrase)) }

// Whether these words deny the premise of a check, or the news of a query.
pub fn denies_premise_or_news(said: [Word], question: Question) -> Bool {
  target = match question.kind {
    :check(fact) | :glad_check(fact) | :query(fact) => fact
    :ordinary | :gossip => return false
  }

  if said.size > 20 { return false }  // This runs again after each "well" of a long line.

  phrase = without_tail(said)
  objections.has(spelled_out(phrase))
    or (question.kind is :query(_)
      and (admits_invention(phrase) or retractions.has(unstressed(phrase))))
    or (target.time == :now and frames.any(frame => fits(frame, phrase, target)))
    or disowns(phrase, question, target)
}

const blamings = phrase_list("""
  that was, it was, that is, that 's, it is, it 's, that must have been, it must have been,
  you are thinking of
  """)

pub fn is_partner(noun: Str) -> Bool {
  noun.trim_prefix("ex-").trim_prefix("ex ") is "wife" | "husband" | "partner" | "girlfriend"
    | "boyfriend" | "fiancé" | "fiancée" | "ex"
}

// Whether what follows the one who's blamed leaves the blame on them, as "who stole it" does and
// "who told Maud" doesn't.
fn only_blames(rest: [Word], deed: Fact) -> Bool {
  spelled_out(rest) is "" | "not me" | "who did it" | "who did that"
    or (text_at(rest, 0) is "who" | "that" and read_verb(text_at(rest, 1)).base == deed.verb)
}

// How many of the words name somebody who isn't in the story, as "somebody else" and "Bob" do.
fn stranger_size(phrase: [Word], cast: Cast) -> Size? {
  if words.plain_text(phrase.first_items(2)) is "somebody else" | "someone else" | "cousin maud" {
    return 2
  }

  first = text_at(phrase, 0)
  is_name = first == "maud" or guesses.common_names.has(first)
  if is_name and cast.by_name(first) is none { 1 } else { none }
}

// Whom the words say that Maud's gossip is really about, as "that was my brother" and "you mean my
// wife" do.
pub fn scapegoat(said: [Word], is_question: Bool, question: Question, cast: Cast) -> Mention? {
  :whether(choice) = question.asks else return none
  if question.kind is not :gossip { return none }

  blamed = if is_question { none } else { idioms.after_any(blamings, said) }
  named = without_tail(try (idioms.after_any(idioms.you_mean, said) else blamed))
  if stranger_size(named, cast) is some(size) and only_blames(named[size..], choice.topic) {
    return Mention { who: ["somebody"], size }
  }

  mention = try cast.read_mention(named, subject: [])
  noun = try mention.who.last()
  is_somebody = is_partner(noun) or noun.words().any(word => nouns.is_being(word))
  is_blamed = mention.who != choice.topic.who and only_blames(named[mention.size..], choice.topic)
  if is_somebody and is_blamed { mention } else { none }
}

// The challenge that a "not" and a noun would make, as something that `who` doesn't have.
pub fn contrast(who: Who, piece: [Word], question: Question) -> Fact? {
  noun = nouns.object_key(predicates.without_tail(piece[1..]))
  denial = nouns.having(who, noun).opposite()
  if noun != "" and question.is_challenged_by(denial) { denial } else { none }
}
