// What a line does to the question that she's asking, and to a reply that she has queried.
import ./facts { Fact, conflicts }
import ./memory { Memory, Objection, Speech, agree, is_challenged, settle }
import ./questions { Question }
import ./replies { Reading }

// A reply that she has queried. It isn't part of the story unless you stand by it.
pub data Held { news: Fact, typed: Text, reading: Reading }

// You take back a queried reply by denying its news, or by a shrug that doesn't confirm it.
pub spec fn takes_back(next: Reading, news: Fact) -> Bool {
  said = next.speech.assumed + next.speech.stated
  not agree(said, [news]) or (next.is_shrug and not settle(said, news))
}

// Joins a queried reply to the one that follows it, or returns none if that takes it back.
pub fn stand_by(held: Held, next: Reading, memory: Memory) -> Reading? {
  claim (result is none) == takes_back(next, held.news)

  // The joined reply says all that the two lines did, and nothing else.
  claim if result is some(joined) {
    every fact: Fact {
      joined.speech.says(fact) == (held.reading.speech.says(fact) or next.speech.says(fact))
    }
  }

  claim if result is some(joined) {
    every fact in next.speech.stated { joined.speech.stated.has(fact) }
  }

  said = next.speech.facts()
  is_confirmed = said.any(fact => fact.implies(held.news))
  if said.any(fact => conflicts(fact, held.news)) or (next.is_shrug and not is_confirmed) {
    return none
  }

  // What was news is now stated outright, so that she doesn't query it again.
  first = held.reading.speech
  speech = Speech {
    assumed: first.assumed.filter(fact => memory.believes(fact)) + next.speech.assumed,
    stated: first.assumed.filter(fact => not memory.believes(fact))
      + first.stated
      + next.speech.stated,
  }

  Reading { ..held.reading, speech, unheard: next.unheard }
}

// What a line does with the reply before it.
pub type Stance =
  | fresh       // She wasn't querying that.
  | stands_by   // She was, and the two lines now count as one reply.
  | takes_back  // She was, and only this line counts.

// Which go at her question a reply is.
pub type Attempt = first | second | correction

// A line that she has caught, with all that decides what it does to her question.
pub data Turn {
  question: Question,
  trap: Objection?,  // if the question is a trick, what she'll say if you fall for it
  attempt: Attempt,
  stance: Stance,
  reading: Reading,  // which includes a queried reply that the line stands by
  typed: Text,       // and so does this
  said: List<Fact>,  // all of the reading's facts
}

pub fn Turn.spots_trick(self) -> Bool {
  @trap is some(found) and is_challenged(found.said, @question.assumptions, @said)
}

// Whether it answers her question or challenges it.
pub fn Turn.settles_question(self) -> Bool {
  @reading.is_challenge
    or @spots_trick()
    or @reading.speech.stated.any(fact => @question.is_answered_by(fact))
}

// A shrug at her query is about the query, so it isn't your last word on the question.
fn Turn.is_last_word(self) -> Bool {
  @attempt != :first or (@reading.is_shrug and @stance == :fresh) or @settles_question()
}

// Whether it commits you to the parts of her question that it doesn't challenge.
fn Turn.takes_up_question(self) -> Bool {
  match @stance {
    // Small talk puts her question off, and leaves you free to challenge it.
    :fresh => @is_last_word() or not @said.is_empty()
    // The queried reply has taken it up already.
    :stands_by => false
    // Any challenge in the queried reply has gone with it, so an answer takes the question up anew.
    :takes_back => @settles_question()
  }
}

// The assumptions of hers that it commits you to.
pub fn Turn.let_pass(self) -> List<Fact> {
  if not @takes_up_question() { return [] }

  @question.assumptions.filter(part => not is_challenged(part, @question.assumptions, @said))
}

pub fn Turn.falls_for_trick(self) -> Bool {
  if @trap is none or @spots_trick() { return false }

  // She won't ask a third time, so a trick also passes if you take back your challenge by then.
  @takes_up_question() or (@stance == :takes_back and @attempt == :second)
}

// Whether she has finished with her question, unless she queries the line.
pub fn Turn.ends_question(self) -> Bool { @is_last_word() or @falls_for_trick() }

// What a reply counted as.
pub data Score { is_slip: Bool = false, is_dodge: Bool = false, is_catch: Bool = false }
