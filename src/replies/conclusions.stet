// Decides what can only be decided once the whole line has been heard.
part of replies

// Whether the rest of the line shows what "that's a lie" meant, by naming the false part, or by
// granting the past as "he stopped" does.
fn Reader.explains_dispute(self, past: Fact) -> Bool {
  @listener.speech().facts().any(fact => {
    @listener.question.is_challenged_by(fact) or fact.at(:before).implies(past)
  })
}

// Turns any "that's a lie" into a denial. Returns false if there's no telling which part it denies.
fn Reader.settle_dispute(edit self) -> Bool {
  past = copy @disputed else return true
  if @explains_dispute(past) { return true }
  if @listener.question.kind is :gossip and @listener.question.assumptions.size > 1 { return false }

  @deny_ever(past)
  true
}

// Finishes a reply to her query, and returns whether it confirms or denies the news.
fn Reader.settle_news(edit self, news: Fact) -> Bool {
  if @short_answer is none and @listener.has_said_no { @short_answer = news.opposite() }
  answer = copy @short_answer else return @listener.settles(news)
  @listener.drop_repeats_against(answer)
  true
}

// "I love it, but it's Pellwick" mustn't leave you liking life in Saltby.
fn drop_answer_on_false_premise(edit stated: List<Fact>, said: [Fact], question: Question) {
  if question.premise() is some(premise)
      and said.any(fact => conflicts(fact, premise))
      and question.asks is :whether(choice)
      and choice.yes.who.is_empty() {
    stated.retain(fact => Fact { ..fact, holds: true, wording: choice.yes.wording } != choice.yes)
  }
}

// Puts together all that the line's pieces came to.
fn Reader.sum_up(self) -> Reading {
  var speech = @listener.speech()
  said = speech.facts()
  is_challenge = said.any(fact => @listener.question.is_challenged_by(fact))
  drop_answer_on_false_premise(edit speech.stated, said, @listener.question)

  // The "no" of "no, he never raced" belongs to the challenge, and that of "no, he stopped" is
  // explained by what follows it.
  if @short_answer is some(answer)
      and not is_challenge
      and not said.any(fact => conflicts(fact, answer) or fact == answer) {
    speech.stated.insert(0, answer)
  }

  // Words that were lost may still have taken something for granted.
  is_understood = @reading.is_understood or not said.is_empty()
  Reading { ..@reading, speech, is_challenge, is_understood }
}

// Catching only the "dear" of "not on your life, dear" isn't catching the line.
fn Reader.has_lost_the_point(self, reading: Reading) -> Bool {
  (@has_lost_denial or @has_lost_job)
    and reading.speech.facts().is_empty()
    and not (reading.is_shrug or reading.is_confession)
}

fn Reader.says_yes(self, reading: Reading) -> Bool {
  if @idioms_heard.has(:yes) { return true }

  choice = @listener.yes_or_no() else return false
  reading.speech.stated.any(fact => fact.implies(choice.yes))
}

// What went unread may have been a protest. Then the rest mustn't pass for accepting what she
// assumed, or for standing by a queried reply, unless it leaves no doubt.
fn Reader.may_have_missed_protest(self, reading: Reading, is_news_settled: Bool) -> Bool {
  @has_unread_protest and match @listener.question.kind {
    :ordinary => false
    :gossip | :check(_) | :glad_check(_) => not (reading.is_challenge or @says_yes(reading))
    :query(_) => not is_news_settled
  }
}
