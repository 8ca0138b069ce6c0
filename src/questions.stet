// The shapes of her questions, and what each shape takes for granted.
import ./facts { Attribute, Fact, Who, conflicts }
import ./nouns
import ./verbs
import ./wording

pub data YesOrNo {
  yes: Fact,     // what "yes" says. "No" says the opposite.
  topic: Fact,   // what a reply such as "he never did" leaves unsaid
  helper: Text,  // the verb that a short answer uses, as "have" in "he hasn't"
}

pub type Asks = whether(YesOrNo) | which(Who, Attribute) | anything

// A check's premise is the one assumption that may be false. The player knows it as the "detail".
pub type Kind =
  | ordinary          // It assumes only what she knows or has accepted.
  | gossip            // It assumes what she had from Cousin Maud.
  | check(Fact)       // on a town, a job or a name, with its premise
  | glad_check(Fact)  // "Are you glad that ...?", with its premise
  | query(Fact)       // with the news that she asks you to confirm

pub data Question {
  kind: Kind = :ordinary,
  preamble: Text = "",  // what she says first, and doesn't repeat
  words: Text,
  assumptions: List<Fact> = [],
  asks: Asks,
  scene: Text = "",              // what happens in the car just before it
  on_yes: Text = "Well, well.",  // what she says to yes, or to a name or a place
  on_no: Text = "Well, well.",
}

pub fn Question.retorting(self, on_yes: Str, on_no: Str) -> Question {
  Question { ..self, on_yes, on_no }
}

pub fn Question.retort(self, answer: Fact) -> Text {
  if @asks is :whether(choice) and not answer.implies(choice.yes) { @on_no } else { @on_yes }
}

pub fn Question.after(self, preamble: Str) -> Question { Question { ..self, preamble } }

// The preamble has to name Maud, since that's how you can tell.
pub fn Question.as_gossip(self, preamble: Str) -> Question {
  Question { ..self, kind: :gossip, preamble }
}

// The assumption that may be false, if it's a check.
pub fn Question.premise(self) -> read Fact? {
  match @kind {
    :check(premise) | :glad_check(premise) => premise
    :ordinary | :gossip | :query(_) => none
  }
}

pub fn Question.is_check(self) -> Bool { @premise() is not none }

pub fn Question.queries_past(self) -> Bool { @kind is :query(news) and news.time == :before }

pub fn Question.is_challenged_by(self, fact: Fact) -> Bool {
  @assumptions.any(each => conflicts(fact, each))
}

// Whom "he" or "she" means at the start of a reply.
pub fn Question.subject(self) -> Who {
  match @asks {
    // Nobody is meant in "Are you glad that you don't have a dog?".
    :whether(choice) if @premise()?.holds == false => choice.topic.who
    :whether(choice) if choice.topic.verb == "have" => choice.topic.who + [choice.topic.object]
    :whether(choice) => choice.topic.who
    :which(who, _) => who
    :anything => []
  }
}

// What she wants to know, with any name, town or job left blank.
pub fn Question.point(self) -> Fact? {
  match @asks {
    :whether(choice) => choice.yes
    :which(who, attribute) => Fact { who, verb: attribute.verb }
    :anything => none
  }
}

pub fn Question.is_answered_by(self, fact: Fact) -> Bool {
  match @asks {
    :whether(choice) => fact.implies(choice.yes) or fact.implies(choice.yes.opposite())
    :which(who, attribute) =>
      fact.who == who and fact.verb == attribute.verb and fact.time == :now and fact.holds
    :anything => true
  }
}

// Whether it's the kind of name, town or job that she asks for, or that her check assumes.
pub fn Question.is_after(self, fact: Fact) -> Bool {
  premise = @premise() else return @asks is :which(_, _) and @is_answered_by(fact)
  facts.is_attribute(premise.verb) and premise.holds and fact.holds and fact.shares_topic(premise)
}

// What it takes for someone to exist: that you have a brother, and that he has a dog.
pub fn existence(who: Who) -> List<Fact> {
  List
    .filled_by(who.size, depth => nouns.having(copy who[..depth], who[depth]))
    .filter(fact => not nouns.commonplace.has(fact.object))
}

// The opening of a question, such as "Does your brother" or "Do you".
fn opening(who: Who, for_you: Str, for_others: Str) -> Text {
  "{if who.is_empty() { for_you } else { for_others }} {wording.subject(who)}"
}

fn verb_phrase(verb: Str, fact: Fact) -> Text { "{verb} {fact.wording}".trim() }

fn in_progress(fact: Fact) -> Text { verb_phrase(verbs.gerund(fact.verb), fact) }

// A question that takes for granted that its topic was once true.
fn about_the_past(words: Str, choice: YesOrNo) -> Question {
  assumptions = existence(choice.topic.who) + [choice.topic.at(:before)]
  Question { words, assumptions, asks: :whether(choice) }
}

pub fn stopped(habit: Fact) -> Question {
  words = "{opening(habit.who, "Have", "Has")} stopped {in_progress(habit)}?"
  about_the_past(words, YesOrNo { yes: habit.opposite(), topic: habit, helper: "have" })
}

pub fn still(habit: Fact) -> Question {
  words = "{opening(habit.who, "Do", "Does")} still {verb_phrase(habit.verb, habit)}?"
  about_the_past(words, YesOrNo { yes: habit, topic: habit, helper: "do" })
}

pub fn again(habit: Fact) -> Question {
  words = "{opening(habit.who, "Are", "Is")} {in_progress(habit)} again?"
  about_the_past(words, YesOrNo { yes: habit, topic: habit, helper: "be" })
}

pub fn regretting(deed: Fact) -> Fact { nouns.doing(deed.who, "regret", in_progress(deed)) }

pub fn regrets(deed: Fact) -> Question {
  words = "{opening(deed.who, "Do", "Does")} regret {in_progress(deed)}?"
  about_the_past(words, YesOrNo { yes: regretting(deed), topic: deed, helper: "do" })
}

pub fn knowing(who: Who, news: Fact) -> Fact {
  clause = wording.describe(news)
  Fact { who, verb: "know", object: clause.lower_ascii(), wording: "that {clause}" }
}

// Uses someone's name, and leaves you to work out who that is.
pub fn knows(name: Fact, news: Fact) -> Question {
  question = has_heard(name.who, news)
  Question {
    ..question,
    words: question.words.replace("Does {wording.subject(name.who)}", "Does {name.wording}"),
    assumptions: existence(name.who) + [name, news],
  }
}

pub fn has_heard(who: Who, news: Fact) -> Question {
  question = whether(knowing(who, news))
  Question { ..question, assumptions: question.assumptions + [news] }
}

pub fn whether(fact: Fact) -> Question {
  Question {
    words: "{opening(fact.who, "Do", "Does")} {verb_phrase(fact.verb, fact)}?",
    assumptions: existence(fact.who),
    asks: :whether(YesOrNo { yes: fact, topic: fact, helper: "do" }),
  }
}

pub fn which(who: Who, attribute: Attribute) -> Question {
  words = match attribute {
    :called => "What {opening(who, "are", "is")} called?"
    :home => "Where {opening(who, "do", "does")} live?"
    :job => "What {opening(who, "do", "does")} do for a living?"
  }

  Question { words, assumptions: existence(who), asks: :which(who, attribute) }
}

// Her query of something that a reply took for granted. `reply` is all that it said.
pub fn query(news: Fact, reply: [Fact]) -> Question {
  topic = Fact { ..news, time: :now, holds: true }
  Question {
    words: "Is it true that {wording.describe(news, among: reply)}?",
    kind: :query(news),
    asks: :whether(YesOrNo { yes: news, topic, helper: "do" }),
  }
}

fn checking(premise: Fact, words: Str, choice: YesOrNo) -> Question {
  assumptions = existence(premise.who) + [premise]
  Question { kind: :check(premise), words, assumptions, asks: :whether(choice) }
}

// A check on your town or your job.
pub fn likes(premise: Fact) -> Question {
  (verb, particle) = premise.verb.cut(' ')
  activity = "{verbs.gerund(verb)} {particle else ""} {premise.wording}"
  yes = nouns.doing([], "like", activity)
  words = "Do you {if premise.verb == Attribute.job.verb { "enjoy" } else { "like" }} {activity}?"
  checking(premise, words, YesOrNo { yes, topic: yes, helper: "do" })
}

// A check on somebody's name.
pub fn coming(name: Fact) -> Question {
  yes = nouns.doing(name.who, "come", "to the wedding")
  words = "Is {wording.subject(name.who)} {name.wording} {in_progress(yes)}?"
  checking(name, words, YesOrNo { yes, topic: yes, helper: "be" })
}

// "You have any pets" would show that she had turned your words round.
fn with_some_or_any(fact: Fact) -> Fact {
  (wrong, right) = if fact.holds { ("any", "some") } else { ("some", "any") }
  rest = fact.wording.strip_prefix(wrong) else return fact
  if rest.cut(' ').0 is not "" | "thing" | "one" | "body" | "where" { return fact }
  Fact { ..fact, wording: "{right}{rest}" }
}

// A check on anything else. Being glad of it is all one object, so that it's a thing of its own.
pub fn glad(premise: Fact) -> Question {
  feeling = "glad that {wording.describe(with_some_or_any(premise))}"
  yes = Fact { who: [], verb: "be", object: feeling.lower_ascii(), wording: feeling }
  topic = Fact { ..premise, holds: true }
  check = checking(premise, "Are you {feeling}?", YesOrNo { yes, topic, helper: "be" })
  Question { ..check, kind: :glad_check(premise) }
}
