// Reads a clause, and sorts what it says from what it takes for granted.
import ./answers
import ./complements
import ./facts { Fact, Who, conflicts }
import ./guesses { Guess, Guesser }
import ./memory { Speech }
import ./mentions { Cast }
import ./nouns
import ./predicates { Predicate, read_predicate }
import ./questions { Question, YesOrNo }
import ./verbs { read_verb }
import ./words { Word, plain_text, text_at, word_set }

// What becomes of a clause's main point. What it takes for granted is kept in every mood.
pub type Mood =
  | stating
  | hedging   // after "maybe" or "if", or in a question, where it's dropped
  | assuming  // after "he knows that", where it's taken for granted too

// Collects the meaning of one reply, a clause at a time.
pub type Listener {
  pub readonly question: Question,
  pub readonly cast: Cast,
  pub readonly expected: Fact? = none,  // the name, town or job that she's after, if she has it
  assumed: List<Fact> = [],
  repeated: List<Fact> = [],  // her assumptions, repeated by a reply that may yet challenge them
  had: List<Fact> = [],       // possessions that were spoken of in the past tense
  stated: List<Fact> = [],
  suggested: List<Fact> = [],              // stated, unless the reply goes on to say otherwise
  last_remark: (Fact, Predicate)? = none,  // the latest activity, and how it was put
  pub readonly last_clause: (Who, Predicate)? = none,
  pub readonly blank_count: Int = 0,  // clauses that came to no fact, as "I never touched it" does
  pub readonly has_said_no: Bool = false,  // to a query, by a short answer in another tense
  pub readonly guesser: Guesser,
}

pub fn Listener.new(question: Question, beliefs: [Fact], guesser: Guesser = Guesser()) -> Listener {
  cast = Cast { beliefs: beliefs + question.assumptions, recent: [question.subject()] }
  var listener = Listener { question, cast, guesser }
  if listener.cast.beliefs.first_where(fact => question.is_after(fact)) is some(known) {
    listener.expected = known
  }

  listener
}

// The right name, town or job, if her check has a wrong one.
pub fn Listener.truth_behind_trick(self) -> Fact? {
  if conflicts(try @expected, try @question.premise()) { @expected } else { none }
}

// Whether the fact needs what the denial says that you haven't got, as "my car is red" needs a car.
fn outlives(fact: Fact, denial: Fact) -> Bool {
  fact.rests_on(denial)
    and fact.holds
    and fact.time == :now
    and not (fact.verb == "be" and fact.object is "dead" | "gone")
    and fact.verb != "be called"
}

fn denies_commonplace(fact: Fact) -> Bool {
  not fact.holds
    and fact.time == :now
    and fact.detail == ""
    and nouns.usual_belongings.has(fact.object)
}

// Having a car or a father goes without saying, so it's only put into words where it's disputed.
fn disputed_commonplaces(said: [Fact], beliefs: [Fact]) -> List<Fact> {
  everything = said + beliefs
  denied_now = said.filter(denial => {
    denies_commonplace(denial) and everything.any(fact => outlives(fact, denial))
  })

  denied_earlier = beliefs.filter(denial => {
    denies_commonplace(denial) and said.any(fact => outlives(fact, denial))
  })

  (denied_now + denied_earlier).map(denial => nouns.having(denial.who, denial.object))
}

fn distinct(found: [Fact]) -> List<Fact> { Set.of(found).keys() }

pub fn Listener.speech(self) -> Speech {
  // "My boat leaked" supposes that you have a boat, unless it's clear that you don't any more.
  possessions = distinct(@had).map(fact => {
    is_gone =
      @stated.any(each => conflicts(each, fact)) or @cast.beliefs.any(each => conflicts(each, fact))
    if is_gone { fact.at(:before) } else { fact }
  })

  said = @stated + @suggested
  repeats = @repeated.filter(fact => not said.any(each => conflicts(each, fact)))
  granted = distinct(@assumed)  // Every mention of somebody takes the same things for granted.
  assumed = repeats + granted + possessions + disputed_commonplaces(said + granted, @cast.beliefs)
  firm = assumed + @stated
  kept = @suggested.filter(fact => not firm.any(each => conflicts(each, fact)))
  Speech { assumed, stated: kept + @stated }
}

pub fn Listener.state(edit self, fact: Fact, mood: Mood = :stating) {
  match mood {
    :stating => @stated.push(fact)
    :hedging => {}
    :assuming => @assumed.push(fact)
  }

  if fact.verb == "have" and fact.holds and nouns.is_being(fact.object) {
    @cast.recent.push(fact.who + [fact.object])
  }
}

// Drops whatever was only suggested, and goes against this.
pub fn Listener.overrule(edit self, fact: Fact) {
  @suggested.retain(earlier => not conflicts(earlier, fact))
}

// The "no" of "My llama? No" denies the llama that it repeats.
pub fn Listener.drop_repeats_against(edit self, answer: Fact) {
  @repeated.retain(fact => not conflicts(fact, answer.at(:now)))
}

// Whether the reply confirms this or denies it, and doesn't only repeat it.
pub fn Listener.settles(self, news: Fact) -> Bool {
  (@assumed + @had + @stated + @suggested).any(fact => fact.implies(news) or conflicts(fact, news))
}

pub fn Listener.suggest(edit self, fact: Fact) {
  @overrule(fact)
  @suggested.push(fact)
}

pub fn Listener.yes_or_no(self) -> YesOrNo? {
  if @question.asks is :whether(choice) { choice } else { none }
}

// What "I'm glad" says, if that's what she asked.
fn Listener.gladness(self) -> Fact? {
  if @question.kind is :glad_check(_) { @yes_or_no()?.yes } else { none }
}

// After one of these, "my boat" is a boat that you no longer have.
const partings = word_set("die divorce escape explode leave lose sell sink")

// Takes these for granted, as the setting of what the predicate says.
pub fn Listener.assume_all(edit self, assumed: [Fact], predicate: Predicate) {
  affirms_nothing = predicate.is_negated or predicate.is_hedged or predicate == Predicate {}
  for fact in assumed {
    is_past = predicate.is_past or predicate.is_perfect
    is_hers = @question.assumptions.any(each => each.implies(fact))
      or (@question.kind is :query(news) and news.at(:now).implies(fact))
    if affirms_nothing and is_hers {
      @repeated.push_unique(fact)
    } else if not is_past or fact.verb != "have" or nouns.is_for_life(fact.object) {
      @assumed.push(fact)
    } else if partings.has(predicate.verb) and not @believes(fact) {
      @assumed.push(fact.at(:before))
    } else {
      @had.push(fact)
    }
  }
}

fn Listener.believes(self, fact: Fact) -> Bool { @cast.beliefs.any(each => each.implies(fact)) }

// Takes for granted each "my brother" and "his dog" in the phrase. Returns whether there were any.
pub fn Listener.hear_possessives(
  edit self,
  phrase: [Word],
  predicate: Predicate = Predicate {},
) -> Bool {
  var is_any = false
  for at, word in phrase {
    if word.text is not "my" | "our" | "his" { continue }
    mention = @cast.read_mention(phrase[at..], subject: []) else continue
    @assume_all(mention.assumed, predicate)
    if not mention.assumed.is_empty() { @cast.recent.push(mention.who) }
    is_any = true
  }

  is_any
}

// Whether the words leave it to her question to say what, as "it" and "that swan" do.
fn points_back(complement: [Word], topic: Fact) -> Bool {
  plain_text(complement) is "" | "it" | "that" | "them" | "any such thing"
    or (complement[0].text is "that" | "those"
      and nouns.object_key(complement[1..]) == topic.object)
}

// What a verb and its complement would state in the present tense, with no "not".
fn Listener.activity(self, who: Who, verb: Str, complement: [Word]) -> List<Fact> {
  // The "one" of "I don't have one" is whoever she asked about.
  if verb == "have"
      and plain_text(complement) == "one"
      and questions.existence(@question.subject()).last() is some(owned)
      and owned.who == who {
    return [owned]
  }

  if verb == "be"
      and who.is_empty()
      and plain_text(complement) is "glad" | "glad of it" | "glad of that" | "glad about it"
      and @gladness() is some(glad) {
    return [glad]
  }

  // "I still play" and "I regret it" leave her question to say what.
  if @yes_or_no() is some(choice) and points_back(complement, choice.topic) {
    for asked in [choice.topic, choice.yes] {
      if verb == asked.verb or verb == "do" { return [Fact { ..asked, who, holds: true }] }
    }

    if choice.topic.verb == "like" and not complement.is_empty() {
      return complements.meaning(@cast, who, verb, words.split_words(choice.topic.wording))
    }
  }

  // "I don't regret anything" takes in what she asked about.
  if plain_text(complement) == "anything" and @yes_or_no() is some(choice) {
    for asked in [choice.topic, choice.yes] {
      if who == asked.who and verb == asked.verb { return [Fact { ..asked, holds: true }] }
    }
  }

  // "He's my brother" adds nothing to what it takes for granted.
  if verb == "be"
      and @cast.read_mention(complement, subject: who) is some(same)
      and same.who == who
      and text_at(complement, 0) == "my" {
    return []
  }

  // "Him" and "Theo" both come to "my brother".
  if text_at(complement, 0) != "it"
      and verb != "be"
      and @cast.read_mention(complement, subject: who) is some(mention)
      and mention.size == 1
      and not mention.who.is_empty() {
    spelled_out = words.split_words("my {mention.who.join("'s ")}")
    return complements.meaning(@cast, who, verb, spelled_out + complement[1..])
  }

  complements.meaning(@cast, who, verb, complement)
}

// At a check on a town, "there" is that town.
fn Listener.with_town(self, complement: [Word]) -> List<Word> {
  home = @question.premise() else return complement
  last = complement.size - 1
  if home.verb != "live in" or text_at(complement, last) != "there" { return complement }
  if plain_text(complement) == "it there" { return complement[..last] }
  complement[..last] + words.split_words("in {home.wording}")
}

// Whether the reply so far has answered her, if only in passing, as "my ferret Bob" can.
pub fn Listener.has_answer(self) -> Bool {
  @stated.any(fact => @question.is_answered_by(fact))
    or @assumed.any(fact => @question.is_answered_by(fact))
}

pub fn Listener.takes_guess(edit self, guess: Guess) -> Bool {
  is_answered = @has_answer()
  @guesser.takes(guess, is_answered)
}

// Whether it only evades her question, as "I live somewhere nice" does.
fn Listener.is_evaded_by(self, fact: Fact) -> Bool {
  :which(who, attribute) = @question.asks else return false
  fact.who == who
    and fact.verb == attribute.verb.cut(' ').0
    and answers.is_evasion(words.split_words(fact.wording))
}

fn Listener.is_past_queried(self, fact: Fact) -> Bool {
  @question.kind is :query(news) and news == fact.at(:before)
}

// "Still", "again" and "stopped" all suppose that it was so before.
fn Listener.assume_past(edit self, fact: Fact, predicate: Predicate) {
  if fact.holds and (not @believes(fact) or @is_past_queried(fact)) {
    @assume_all([fact.at(:before)], predicate)
  }
}

// Whether it's as in "I didn't have a brother", which means that you never had one.
fn denies_close_family(fact: Fact, predicate: Predicate) -> Bool {
  fact.who.is_empty()
    and fact.verb == "have"
    and fact.object is "brother" | "sister" | "mother" | "father"
    and predicate.is_negated
    and predicate.is_past
    and not predicate.complement.any(word => nouns.detail_starters.has(word.text))
}

// Applies the predicate's tense and "not" to a fact.
fn Listener.hear_fact(edit self, fact: Fact, predicate: Predicate, mood: Mood) {
  if predicate.is_negated and not fact.holds { return }  // Not hating isn't liking.
  if predicate.assumes_past { @assume_past(fact, predicate) }
  signed = if predicate.is_negated { fact.opposite() } else { fact }
  if not predicate.is_about_past() { return @state(signed, mood) }

  // "He hasn't raced for years" is about the present.
  if predicate.is_perfect and fact.detail.words().first() is some("for" | "since") {
    end = predicate.complement.find_where(word => word.text is "for" | "since")
    wording = words.typed_text(predicate.complement[..end else 0])
    if predicate.is_negated {
      @assume_past(Fact { ..fact, detail: "", wording }, predicate)
    }

    return @state(Fact { ..signed, detail: "", wording }, mood)
  }

  @state(signed.at(:before), mood)
  is_never = predicate.is_never or denies_close_family(fact, predicate)
  if is_never and not predicate.is_lapsed { return @state(signed, mood) }
  if mood != :stating { return }

  // "I used to" only confirms the past that "I still smoke" took for granted.
  goes_on = @is_past_queried(fact) and @believes(fact)
  if predicate.is_lapsed and not (predicate.is_negated or goes_on) { @suggest(fact.opposite()) }

  // "I didn't have a husband" is aimed at the one that she's just spoken of.
  if not predicate.is_lapsed and not signed.holds and @question.is_challenged_by(signed) {
    @suggest(signed)
  }
}

// The remark of your own that "I do now" or "I stopped" picks up, if it isn't about her question.
fn Listener.resumed_remark(self, who: Who, predicate: Predicate) -> Fact? {
  (remark, earlier) = try @last_remark
  if remark.who != who or not remark.holds or remark.detail == "to" { return none }

  is_verb_unsaid = predicate.verb == ""
  if is_verb_unsaid and predicate.is_about_past() { return none }

  is_aside = @yes_or_no() is some(choice) and choice.topic.who != who

  // After "Do you still pull teeth?", the "am" of "I was rich, but I'm not" can't be about that.
  if is_verb_unsaid and predicate.helper == "be" and remark.verb == "be" and earlier.is_past {
    could_answer =
      @yes_or_no() is some(choice) and (choice.helper == "be" or choice.topic.verb == "be")
    if not could_answer { return remark }
  }

  resumes = match (earlier.is_past, earlier.is_negated) {
    (true, true) => is_verb_unsaid
      and not predicate.is_negated
      and (earlier.is_lapsed or is_aside or predicate.says_now or not earlier.is_never)
    (true, false) => earlier.is_lapsed or is_aside
    (false, _) => is_aside and is_verb_unsaid and predicate.is_negated == earlier.is_negated
  }

  if resumes { remark } else { none }
}

// After "Are you glad that he races?", "I'm not" answers her, and "he doesn't" is about the racing.
fn Listener.answer_glad_check(
  edit self,
  choice: YesOrNo,
  who: Who,
  predicate: Predicate,
  mood: Mood,
) -> Bool {
  is_degree = predicate.helper == "" and not (predicate.is_past or predicate.is_never)  // "Very"
  is_answer = is_degree or (who.is_empty() and predicate.helper == "be")
  if not is_answer and who != choice.topic.who { return false }

  asked = if is_answer { choice.yes } else { choice.topic }
  @hear_fact(asked, Predicate { ..predicate, is_perfect: false }, mood)
  true
}

// Whether it sets the present against the past, as "I still do" and "I don't now" do.
fn stresses_present(predicate: Predicate) -> Bool {
  is_denied_now = predicate.is_negated
    and (predicate.says_now or predicate.is_recent or predicate.helper == "have")
  (predicate.assumes_past or is_denied_now) and not predicate.is_about_past()
}

// An answer to her query may be in another tense than the news.
fn Listener.answer_query(
  edit self,
  choice: YesOrNo,
  news: Fact,
  predicate: Predicate,
  mood: Mood,
) -> Bool {
  // After "You once smoked?", "I don't anymore" says that you did.
  if news.time == :before and stresses_present(predicate) {
    @state(choice.topic.at(:before), mood)
    @state(Fact { ..choice.topic, holds: not predicate.is_negated }, mood)
    return true
  }

  // A bare "I don't" is a no there, as "I didn't" is after "You have a llama?".
  is_other_tense = predicate.is_about_past() != (news.time == :before)
  if news.holds and predicate.is_negated and is_other_tense {
    if mood == :stating { @has_said_no = true }
    if news.time == :before { return true }
  }

  @answer_question(choice, news.who, predicate, mood)
}

fn Listener.answer_question(
  edit self,
  choice: YesOrNo,
  who: Who,
  predicate: Predicate,
  mood: Mood,
) -> Bool {
  // After "You have a llama?", "he doesn't" isn't about having one.
  if choice.topic.verb == "have" and who != choice.topic.who {
    @blank_count += 1
    return false
  }

  // After "Has he stopped?", both "he hasn't" and "he didn't" are about the stopping.
  is_about_past = predicate.is_about_past() and not predicate.is_lapsed
  if choice.helper == "have" and is_about_past and not predicate.is_never {
    answer = if predicate.is_negated { choice.yes.opposite() } else { choice.yes }
    @hear_outcome(Fact { ..answer, who }, mood)
    return true
  }

  // After "Do you still?", "I haven't" means not lately, and doesn't challenge the past.
  is_lately = predicate.is_perfect and not predicate.is_never and choice.topic == choice.yes
  tensed = if is_lately { Predicate { ..predicate, is_perfect: false } } else { predicate }
  asked = if tensed.is_past or tensed.is_perfect { choice.topic } else { choice.yes }
  @hear_fact(Fact { ..asked, who, holds: true }, tensed, mood)
  true
}

// Reads "he hasn't" or "I never did", whose verb comes from your own remark or else her question.
fn Listener.hear_unsaid_verb(edit self, who: Who, predicate: Predicate, mood: Mood) -> Bool {
  if @resumed_remark(who, predicate) is some(remark) {
    // "I never smoked, but I do now" leaves the "never" in the past.
    if not predicate.is_negated and @stated.last() == remark.opposite() { _ = @stated.pop() }
    @hear_fact(remark, predicate, mood)
    return true
  }

  choice = @yes_or_no() else return false
  match copy @question.kind {
    :glad_check(_) => @answer_glad_check(choice, who, predicate, mood)
    :query(news) if news.who == who => @answer_query(choice, news, predicate, mood)
    :ordinary | :gossip | :check(_) | :query(_) => @answer_question(choice, who, predicate, mood)
  }
}

type Change = stop | start | carry_on

// Recognizes "stopped racing", "took it up" and the like, and returns the words that say what.
fn read_change(predicate: Predicate) -> (Change, List<Word>)? {
  rest = predicate.complement
  particle = rest.first_items(2).find_where(word => word.text == "up")
  what = if particle is some(at) { rest[..at] + rest[at + 1..] } else { rest }
  match predicate.verb {
    "stop" | "quit" | "retire" => (:stop, what)
    "give" if particle is not none => (:stop, what)
    "start" | "begin" => (:start, what)
    "take" if particle is not none => (:start, what)
    "keep" | "continue" if read_verb(text_at(rest, 0)).form == :gerund => (:carry_on, what)
    else => none
  }
}

// The habit that was stopped or started, with no detail, since that says when it changed.
fn Listener.habit(self, who: Who, predicate: Predicate, what: [Word]) -> Fact? {
  end = what.find_where(word => word.text is "years" | "ages") else what.size
  named = what[..min(end, nouns.detail_start(what))]
  verb = read_verb(text_at(named, 0))
  if verb.form == :gerund { return try @activity(who, verb.base, named[1..]).first() }

  topic = @resumed_remark(who, predicate) else (try @yes_or_no()).topic
  if topic.verb == "have" and who != topic.who { return none }

  is_topic = plain_text(named) is "" | "it" | "that"
    or nouns.object_key(named) == topic.object
    or plain_text(what).ends_with("ago")
  if is_topic { Fact { ..topic, who } } else { none }
}

fn Listener.hear_change(edit self, change: Change, habit: Fact, predicate: Predicate, mood: Mood) {
  if change == :start and predicate.is_never and not predicate.assumes_past {
    @state(habit.at(:before).opposite(), mood)
  }

  if change != :start or predicate.assumes_past { @assume_past(habit, predicate) }
  goes_on = (change == :stop) == predicate.is_negated
  @hear_outcome(if goes_on { habit } else { habit.opposite() }, mood)
}

// States how a habit stands after a change, which a later change can undo.
fn Listener.hear_outcome(edit self, outcome: Fact, mood: Mood) {
  if mood != :stating or @stated.any(earlier => conflicts(earlier, outcome)) {
    @state(outcome, mood)
  } else {
    @suggest(outcome)  // "He stopped, but he's started again" isn't a contradiction.
  }
}

// Whether it's as in "I like living in Pellwick" or "I'm from Pellwick", which give that town.
fn Listener.gives_in_passing(self, who: Who, predicate: Predicate, right: Fact) -> Bool {
  rest = predicate.complement
  first = read_verb(text_at(rest, 0))
  if predicate.verb is "like" | "love" | "enjoy" | "prefer" | "hate" and first.form == :gerund {
    return @activity(who, first.base, rest[1..]).any(fact => fact.implies(right))
  }

  who == right.who
    and predicate.verb is "be" | "come"
    and not (predicate.is_negated or predicate.is_past)
    and text_at(rest, 0) is "in" | "from"
    and answers.gives(rest, right)
}

// Reads "knows that I smoke" or "regrets smoking", which take the smoking for granted.
fn Listener.hear_attitude(edit self, who: Who, predicate: Predicate, mood: Mood) -> Bool {
  rest = predicate.complement
  first = read_verb(text_at(rest, 0))
  if predicate.verb is "regret" | "remember" and first.form == :gerund {
    @assume_all(@activity(who, first.base, rest[1..]).map(deed => deed.at(:before)), predicate)
  }

  is_feeling = predicate.verb == "be" and text_at(rest, 0) is "glad" | "happy" | "proud" | "sad"
  is_knowing = predicate.verb is "know" | "realize" | "realise" | "remember" | "forget" | "regret"
  if mood == :assuming or not (is_feeling or is_knowing) { return false }

  after = if is_feeling { rest[1..] } else { rest[..] }
  clause = if text_at(after, 0) == "that" { after[1..] } else { after }
  mention = @cast.read_mention(clause) else return false
  if mention.size == clause.size { return false }

  before = @assumed.size
  _ = @hear_clause(clause, :assuming)
  if predicate.verb == "know" and @assumed.size > before {
    @hear_fact(questions.knowing(who, @assumed[@assumed.size - 1]), predicate, mood)
  }

  if is_feeling
      and rest[0].text == "glad"
      and who.is_empty()
      and (@gladness(), @question.premise()) is (some(glad), some(premise))
      and @assumed[before..].any(fact => fact.implies(premise)) {
    @hear_fact(glad, predicate, mood)
  }

  true
}

// Reads what's said of `who`, and returns whether that made sense.
pub fn Listener.hear_predicate(
  edit self,
  who: Who,
  take predicate: Predicate,
  outer: Mood,
) -> Bool {
  mood = if predicate.is_hedged { :hedging } else { outer }
  shared_size = replace(edit predicate.shared_size, 0)
  @last_clause = (who, predicate)
  if predicate.verb == "" { return @hear_unsaid_verb(who, predicate, mood) }
  if @hear_attitude(who, predicate, mood) { return true }
  if @truth_behind_trick() is some(right) and @gives_in_passing(who, predicate, right) {
    @state(right, mood)
  }

  _ = @hear_possessives(predicate.complement[shared_size..], predicate)
  if read_change(predicate) is some((change, what))
      and @habit(who, predicate, what) is some(habit) {
    // "He'll never stop" says that he hasn't.
    is_vow = predicate.is_hedged and predicate.is_negated and change == :stop
    @hear_change(change, habit, predicate, if is_vow { outer } else { mood })
    return true
  }

  if text_at(predicate.complement, 0) == "no" and predicate.complement.size > 1 {
    noun = predicate.complement[1].text
    is_countable = nouns.is_being(noun) and nouns.noun_key(noun) == noun
    predicate.complement[0] = Word(if is_countable { "a" } else { "any" })
    predicate.is_negated = true
  }

  if plain_text(predicate.complement) == "nothing" {
    predicate = Predicate { ..predicate, complement: [Word("anything")], is_negated: true }
  }

  if predicate.verb == "have" and plain_text(predicate.complement) is "any idea" | "any clue" {
    predicate = Predicate { ..predicate, verb: "know", complement: [] }
  }

  if predicate.is_negated and predicate.verb == "stand" { predicate.verb = "like" }
  if predicate.is_never and predicate.verb == "marry" and predicate.complement.is_empty() {
    predicate = Predicate { ..predicate, verb: "be", complement: [Word("married")] }
  }

  guessed = guesses.from_clause(who, predicate, mood == :stating, @question, @expected)
  found: List<Fact> = if guessed is some(guess) and @takes_guess(guess) {
    [guess.value]
  } else {
    @activity(who, predicate.verb, @with_town(predicate.complement))
  }

  if found.is_empty() { @blank_count += 1 }

  // Denying two things at once denies neither.
  if predicate.is_negated and found.size > 1 { return true }
  for fact in found.map(each => answers.recognized(each, @question, @expected)) {
    if not @is_evaded_by(fact) { @hear_fact(fact, predicate, mood) }
  }

  if found.first() is some(remark) { @last_remark = (remark, predicate) }

  true
}

// Reads "Theo is my brother", whether or not the name is one that she's heard.
fn Listener.hear_introduction(edit self, phrase: [Word], mood: Mood) -> Bool {
  [name, link, ..] = phrase else return false
  if link.text is not "is" | "'s" { return false }
  is_negated = text_at(phrase, 2) == "not"
  rest = phrase[if is_negated { 3 } else { 2 }..]
  mention = @cast.read_mention(rest, subject: []) else return false
  noun = mention.who.last() else return false
  if text_at(rest, 0) != "my" or not nouns.is_being(noun) { return false }
  if not @cast.is_name(name, mention.who) and @cast.by_name(name.text) is none { return false }

  _ = @hear_possessives(rest)
  fact = if nouns.one_of_many(noun, [name]) is some(which) {
    nouns.having(mention.who[..mention.who.size - 1], which)
  } else {
    nouns.named(mention.who, [name])
  }

  @hear_fact(fact, Predicate { is_negated }, mood)
  true
}

// Any word may be a verb, but not "the" in "I the", nor "tall" in "he very tall".
fn is_plausible(predicate: Predicate, subject: [Word], rest: [Word]) -> Bool {
  if predicate.verb == "" or read_verb(predicate.verb).is_listed { return true }

  last = text_at(subject, subject.size - 1)
  takes_plain_form = last is "i" | "we" | "they" or verbs.without_s(last) != last
  mentions.can_be_in_noun(predicate.verb)
    and (takes_plain_form or rest.any(word => predicates.looks_like_verb(word.text)))
}

// Whether it says that there's no such person, as "he doesn't exist" and "he's not my husband" do.
fn denies_existence(who: Who, predicate: Predicate) -> Bool {
  if not predicate.is_negated or predicate.is_hedged { return false }

  rest = plain_text(predicate.complement)
  is_present = not (predicate.is_past or predicate.is_perfect)
  (predicate.verb == "exist" and rest == "")
    or (predicate.verb == "be" and is_present and who is [noun] and rest == "my {noun}")
}

// Reads a clause that starts with its subject, and returns whom it's about if it made sense.
pub fn Listener.hear_clause(edit self, phrase: [Word], mood: Mood) -> Who? {
  if @hear_introduction(phrase, mood) { return some([]) }
  mention = try @cast.read_mention(phrase)
  var predicate = read_predicate(phrase[mention.size..]), who = copy mention.who
  if mention.size == phrase.size { return none }

  if denies_existence(who, predicate) and who.last() is some(noun) {
    @state(nouns.having(who[..who.size - 1], noun).opposite(), mood)
    @cast.recent.retain(each => each != who)
    return who
  }

  // "It's a long story" isn't about the parrot.
  is_naming = text_at(predicate.complement, 0) is "called" | "named"
  if phrase[0].text == "it" and predicate.verb == "be" and not is_naming { return none }
  if who.last() is some("name") and predicate.verb == "be" and not predicate.complement.is_empty() {
    _ = who.pop()
    predicate.complement.insert(0, Word("called"))
  }

  has_topic = @yes_or_no() is not none or @resumed_remark(who, predicate) is not none
  if predicate.verb == "" and not has_topic { return none }
  if not is_plausible(predicate, phrase[..mention.size], phrase[mention.size..]) { return none }

  // "Ivor is lovely" has his name in it already.
  if @question.asks == :which(who, :called) and @cast.by_name(phrase[0].text) == who {
    @guesser.stop()
  }

  @assume_all(mention.assumed, predicate)
  _ = @hear_predicate(who, predicate, mood)
  if not who.is_empty() and predicate.verb != "have" { @cast.recent.push(who) }
  who
}
