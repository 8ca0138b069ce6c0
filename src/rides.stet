// One ride: whose turn it is, and what each reply leads to.
part rides/agenda, rides/responses, rides/scores

import ./checks
import ./corrections { Correction, Retry }
import ./facts { Fact }
import ./lives { Life }
import ./memory { Memory, Objection, agree, is_left_standing, settle }
import ./nouns
import ./questions { Question }
import ./remarks { Exchange, Line, Outcome }
import ./replies { Reading, read_reply }
import ./turns { Attempt, Held, Score, Stance, Turn, takes_back }
import ./wording

// How she has taken a turn.
type Ruling = queries(Fact) | objects(Objection) | accepts(Outcome)

// What she does after that.
type Sequel = awaits_answer | asks_again | goes_on

pub type Ride {
  pub readonly life: Life,
  pub readonly memory: Memory,
  pub readonly question: Question? = none,  // none once you've arrived
  pub readonly slips: List<Objection> = [],
  pub readonly first_slip: Text = "",  // what you said then, as she put it
  pub readonly dodge_count: Int = 0,
  pub readonly trick_count: Int = 0,
  pub readonly caught_count: Int = 0,
  seed: Int,
  agenda: List<Question>,
  told: List<Fact> = [],      // the part of the story that you said outright
  has_pressed: Bool = false,  // She asks each question twice at most.
  held: Held? = none,
  correction: Correction = :too_early,
  follow_up_count: Int = 0,
  has_drawn_checks: Bool = false,
  has_called_back: Bool = false,
  exchanges: List<(Exchange, Int)> = [],  // each with the size of the story after it
}
  // She goes by the known part of this life, and no other.
  claim @memory.known == @life.known

// A ride, and how it opens.
pub fn start(seed: Int) -> (Ride, List<Line>) {
  (life, agenda) = lives.draw(seed)
  var ride = Ride { life, memory: Memory(life.known), seed, agenda }
  opening: List<Line> = [
    :narration(
      "It's raining, you're late, and one gray hatchback looks much like another. This one has pulled away before you notice the old lady in the back seat, under a hat like a cake."
    ),
    :speech(
      "You must be {life.name}! I'm your Great-Aunt Odile. Fancy our never meeting until a wedding. Now, I want to hear everything."
    ),
  ]
  lines = opening + ride.move_on([])
  (ride, lines)
}

// If her question is a trick, what she'll say against its premise if you let that pass.
fn Ride.trap(self) -> Objection? {
  claim (result is not none)
    == (@question?.premise() is some(premise) and not @memory.allows([premise]))
  claim if result is some(found) { @question?.premise() == found.said }

  @memory.objection_to([try @question?.premise()])
}

// What she's waiting for you to answer.
pub fn Ride.prompt(self) -> Question? {
  if @held is some(held) {
    questions.query(held.news, held.reading.speech.facts())
  } else {
    @question
  }
}

// Makes a turn of the line, and of the reply that she was querying if the line stands by that.
fn Ride.begin_turn(edit self, heard: Reading, line: Str) -> Turn {
  question = copy @question else panic("the ride is over")
  (stance, reading, typed): (Stance, Reading, Text) = match @held.take() {
    none => (:fresh, heard, line)
    some(held) => match turns.stand_by(held, heard, @memory) {
      some(joined) => (:stands_by, joined, "{held.typed} ... {line}")
      none => (:takes_back, heard, line)
    }
  }

  if stance == :takes_back and copy @correction is :pending(retry) {
    @correction = :taken_back(retry)
  }

  said = reading.speech.facts()
  Turn { question, trap: @trap(), attempt: @attempt(), stance, reading, typed, said }
}

fn Ride.attempt(self) -> Attempt {
  if @correction is :pending(_) { return :correction }
  if @has_pressed { :second } else { :first }
}

// Her objection to what the turn lets pass, which comes before any to its own words.
fn Ride.objection_to_assumptions(self, turn: Turn) -> Objection? {
  if turn.falls_for_trick() { return turn.trap }

  // Your first go may have ruled one out, as "What husband?" does before "I meant yes".
  if @correction.has_gone_back() { @memory.objection_to(turn.let_pass()) } else { none }
}

// How a turn that she accepts leaves her question. `earlier` is the story as it was before.
fn Ride.outcome(self, turn: Turn, earlier: [Fact]) -> Outcome {
  if turn.spots_trick() { return :caught }
  if turn.stance == :takes_back { return :taken_back }
  if turn.reading.is_challenge { return :challenged }

  question = turn.question
  stated = turn.reading.speech.stated
  old_news = @life.known + earlier + question.assumptions
  invention = stated.first_where(fact => {
    (question.asks is :anything or not question.is_answered_by(fact))
      and not old_news.any(each => each.implies(fact))
  })

  if invention is some(fact) { return :invented(fact) }

  answer = stated.first_where(fact => question.is_answered_by(fact)) else return :dodged
  if (@life.known + earlier).any(each => each.implies(answer)) {
    :recognized
  } else {
    :answered(question.retort(answer))
  }
}

// Rules on the turn, and adds whatever she accepts to the story.
fn Ride.judge(edit self, turn: Turn) -> Ruling {
  if @objection_to_assumptions(turn) is some(found) { return :objects(found) }

  story_size = @memory.story.size

  // allow(slow-guard): a question has few assumptions, and this runs once for each line.
  match @memory.hear(turn.let_pass(), turn.reading.speech) {
    :queries(news) => :queries(news)
    :objects(found) => :objects(found)
    :accepts => :accepts(@outcome(turn, @memory.story[..story_size]))
  }
}

// Keeps what she'll need in order to quote the turn, query it, follow it up or check it.
fn Ride.remember(edit self, turn: Turn, ruling: Ruling) {
  exchange = Exchange { question: turn.question.words, reply: turn.typed }
  @exchanges.push((exchange, @memory.story.size))
  match ruling {
    :queries(news) => @held = Held { news, typed: turn.typed, reading: turn.reading }
    :objects(_) => {}
    :accepts(outcome) => {
      @told.extend(turn.reading.speech.stated)
      if outcome is :invented(fact) { @plan_follow_up(fact) }
    }
  }
}

fn Ride.sequel(self, turn: Turn, ruling: Ruling) -> Sequel {
  if ruling is :queries(_) { return :awaits_answer }

  is_open = not turn.ends_question() and not @correction.has_gone_back()
  if is_open and @can_ask(turn.question) { :asks_again } else { :goes_on }
}

// Ends the turn with something for you to answer, unless you've arrived.
fn Ride.ask_next(edit self, turn: Turn, ruling: Ruling, sequel: Sequel) -> List<Line> {
  match sequel {
    :awaits_answer => [:speech("Is that right?")]
    :asks_again => {
      @has_pressed = true
      [:speech("But you haven't told me. {turn.question.words}")]
    }
    :goes_on => @go_on(if ruling is :accepts(_) { turn.said } else { [] })
  }
}

// All that a line commits you to, which includes a queried reply that it stands by.
spec fn Ride.with_queried(self, next: Reading) -> [Fact] {
  said = next.speech.assumed + next.speech.stated
  held = @held else return said
  if takes_back(next, held.news) {
    said
  } else {
    held.reading.speech.assumed + held.reading.speech.stated + said
  }
}

// Whether her question is a trick, and this is a reply that challenges it.
spec fn Ride.is_trick_challenged(self, meant: [Fact]) -> Bool {
  (some(asked), some(trap)) = (@question, @trap()) else return false
  not is_left_standing(trap.said, asked.assumptions, meant)
}

// Whether a line would leave you no further chance to challenge her question.
spec fn Ride.is_committed_by(self, next: Reading) -> Bool {
  asked = @question else return false
  is_final = @has_pressed or next.is_challenge
  held = @held
    else return is_final
      or @correction is :pending(_)
      or next.is_shrug
      or @with_queried(next).size > 0
  takes_back(next, held.news)
    and (is_final or next.speech.stated.any(fact => asked.is_answered_by(fact)))
}

// Whether a line is a correction, or stands by one that she has queried.
spec fn Ride.is_corrected_by(self, next: Reading) -> Bool {
  @correction is :pending(_) and not (@held is some(held) and takes_back(next, held.news))
}

// Whether she has gone back to a question, and a line lets pass a part that's since been ruled out.
spec fn Ride.is_revived_by(self, next: Reading) -> Bool {
  asked = @question else return false
  meant = @with_queried(next)
  is_taken_up = if @held is some(held) {
    takes_back(next, held.news)
      and (next.is_challenge
        or @is_trick_challenged(meant)
        or next.speech.stated.any(fact => asked.is_answered_by(fact)))
  } else {
    @is_committed_by(next)
  }

  standing = asked.assumptions.filter(part => is_left_standing(part, asked.assumptions, meant))
  @correction.has_gone_back() and is_taken_up and not @memory.allows(standing)
}

// Whether you have yet to reply to this question, and she's asking it or will come back to it.
spec fn Ride.is_unreplied(self, question: Question) -> Bool {
  is_asking = not @correction.has_gone_back() and @held is none and @question == question
  not @has_pressed and (is_asking or @correction.waiting() == question)
}

// Takes a line that she has caught, and returns what happens next.
fn Ride.react(edit self, heard: Reading, line: Str) -> List<Line> {
  spec before = old self
  spec meant = before.with_queried(heard)
  spec falls = before.trap() is not none
    and before.is_committed_by(heard)
    and not before.is_trick_challenged(meant)
  spec revives = not falls and before.is_revived_by(heard)
  spec is_allowed = not (falls or revives) and before.memory.allows(meant)
  spec is_mended = before.is_corrected_by(heard) and is_allowed

  // All that she has accepted stays in the story, and the real life doesn't change.
  claim @memory.story.starts_with(before.memory.story) and @life == before.life

  // She objects once to every line that conflicts with something, falls for a trick or revives what
  // you ruled out, and to nothing else. Only accepting a correction takes an objection back.
  claim @slips.size
    == before.slips.size
      + (if is_allowed { 0 } else { 1 })
      - (if is_mended and @held is none and before.correction.old_score().is_slip { 1 } else { 0 })
  claim @slips.starts_with(before.slips) or before.slips.starts_with(@slips)
  claim if @slips.size > before.slips.size and not (falls or revives) {
    before.memory.justifies(@slips[@slips.size - 1], meant)
  }

  claim if revives and before.question is some(asked) {
    before.memory.justifies(@slips[@slips.size - 1], asked.assumptions)
      and @held is none
      and @memory == before.memory
  }

  // The same goes for a dodge, and a question that she has gone back to isn't dodged twice.
  claim if is_mended and @held is none and before.correction.old_score().is_dodge {
    before.dodge_count - 1 <= @dodge_count <= before.dodge_count
  } else {
    before.dodge_count <= @dodge_count <= before.dodge_count + 1
  }

  claim if before.correction.has_gone_back() and before.correction.old_score().is_dodge {
    @dodge_count <= before.dodge_count
  }

  // A correction is spent unless she queries it.
  claim (@correction is :pending(_)) == (before.is_corrected_by(heard) and @held is not none)
  claim @correction.is_unused() == before.correction.is_unused()

  // Until you use it, a correction would forgive just what this line cost.
  claim if before.correction.is_unused() {
    @correction is :available(last, cost)
      and before.question == last
      and cost.is_slip == (@slips.size > before.slips.size)
      and cost.is_dodge == (@dodge_count > before.dodge_count)
      and cost.is_catch == (@caught_count > before.caught_count)
  }

  // A question that's waiting is still to be replied to, unless the story now rules it out.
  claim if before.correction.waiting() is some(next) and not before.has_pressed and @can_ask(next) {
    @is_unreplied(next)
  }

  // If you fall for a trick, she objects to its premise, queries nothing and accepts nothing.
  claim if falls and before.question?.premise() is some(premise) {
    before.memory.justifies(@slips[@slips.size - 1], [premise])
      and @held is none
      and @memory == before.memory
  }

  // Whatever you say, a premise that goes against the story stays out of it.
  claim if before.question?.premise() is some(premise)
      and not agree([premise], before.memory.story) {
    not @memory.story.has(premise)
  }

  // You catch a trick just when she accepts a line that challenges it, unless you already have.
  spec is_new = not before.correction.has_gone_back() or not before.correction.old_score().is_catch
  spec catches = is_allowed and before.is_trick_challenged(meant) and is_new
  claim @caught_count == before.caught_count + if catches and @held is none { 1 } else { 0 }

  // She queries only news, and always does if a reply to her question takes some for granted.
  claim if @held is some(queried) {
    meant.has(queried.news)
      and queried.reading.speech.assumed.has(queried.news)
      and @memory.is_news(queried.news, heard.speech)
  }

  claim if before.question is some(asked) and before.held is none and is_allowed and @held is none {
    every fact in heard.speech.assumed {
      if before.memory.is_news(fact, heard.speech) { settle(asked.assumptions, fact) }
    }
  }

  // If she neither objects nor queries, she accepts all of it.
  claim if is_allowed and @held is none {
    every fact in meant { @memory.story.has(fact) }
  }

  // Any answer, even no or a shrug, commits you to each part of her question that it doesn't
  // challenge, unless it falls for a trick or revives what you ruled out.
  claim if before.question is some(asked)
      and before.held is none
      and not (falls or revives)
      and (heard.is_shrug or meant.size > 0) {
    every part in asked.assumptions {
      if is_left_standing(part, asked.assumptions, meant) { @memory.story.has(part) }
    }
  }

  // So does an answer in the line that takes back a queried reply.
  claim if before.question is some(asked)
      and before.held is some(first)
      and not (falls or revives)
      and takes_back(heard, first.news)
      and heard.speech.stated.any(fact => asked.is_answered_by(fact)) {
    every part in asked.assumptions {
      if is_left_standing(part, asked.assumptions, meant) { @memory.story.has(part) }
    }
  }

  // Small talk commits you to nothing, unless she has already had to ask twice or it's a
  // correction.
  claim if before.held is none
      and not (before.has_pressed or heard.is_shrug or heard.is_challenge)
      and before.correction is not :pending(_)
      and meant.size == 0 {
    every fact in @memory.story { before.memory.story.has(fact) }
  }

  // You're held to nothing but what you said, and what you let pass.
  claim if before.question is some(asked) {
    every fact in @memory.story {
      before.memory.story.has(fact)
        or (meant.has(fact) and before.memory.allows(meant) and @held is none)
        or (asked.assumptions.has(fact) and is_left_standing(fact, asked.assumptions, meant))
    }
  }

  turn = @begin_turn(heard, line)

  // A joined reply has its facts in another order, which makes no difference to her.
  prove every fact: Fact { turn.reading.speech.says(fact) == meant.has(fact) }
  prove every fact in turn.said { meant.has(fact) }
  prove every fact in meant { turn.said.has(fact) }
  prove @memory.allows(turn.said) == @memory.allows(meant)

  story_size = @memory.story.size
  ruling = @judge(turn)

  // An objection to an assumption leaves the story alone, and she objects just when the claims say.
  prove if falls or revives { ruling is :objects(_) and @memory == before.memory }
  prove (ruling is :objects(_)) == not is_allowed

  @remember(turn, ruling)
  response = @response(turn, ruling, story_size)

  sequel = @sequel(turn, ruling)
  score = @score(turn, ruling, sequel)
  @keep_score(turn, ruling, score)
  asking = @ask_next(turn, ruling, sequel)
  @correction.advance(turn.question, score, is_queried: sequel == :awaits_answer)
  response + asking
}

fn Ride.reading_of(self, line: Str) -> Reading {
  prompt = @prompt() else panic("the ride is over")
  queried = @held.map(held => held.reading.speech.facts()) else []
  read_reply(line, prompt, @memory.known + @memory.story + queried)
}

// How she takes the rest of a correction, which owes nothing to a reply that she's querying.
fn Ride.reading_again(self, rest: Str, question: Question) -> Reading {
  claim if result.is_understood {
    result.speech.assumed.size + result.speech.stated.size > 0 or result.is_shrug
  }

  corrections.read(rest, question, @memory.known + @memory.story)
}

// Goes back to the question that you last replied to, and drops any reply that she's querying.
fn Ride.reopen(edit self, last: Question, old_score: Score) {
  spec before = old self
  claim self == Ride { ..before, question: @question, held: none, correction: @correction }
  claim @correction is :pending(retry) and retry.old_score == old_score
  claim if before.held is none and not before.has_pressed {
    @question == last and @correction.waiting() == before.question
  } else {
    @question == before.question and not @correction.has_gone_back()
  }

  has_moved_on = @held is none and not @has_pressed
  waiting = if has_moved_on { replace(edit @question, last) } else { none }
  @held = none
  @correction = :pending(Retry { old_score, waiting })
}

// Takes a correction. `rest` is the part of the line after "I meant".
fn Ride.correct(edit self, rest: Str, line: Str) -> List<Line> {
  prompt = @prompt() else panic("the ride is over")
  :available(question, score) = copy @correction else {
    refusal = if @correction is :too_early {
      "You haven't said anything yet"
    } else {
      "You've had your second go"
    }

    return [:speech("{refusal}, dear. {prompt.words}")]
  }

  reading = @reading_again(rest, question)
  if @puzzlement(reading, question, is_correction: true) is some(lines) { return lines }

  @reopen(question, score)
  @react(reading, line)
}

// Takes a line that you typed, and returns what happens next.
pub fn Ride.reply(edit self, line: Str) -> List<Line> {
  spec before = old self

  // A line that she didn't catch costs nothing, and any other goes as `react` claims.
  claim if corrections.second_go(line) is none {
    heard = before.reading_of(line)
    if heard.is_understood and not heard.is_vague {
      self == before.reacted(heard, line)
    } else {
      self == before
    }
  }

  // So does a correction, at the question that you last replied to, if you have one to make.
  claim if corrections.second_go(line) is some(words) {
    if before.correction is :available(last, score)
        and before.reading_again(words, last).is_understood
        and not before.reading_again(words, last).is_vague {
      self == before.reopened(last, score).reacted(before.reading_again(words, last), line)
    } else {
      self == before
    }
  }

  // A correction that comes to no fact and no shrug costs you nothing.
  claim if corrections.second_go(line) is some(words) and before.correction is :available(last, _) {
    heard = before.reading_again(words, last)
    heard.speech.assumed.size + heard.speech.stated.size > 0 or heard.is_shrug or self == before
  }

  // What a correction would forgive is just what your last reply cost.
  claim if @correction.is_unused() and self != before {
    @correction is :available(last, score)
      and before.question == last
      and score.is_slip == (@slips.size > before.slips.size)
      and score.is_dodge == (@dodge_count > before.dodge_count)
      and score.is_catch == (@caught_count > before.caught_count)
  }

  // At most one reply is forgiven in a ride.
  claim if before.correction.is_spent() { @correction.is_spent() }
  claim if @slips.size < before.slips.size or @dodge_count < before.dodge_count {
    not before.correction.is_spent() and @correction.is_spent()
  }

  // A correction leaves a question that you haven't replied to as it was, or else rules it out.
  claim if corrections.second_go(line) is not none and before.question is some(asked) {
    if not before.correction.has_gone_back() and before.is_unreplied(asked) and @can_ask(asked) {
      @is_unreplied(asked)
    }
  }

  if corrections.second_go(line) is some(rest) { return @correct(rest, line) }

  question = copy @question else panic("the ride is over")
  reading = @reading_of(line)
  if @puzzlement(reading, question, is_correction: false) is some(lines) { return lines }

  @react(reading, line)
}

// Lets a claim speak of the ride as `react` leaves it.
fn Ride.reacted(take self, heard: Reading, line: Str) -> Ride {
  _ = @react(heard, line)
  self
}

// The same for `reopen`.
fn Ride.reopened(take self, last: Question, old_score: Score) -> Ride {
  @reopen(last, old_score)
  self
}
