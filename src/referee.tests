// Follows whole rides with its own record of what's been accepted, and says how she has to take
// each line. It shares the reading of English with the game, and `conflicts`, which is proved. Keep
// it apart from Ride and Memory, since they're what it checks.
import random
import ./facts { Fact, conflicts }
import ./helpers { Stop, unwrapped }
import ./players
import ./questions { Question }
import ./remarks
import ./replies { Reading, read_reply }
import ./rides { Ride }

type Ruling = not_caught | accepts | queries | objects

// A reply that's waiting for you to stand by it.
data Queried { news: Fact, said: List<Fact>, outright: List<Fact>, is_challenge: Bool }

data LastReply { question: Question, number: Int, ruling: Ruling }

type Referee {
  known: List<Fact>,
  story: List<Fact> = [],
  queried: Queried? = none,
  is_pressing: Bool = false,
  slip_count: Int = 0,
  number: Int = 0,           // of the question that's being replied to, counting from 0
  dodged: Set<Int> = Set(),  // by those numbers
  catches: List<Int> = [],   // with a number twice if a correction challenges its trick again
  last: LastReply? = none,
  has_corrected: Bool = false,
  is_correcting: Bool = false,
  waiting: Question? = none,
}

fn goes_against(said: [Fact], others: [Fact]) -> Bool {
  said.any(fact => others.any(other => conflicts(fact, other)))
}

fn bears_out(grounds: [Fact], fact: Fact) -> Bool { goes_against(grounds, [fact.opposite()]) }

// Rule 1: what's left of her question once a reply's challenges are taken out.
fn unchallenged(question: Question, said: [Fact]) -> List<Fact> {
  denied = question.assumptions.filter(part => goes_against(said, [part]))
  nobodies = denied.filter(part => part.verb == "have").map(part => part.who + [part.object])
  question.assumptions.filter(part => {
    not denied.has(part) and not nobodies.any(who => part.who.starts_with(who))
  })
}

fn Queried.is_taken_back_by(self, reading: Reading) -> Bool {
  said = reading.speech.facts()
  goes_against(said, [@news]) or (reading.is_shrug and not bears_out(said, @news))
}

// She leaves the question, with a dodge or without.
fn Referee.close(edit self, is_dodge: Bool) {
  // Taking back a correction leaves a question that she had moved on from as it was.
  if is_dodge and (@is_correcting or @waiting is none) { @dodged.add(@number) }
  (@is_pressing, @is_correcting, @waiting) = (false, false, none)
  @number += 1
}

fn Referee.judge(edit self, question: Question, reading: Reading) -> Ruling {
  if not reading.is_understood { return :not_caught }

  var said = reading.speech.facts(), outright = copy reading.speech.stated
  var is_challenge = reading.is_challenge
  queried = @queried.take()
  if queried is some(first) and not first.is_taken_back_by(reading) {
    said = first.said + said
    outright += first.outright
    is_challenge = first.is_challenge
  } else if queried is not none {
    @is_correcting = false
  }

  is_slip = goes_against(said, @known + @story + said)  // Rule 2.

  // A line that follows a query is about the query, unless it answers her question.
  is_trick = question.premise() is some(premise) and goes_against([premise], @story)
  is_seen = is_trick and not unchallenged(question, said).any(part => question.premise() == part)
  is_answer = is_challenge or is_seen or outright.any(fact => question.is_answered_by(fact))
  is_shrug = reading.is_shrug and queried is none
  is_final = is_shrug or @is_pressing or @is_correcting
  is_put_off = queried is not none or (said.is_empty() and not is_final)

  // Rule 10. She won't ask a third time, so a trick that's still standing by then has passed too.
  if is_trick and not is_seen and (is_answer or not is_put_off or @is_pressing) {
    @close(is_dodge: not is_answer)
    return :objects
  }

  // What a second go lets pass counts as your words, which can go against your first.
  granted: List<Fact> = if is_answer or not is_put_off { unchallenged(question, said) } else { [] }
  if @waiting is not none and goes_against(granted, @story) {
    @close(is_dodge: not is_answer)
    return :objects
  }

  @story += granted

  if not is_slip {
    grounds = @known + @story + outright
    if reading.speech.assumed.first_where(fact => not bears_out(grounds, fact)) is some(news) {
      // To stand by it is to say outright whatever was new to her.
      outright += said.filter(fact => not bears_out(@known + @story, fact))
      @queried = Queried { news, said, outright, is_challenge }
      return :queries
    }

    @story += said
    if is_seen { @catches.push(@number) }
    if @is_correcting {
      _ = @dodged.swap_remove(@number)
      if @last?.ruling == :objects { @slip_count -= 1 }
    }
  }

  is_ruled_out = not is_trick and goes_against(question.assumptions, @story)
  if is_answer or is_final or is_ruled_out or @waiting is not none {
    @close(is_dodge: not is_answer)
  } else {
    @is_pressing = true
  }

  if is_slip { :objects } else { :accepts }
}

// How she took a line, going by what was printed.
fn ruling_in(printed: Str) -> Ruling {
  objections = ["I know that for a fact.", "But I asked you '", "Do make up your mind."]
  if objections.any(words => printed.contains(words)) { return :objects }
  if printed.contains("Is that right?") { return :queries }
  refusals = ["Speak up", "Wrong about what", "had your second go", "haven't said anything yet"]
  if refusals.any(words => printed.contains(words)) { return :not_caught }
  :accepts
}

// Rules on the words after "I meant", while she's asking `asked`.
fn Referee.judge_correction(edit self, asked: Question, rest: Str) -> Ruling {
  last = copy @last else return :not_caught
  reading = read_reply(rest, last.question, @known + @story)
  is_small_talk = reading.speech.facts().is_empty() and not reading.is_shrug
  is_lost =
    not reading.unheard.is_empty() and reading.speech.stated.is_empty() and not reading.is_shrug
  if @has_corrected or not reading.is_understood or is_small_talk or is_lost { return :not_caught }

  if last.number < @number { @waiting = asked }
  (@number, @queried, @has_corrected, @is_correcting) = (last.number, none, true, true)
  @judge(last.question, reading)
}

const correction_lead = "Sorry, I meant "

// Types the line, and expects the game to take it as the referee does.
fn Referee.check(edit self, edit ride: Ride, line: Str) -> Ruling {
  (some(question), some(prompt)) = (copy ride.question, ride.prompt()) else panic("it's over")
  (number, catch_count) = (@number, @catches.size)
  var waiting = copy @waiting
  ruling = if line.strip_prefix(correction_lead) is some(rest) {
    if waiting is none and @last is some(last) and last.number < number { waiting = question }
    @judge_correction(question, rest)
  } else {
    @judge(question, read_reply(line, prompt, @known + @story + (@queried?.said else [])))
  }

  if ruling == :objects { @slip_count += 1 }
  if ruling != :not_caught and not @has_corrected { @last = LastReply { question, number, ruling } }

  before = copy ride
  printed = unwrapped(remarks.layout(ride.reply(line)))
  expect ruling_in(printed) == ruling
  expect Set.of(ride.memory.story) == Set.of(@story)
  expect ride.slips.size == @slip_count
  expect ride.dodge_count == @dodged.size and ride.caught_count == Set.of(@catches).size
  expect printed.contains("I was testing you") == (@catches.size > catch_count)

  // Rule 12.
  if waiting is some(next) and ruling is :accepts | :objects {
    is_ruled_out = goes_against(next.assumptions.filter(part => next.premise() != part), @story)
    expect (ride.prompt() == next and printed.ends_with("{next.words}\"")) != is_ruled_out
  }

  match ruling {
    :not_caught => expect ride == before
    :queries =>
      expect ride.prompt()?.asks is some(:whether(choice)) and choice.yes == @queried?.news
    :accepts | :objects => expect printed.contains("But you haven't told me.") == @is_pressing
  }

  ruling
}

// Checks a whole ride with a random player, and returns how she took each line. From the line
// numbered `corrects_from`, some are put as corrections.
fn checked_ride(seed: Int, corrects_from: Int? = none) -> List<Ruling> {
  var ride = rides.start(seed).0, rng = random.new(~seed), rulings = List<Ruling>()
  var referee = Referee { known: ride.life.known }
  while ride.question is not none {
    is_correction = corrects_from is some(first) and rulings.size >= first and rng.chance(0.5)
    line = players.next_line(edit rng, ride)
    rulings.push(
      referee.check(edit ride, if is_correction { correction_lead + line } else { line })
    )
  }

  rulings
}

test "through any ride, she objects, queries and accepts exactly when the rules say" (seed: Int) {
  _ = checked_ride(seed)
}

// The pairs show that the player gets to such corners as an objection straight after a query.
test "the rules hold through 300 rides, in which every ruling follows every other" {
  set_time_limit(120s)
  var pairs = Set<(Ruling, Ruling)>()
  for seed in 0..300 {
    rulings = checked_ride(seed)
    for at in 1..rulings.size { pairs.add((rulings[at - 1], rulings[at])) }
  }

  expect pairs.size == Ruling.all.size * Ruling.all.size
}

// Random rides seldom put a challenge, a query and a change of mind together.
test "the rules hold for every three of these lines, against gossip in two parts" {
  set_time_limit(120s)
  lines: List<Text> = [
    "Yes",
    "No",
    "Maybe",
    "The road is wet",
    "My llama spits",
    "I have no husband",
    "I have no husband. My llama spits",
    "My husband never wrote limericks. My llama spits",
    "No. My husband doesn't write limericks",
  ]
  var ride = rides.start(0).0
  var referee = Referee { known: ride.life.known }
  for _ in 0..Stop.husband.shrugs_before() { _ = referee.check(edit ride, "Maybe") }
  expect ride.question?.words == "Does your husband still write limericks?"

  for _ in 0..3 { _ = referee.check(edit ride, each(lines)) }
}

test "the rules hold for every three of these lines, at a trick and at an honest check" {
  set_time_limit(120s)
  lines: List<Text> = [
    "Yes",
    "No",
    "Maybe",
    "The road is wet",
    "My llama spits",
    "What brother?",
    "He's called Conrad",
    "That's a lie. My llama spits",
    "No. My brother is called Conrad",
    "No. My brother comes to the wedding",
  ]
  is_honest = each(true, false)
  for seed in 0..2000 {
    var ride = rides.start(seed).0
    var referee = Referee { known: ride.life.known }
    if not ride.life.known.any(fact => fact.wording == "Conrad") { continue }
    for _ in 0..Stop.first_check.shrugs_before() { _ = referee.check(edit ride, "Maybe") }
    name = ride.question?.premise() else continue
    if name.verb != "be called" or (name.wording == "Conrad") != is_honest { continue }

    for _ in 0..3 {
      if ride.question is not none { _ = referee.check(edit ride, each(lines)) }
    }

    return
  }

  panic("she never asks that")
}

test "standing by a reply doesn't make an answer of old news that it took for granted" {
  var ride = rides.start(0).0
  var referee = Referee { known: ride.life.known }
  for _ in 0..Stop.town_or_name.shrugs_before() { _ = referee.check(edit ride, "Maybe") }
  expect referee.check(edit ride, "My llama knows that I live in Pellwick") == :queries
  expect referee.check(edit ride, "Yes") == :accepts and referee.is_pressing
}

test "the rules hold through rides with corrections" {
  set_time_limit(120s)
  seed = each(0..300)
  _ = checked_ride(seed, corrects_from: seed % 25)
}

test "the rules hold for every reply, correction and next line of these, at gossip and a trick" {
  set_time_limit(120s)
  is_at_trick = each(false, true)
  challenge: Text = if is_at_trick { "That's a lie" } else { "I have no husband" }
  lines: List<Text> = [
    "Yes",
    "No",
    "Maybe",
    "The road is wet",
    "I have no mother",
    "My llama spits",
    challenge,
    "{challenge}. My llama spits",
    "No. My alpaca hums",
  ]
  var start = rides.start(0).0
  var opening = Referee { known: start.life.known }
  for _ in 0..3 { _ = opening.check(edit start, "Yes") }
  for _ in 0..7 { _ = opening.check(edit start, "Maybe") }
  expect start.question?.words == "Does your husband still write limericks?"
  while is_at_trick and not players.is_trick(start) {
    _ = opening.check(edit start, players.passing_line(start) else "Maybe")
  }

  // With small talk first, the reply is to her second asking.
  if each(false, true) { _ = opening.check(edit start, "The road is wet") }
  _ = opening.check(edit start, each(lines))
  for second in lines {
    for third in lines {
      var ride = copy start, referee = copy opening
      for line in [correction_lead + second, third, "Yes"] {
        if ride.question is not none { _ = referee.check(edit ride, line) }
      }
    }
  }
}
