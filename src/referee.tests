// Follows whole rides with its own record of what's been accepted, and says how she has to take
// each line. It shares the reading of English with the game, and `conflicts`, which is proved. Keep
// it apart from Ride and Memory, since they're what it checks.
import random
import ./facts { Fact, conflicts }
import ./players
import ./questions { Question }
import ./remarks
import ./replies { Reading, read_reply }
import ./rides { Ride }

type Ruling = not_caught | accepts | queries | objects

// A reply that's waiting for you to stand by it.
data Queried { news: Fact, said: List<Fact>, outright: List<Fact>, is_challenge: Bool }

type Referee {
  known: List<Fact>,
  story: List<Fact> = [],
  queried: Queried? = none,
  is_pressing: Bool = false,
  dodge_count: Int = 0,
  caught_count: Int = 0,
}

fn goes_against(said: [Fact], others: [Fact]) -> Bool {
  said.any(fact => others.any(other => conflicts(fact, other)))
}

fn bears_out(grounds: [Fact], fact: Fact) -> Bool { goes_against(grounds, [fact.opposite()]) }

// Rule 1: what's left of her question once a reply's challenges are taken out.
fn unchallenged(question: Question, said: [Fact]) -> List<Fact> {
  denied = question.assumptions.filter(part => goes_against(said, [part]))
  nobodies = denied.filter(part => part.verb == "have").map(part => part.who + [part.object])
  question.assumptions.filter(part => {
    not denied.has(part) and not nobodies.any(who => part.who.starts_with(who))
  })
}

fn Queried.is_taken_back_by(self, reading: Reading) -> Bool {
  said = reading.speech.facts()
  goes_against(said, [@news]) or (reading.is_shrug and not bears_out(said, @news))
}

fn Referee.judge(edit self, question: Question, reading: Reading) -> Ruling {
  if not reading.is_understood { return :not_caught }

  var said = reading.speech.facts(), outright = copy reading.speech.stated
  var is_challenge = reading.is_challenge
  queried = @queried.take()
  if queried is some(first) and not first.is_taken_back_by(reading) {
    said = first.said + said
    outright += first.outright
    is_challenge = first.is_challenge
  }

  is_slip = goes_against(said, @known + @story + said)  // Rule 2.

  // A line that follows a query is about the query, unless it answers her question.
  is_trick = question.detail is some(detail) and goes_against([detail], @story)
  is_seen = is_trick and not unchallenged(question, said).any(part => question.detail == part)
  is_answer = is_challenge or is_seen or outright.any(fact => question.is_answered_by(fact))
  is_shrug = reading.is_shrug and queried is none
  is_put_off = queried is not none or (said.is_empty() and not is_shrug and not @is_pressing)

  // Rule 13. She won't ask a third time, so a trick that's still standing by then has passed too.
  if is_trick and not is_seen and (is_answer or not is_put_off or @is_pressing) {
    @is_pressing = false
    if not is_answer { @dodge_count += 1 }
    return :objects
  }

  if is_answer or not is_put_off { @story += unchallenged(question, said) }

  if not is_slip {
    grounds = @known + @story + outright
    if reading.speech.assumed.first_where(fact => not bears_out(grounds, fact)) is some(news) {
      // To stand by it is to say outright whatever was new to her.
      outright += said.filter(fact => not bears_out(@known + @story, fact))
      @queried = Queried { news, said, outright, is_challenge }
      return :queries
    }

    @story += said
    if is_seen { @caught_count += 1 }
  }

  is_ruled_out = not is_trick and goes_against(question.assumptions, @story)
  @is_pressing = not (is_answer or is_shrug or @is_pressing or is_ruled_out)
  if not is_answer and not @is_pressing { @dodge_count += 1 }
  if is_slip { :objects } else { :accepts }
}

// How she took a line, going by what was printed.
fn ruling_in(printed: Str) -> Ruling {
  objections = ["I know that for a fact.", "But I asked you '", "Do make up your mind."]
  if objections.any(words => printed.contains(words)) { return :objects }
  if printed.contains("Is that right?") { return :queries }
  if printed.contains("Speak up") or printed.contains("Wrong about what") { return :not_caught }
  :accepts
}

// Types the line, and expects the game to take it as the referee does.
fn Referee.check(edit self, edit ride: Ride, line: Str) -> Ruling {
  (some(question), some(prompt)) = (copy ride.question, ride.prompt()) else panic("it's over")
  reading = read_reply(line, prompt, @known + @story + (@queried?.said else []))
  ruling = @judge(question, reading)

  before = copy ride
  printed = remarks.layout(ride.reply(line)).words().list().join(" ")
  expect ruling_in(printed) == ruling
  expect Set.of(ride.memory.story) == Set.of(@story)
  expect ride.slips.size == before.slips.size + if ruling == :objects { 1 } else { 0 }
  expect ride.dodge_count == @dodge_count and ride.caught_count == @caught_count
  expect printed.contains("I was testing you") == (ride.caught_count > before.caught_count)
  match ruling {
    :not_caught => expect ride == before
    :queries =>
      expect ride.prompt()?.asks is some(:whether(choice)) and choice.yes == @queried?.news
    :accepts | :objects => expect printed.contains("But you haven't told me.") == @is_pressing
  }

  ruling
}

// Checks a whole ride with a random player, and returns how she took each line.
fn checked_ride(seed: Int) -> List<Ruling> {
  var ride = rides.start(seed).0, rng = random.new(~seed), rulings = List<Ruling>()
  var referee = Referee { known: ride.life.known }
  while ride.question is not none {
    rulings.push(referee.check(edit ride, players.next_line(edit rng, ride)))
  }

  rulings
}

test "through any ride, she objects, queries and accepts exactly when the rules say" (seed: Int) {
  _ = checked_ride(seed)
}

// The pairs show that the player gets to such corners as an objection straight after a query.
test "the rules hold through 300 rides, in which every ruling follows every other" {
  set_time_limit(120s)
  var pairs = Set<(Ruling, Ruling)>()
  for seed in 0..300 {
    rulings = checked_ride(seed)
    for at in 1..rulings.size { pairs.add((rulings[at - 1], rulings[at])) }
  }

  expect pairs.size == Ruling.all.size * Ruling.all.size
}

// Random rides seldom put a challenge, a query and a change of mind together.
test "the rules hold for every three of these lines, against gossip in two parts" {
  set_time_limit(120s)
  lines: List<Text> = [
    "Yes",
    "No",
    "Maybe",
    "The road is wet",
    "My llama spits",
    "I have no husband",
    "I have no husband. My llama spits",
    "My husband never wrote limericks. My llama spits",
    "No. My husband doesn't write limericks",
  ]
  var ride = rides.start(0).0
  var referee = Referee { known: ride.life.known }
  for _ in 0..10 { _ = referee.check(edit ride, "Maybe") }
  expect ride.question?.words == "Does your husband still write limericks?"

  for _ in 0..3 { _ = referee.check(edit ride, each(lines)) }
}

test "the rules hold for every three of these lines, at a trick and at an honest check" {
  set_time_limit(120s)
  lines: List<Text> = [
    "Yes",
    "No",
    "Maybe",
    "The road is wet",
    "My llama spits",
    "What brother?",
    "He's called Conrad",
    "That's a lie. My llama spits",
    "No. My brother is called Conrad",
    "No. My brother comes to the wedding",
  ]
  is_honest = each(true, false)
  for seed in 0..2000 {
    var ride = rides.start(seed).0
    var referee = Referee { known: ride.life.known }
    if not ride.life.known.any(fact => fact.wording == "Conrad") { continue }
    for _ in 0..13 { _ = referee.check(edit ride, "Maybe") }
    name = ride.question?.detail else continue
    if name.verb != "be called" or (name.wording == "Conrad") != is_honest { continue }

    for _ in 0..3 {
      if ride.question is not none { _ = referee.check(edit ride, each(lines)) }
    }

    return
  }

  panic("she never asks that")
}

test "standing by a reply doesn't make an answer of old news that it took for granted" {
  var ride = rides.start(0).0
  var referee = Referee { known: ride.life.known }
  for _ in 0..12 { _ = referee.check(edit ride, "Maybe") }
  expect referee.check(edit ride, "My llama knows that I live in Pellwick") == :queries
  expect referee.check(edit ride, "Yes") == :accepts and referee.is_pressing
}
