import random
import ./helpers { in_first_person, ride_at }
import ./nouns { doing, having }
import ./players

test "the two lives are set side by side, and marked" {
  races = doing(["brother"], "race")
  truths: List<Fact> = [
    having([], "brother"),
    races.at(:before),
    races.opposite(),
    having([], "spouse").opposite(),
    doing([], "swim"),
  ]
  story: List<Fact> = [
    having([], "brother"),
    races.at(:before),
    races,
    having([], "wife"),
    doing([], "juggle", "with flaming torches on most weekday afternoons"),
  ]
  expect chart("Sam", truths, story) == """
    THE REAL SAM                         | | THE ONE YOU INVENTED
    -------------------------------------+-+-------------------------------------
    Sam has a brother                    |=| You have a brother
    Sam's brother no longer races        |x| Your brother still races
    Sam doesn't have a spouse            |x| You have a wife
    Sam swims                            | |
                                         |+| You juggle with flaming torches on
                                         | |   most weekday afternoons

    1 right (=), 2 wrong (x), 1 made up from nothing (+), 1 never came up.

    """
}

expect verdict(true, 0, 3) == :believed and verdict(true, 2, 0) == :suspected
expect verdict(true, 3, 9) == :seen_through and verdict(true, 0, 4) == :told_nothing
expect verdict(false, 0, 0) == :left_early
expect verdict(true, 1, 3) == :suspected and verdict(true, 2, 4) == :told_nothing
expect verdict(false, 3, 4) == :left_early

test "someone who knows the real life can always be believed, and gets nothing wrong" {
  var ride = rides.start(each(0..40)).0, trick_count = 0
  while ride.question is some(question) {
    if players.is_trick(ride) { trick_count += 1 }
    truths = copy ride.life.truths
    line = if players.passing_line(ride) is some(passing) {
      passing
    } else if question.assumptions.first_where(fact => not truths.has(fact)) is some(gossip) {
      if gossip.verb == "have" { "What {gossip.object}?" } else { "I never did" }
    } else {
      truth = truths.first_where(fact => question.is_answered_by(fact)) else panic("no answer")
      in_first_person(wording.describe(truth))
    }

    _ = ride.reply(line)
  }

  expect ending(ride).contains("Nonsense. This is") and ending(ride).contains(" 0 wrong (x)")
  score = if trick_count == 1 { "1 of 1 trick" } else { "2 of 2 tricks" }
  expect ending(ride)
    .ends_with("She objected 0 times, and you dodged 0 questions.\nYou caught {score}.\n")
}

// A row of the chart as it was printed, with each wrapped clause joined up again.
data PrintedRow { sign: Text, real: List<Text> = [], yours: List<Text> = [] }

fn add_line(edit clauses: List<Text>, line: Str) {
  if line.is_blank() { return }
  if line.starts_with("  ") {
    clauses[clauses.size - 1].add(" {line.trim()}")
  } else {
    clauses.push(line.trim())
  }
}

fn read_chart(page: Str) -> List<PrintedRow> {
  var rows = List<PrintedRow>()
  for line in page.lines().filter(line => line.has('|') and not line.starts_with("THE REAL")) {
    [left, sign, right] = line.split('|').list() else panic("a line has three columns")
    if sign != " " or not left.starts_with(" ") { rows.push(PrintedRow { sign }) }
    edit row = rows[rows.size - 1]
    add_line(edit row.real, left)
    add_line(edit row.yours, right.trim_prefix(" "))
  }

  rows
}

fn bare(fact: Fact) -> Fact { Fact { ..fact, wording: "" } }

// What each clause about this life would tell a reader. "Still" and "no longer" tell of the past
// too, and "never" stands for the present as well, unless the page has a clause for that.
fn meanings(life: [Fact], voice: wording.Voice, printed: [Text]) -> Map<Text, List<Fact>> {
  var found = Map<Text, List<Fact>>()
  for fact in life {
    plain = words.capitalized(wording.describe(fact, voice, among: life))
    found.get_or_insert(plain, []).push(bare(fact))
    if fact.time == :before { continue }

    contrast = words.capitalized(wording.describe(fact, voice, is_contrast: true))
    found[contrast] = [bare(fact), Fact { ..bare(fact), time: :before, holds: true }]
    if fact.holds or printed.has(plain) { continue }

    for denial in life.filter(each => bare(each) == bare(fact.at(:before))) {
      found.get_or_insert(words.capitalized(wording.describe(denial, voice, among: life)), [])
        .push(bare(fact))
    }
  }

  found
}

fn told_by(clauses: [Text], meaning: Map<Text, List<Fact>>) -> List<Fact> {
  clauses.flat_map(clause => meaning.get(clause) else panic("this isn't in that life: {clause}"))
}

// The printed chart, turned back into facts, with each row's sign.
fn charted(ride: Ride) -> List<(Row, Text)> {
  rows = read_chart(ending(ride))
  real = meanings(ride.life.truths, :named(ride.life.name), rows.flat_map(row => row.real))
  yours = meanings(ride.memory.story, :you, rows.flat_map(row => row.yours))
  rows.map(
    row => (Row { real: told_by(row.real, real), yours: told_by(row.yours, yours) }, row.sign)
  )
}

// A ride with a random player, who quits early about one time in four.
fn played(seed: Int) -> Ride {
  var ride = rides.start(seed).0, rng = random.new(~seed)
  while ride.question is not none and not rng.chance(0.01) {
    _ = ride.reply(players.next_line(edit rng, ride))
  }

  ride
}

test "the printed ending shows every fact of both lives, and no other" {
  ride = played(each(0..200))
  rows = charted(ride).map(((row, _)) => row)
  expect Set.of(rows.flat_map(row => row.yours))
    == Set.of(ride.memory.story.map(fact => bare(fact)))

  // The heading gives the real name.
  expect ending(ride).contains("\nTHE REAL {ride.life.name.upper_ascii()} ")
  name = nouns.named([], [words.Word(ride.life.name)])
  expect Set.of(rows.flat_map(row => row.real) + [bare(name)])
    == Set.of(ride.life.truths.map(fact => bare(fact)))
}

fn due_sign(yours: [Fact], truths: [Fact]) -> Str {
  if yours.is_empty() { return " " }
  if truths.any(truth => yours.any(fact => conflicts(fact, truth))) { return "x" }
  if truths.any(truth => yours.any(fact => conflicts(fact.opposite(), truth))) { "=" } else { "+" }
}

test "each printed row has the mark that it's due, and the tally counts them" {
  ride = played(each(0..200))
  rows = charted(ride)
  for (row, sign) in rows { expect sign == due_sign(row.yours, ride.life.truths) }

  counts = ["=", "x", "+", " "].map(wanted => rows.count(((_, sign)) => sign == wanted))
  expect ending(ride).contains(
    "\n{counts[0]} right (=), {counts[1]} wrong (x), {counts[2]} made up from nothing (+), {counts[3]} never came up.\n"
  )
}

test "what you said is printed beside the truth that it matches or goes against" {
  ride = played(each(0..200))
  truths = ride.life.truths.map(fact => bare(fact))
  for (row, sign) in charted(ride) {
    for fact in row.yours {
      expect if truths.has(fact) { row.real.has(fact) }
      expect truths.any(truth => conflicts(truth, fact))
        == row.real.any(truth => conflicts(truth, fact))

      // An invention passes as right only if it embroiders on something that is.
      expect if sign == "=" {
        row.yours.any(
          each => each.object == fact.object and truths.any(truth => truth.implies(each))
        )
      }
    }
  }
}

test "a past home that you made up isn't marked right along with the present one" {
  home = doing([], "live in", "Saltby")
  rows = read_chart(chart("Sam", [home], [doing([], "live in", "Oslo").at(:before), home]))
  expect rows == [
    PrintedRow { sign: "=", real: ["Sam lives in Saltby"], yours: ["You live in Saltby"] },
    PrintedRow { sign: "+", yours: ["You once lived in Oslo"] },
  ]
}

test "a home or a job that you used to have is made up, and its denial is right" {
  (line, past, present, truth) = each(
    (
      "No. I used to live in Oslo",
      "You once lived in Oslo",
      "You don't live in Oslo",
      "Frankie lives in Pellwick",
    ),
    (
      "No. I used to be a pilot",
      "You once worked as a pilot",
      "You don't work as a pilot",
      "Frankie works as a dentist",
    ),
  )
  ride = ride_at(:racing, [line])
  rows = read_chart(ending(ride))
  expect rows.has(PrintedRow { sign: "+", yours: [past] })
  expect rows.has(PrintedRow { sign: "=", real: [truth], yours: [present] })
  expect ending(ride)
    .contains("3 right (=), 0 wrong (x), 1 made up from nothing (+), 17 never came up.")
}

test "whatever else you say of it, another past name, home or job never shares the real one's row" {
  (truth, other) = each(
    (doing([], "live in", "Saltby"), doing([], "live in", "Oslo")),
    (doing([], "work as", "a vet"), doing([], "work as", "a pilot")),
    (nouns.named(["dog"], [words.Word("Rex")]), nouns.named(["dog"], [words.Word("Bob")])),
  )
  past = other.at(:before)
  remarks_on_it = [other.opposite(), truth, truth.at(:before), past]
  story: List<Fact> = [each(remarks_on_it), each(remarks_on_it), past, each(remarks_on_it)]
  rows = compare([truth], story).filter(row => row.yours.has(past))
  expect rows is [row] and row.real == [] and row.mark([truth]) == :invented
}
