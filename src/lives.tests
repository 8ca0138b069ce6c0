import ./facts { conflicts }
import ./helpers { in_first_person }
import ./players
import ./replies { read_reply }
import ./rides

fn is_gossip(question: Question) -> Bool { question.preamble.contains("Maud") }

test "a life never contradicts itself" (seed: Int) {
  (life, _) = draw(seed)
  for a in life.truths { expect life.truths.all(b => not conflicts(a, b)) }
}

test "a question assumes only what she knows, unless it names Maud" (seed: Int) {
  (life, agenda) = draw(seed)
  for question in agenda {
    expect question.assumptions.all(fact => life.known.has(fact)) == not is_gossip(question)
  }
}

test "a question is taken as gossip just if it names Maud" (seed: Int) {
  for question in draw(seed).1 { expect (question.kind is :gossip) == is_gossip(question) }
}

test "Maud is sometimes right and sometimes wrong" {
  var outcomes = Set<(Int, Bool)>()
  for seed in 0..50 {
    (life, agenda) = draw(seed)
    for at, question in agenda.filter(each => is_gossip(each)) {
      outcomes.add((at, question.assumptions.all(fact => life.truths.has(fact))))
    }
  }

  expect outcomes.size == 4
}

// What a player can conclude from an assumption, written out apart from the tables.
table conclusion(clue: Str) -> Str? {
  "you once pulled teeth"           => "you work as a dentist"
  "you kneaded dough before dawn"   => "you work as a baker"
  "you landed in fog"               => "you work as a pilot"
  "you once vaccinated cows"        => "you work as a vet"
  "you once shushed people"         => "you work as a librarian"
  "you once unblocked drains"       => "you work as a plumber"
  "you once arranged wreaths"       => "you work as a florist"
  "you stole olives at parties"     => "you like olives"
  "you picked the olives off pizza" => "you don't like olives"
  "you dived off the pier"          => "you swim"
  "you once wore armbands"          => "you don't swim"
  "you dreamed in French"           => "you speak French"
  "you pointed at menus in Paris"   => "you don't speak French"
  "you won cups for the tango"      => "you dance"
  "you hid at discos"               => "you don't dance"
  else                              => none
}

test "if she knows a question's answer, an earlier question gave it away" (seed: Int) {
  (life, agenda) = draw(seed)
  var learned = List<Text>(), test_count = 0
  for question in agenda.filter(each => each.asks is not :anything) {
    if life.known.first_where(fact => question.is_answered_by(fact)) is some(answer) {
      expect learned.has(wording.describe(answer))
      test_count += 1
    }

    for fact in question.assumptions {
      clue = wording.describe(fact)
      learned.push(conclusion(clue) else clue)
    }
  }

  expect test_count == 3
}

// She skips and adds questions as she goes, so the order that's drawn isn't enough to go by.
test "whatever you type, she gives the clue before she tests it" {
  seed = each(0..300)
  var ride = rides.start(seed).0, rng = random.new(~seed), learned = List<Text>()
  while copy ride.question is some(question) {
    if question.asks is not :anything
        and ride.life.known.first_where(fact => question.is_answered_by(fact)) is some(answer) {
      expect learned.has(wording.describe(answer))
    }

    clues = question.assumptions.map(fact => wording.describe(fact))
    learned += clues.map(clue => Text(conclusion(clue) else clue))
    _ = ride.reply(players.next_line(edit rng, ride))
  }
}

test "each fact of a life is understood when you say it" {
  (life, _) = draw(each(0..60))
  for fact in life.truths {
    said = read_reply(
      in_first_person(wording.describe(fact)),
      Question { words: "", asks: :anything },
      life.known,
    ).speech
    expect said.stated.any(each => each.implies(fact))
    expect said.facts().all(each => life.truths.all(truth => not conflicts(each, truth)))
  }
}
