// Draws her checks, which go back over things that are already in the story.
import random { Rng }
import ./facts { Fact, Who, conflicts }
import ./lives
import ./memory { Memory }
import ./questions { Question }

// One for each check.
const preambles: List<Text> = [
  "I'm to say a few words after dinner, so I had better get you right.",
  "Now, what else have I got here?",
  "And at the bottom of the page.",
]

// Whether it's your town, your job or the name of someone of yours.
fn is_particular(fact: Fact) -> Bool {
  facts.is_attribute(fact.verb)
    and fact.holds
    and fact.time == :now
    and fact.who.is_empty() != (fact.verb == "be called")
}

fn is_made_up(fact: Fact, memory: Memory) -> Bool {
  not memory.known.any(each => each.implies(fact))
}

// All that she could check. What she knew is in her own words, as a trick would be.
fn subjects(memory: Memory, told: [Fact]) -> List<Fact> {
  particulars = memory.story.filter(fact => is_particular(fact)).map(fact => {
    memory.known.first_where(each => each.holds and each.shares_topic(fact)) else fact
  })

  others = told.filter(fact => {
    fact.time == :now and not is_particular(fact) and is_made_up(fact, memory)
  })

  Set.of(particulars + others).keys()
}

// As "you collect spoons" and "you collect spoons on Sundays" are, or any two names for your dog.
fn is_same_thing(a: Fact, b: Fact) -> Bool {
  a.shares_topic(b)
    and (facts.is_attribute(a.verb) or conflicts(a, b) or a.implies(b) or b.implies(a))
}

// A dog that has died still has a name, but she can't ask after it.
fn is_present(who: Who, memory: Memory) -> Bool {
  questions.existence(who).all(fact => memory.believes(fact))
}

fn choose(edit rng: Rng, memory: Memory, told: [Fact], avoided: [Fact]) -> List<Fact> {
  var candidates = subjects(memory, told)
  rng.shuffle(edit candidates)
  candidates.retain(fact => not avoided.any(each => is_same_thing(each, fact)))
  if candidates.find_where(fact => is_made_up(fact, memory) and is_present(fact.who, memory))
      is some(at) {
    candidates.swap(0, at)
  }

  var chosen = List<Fact>()
  for fact in candidates {
    if chosen.size == preambles.size { break }
    if is_present(fact.who, memory) and not chosen.any(each => is_same_thing(each, fact)) {
      chosen.push(fact)
    }
  }

  rng.shuffle(edit chosen)
  chosen
}

// What a trick assumes in the place of this.
fn falsify(edit rng: Rng, subject: Fact, memory: Memory) -> Fact {
  claim conflicts(result, subject)

  if not is_particular(subject) { return subject.opposite() }

  var rivals = lives.alternatives(subject).filter(other => conflicts(other, subject))
  rng.shuffle(edit rivals)

  // She'd rather not borrow a name that's somebody else's.
  beliefs = memory.known + memory.story
  rivals.min_by(rival => beliefs.count(fact => fact.holds and fact.object == rival.object))
    else panic("there's more than one of each to draw from")
}

// Which of this many checks are tricks. Two or more include both kinds.
fn draw_tricks(edit rng: Rng, count: Size) -> List<Bool> {
  claim result.size == count
  claim if count >= 2 { result.has(true) and result.has(false) }

  var tricks: List<Bool> = if count >= 2 { [true, false] } else { [] }
  while tricks.size < count { tricks.push(rng.chance(0.5)) }
  rng.shuffle(edit tricks)
  tricks
}

// The subject decides the shape, so a trick has the same one as an honest check.
fn pose(subject: Fact, premise: Fact) -> Question {
  if not is_particular(subject) {
    questions.glad(premise).retorting("I shall say so.", "I'll put it tactfully.")
  } else if subject.who.is_empty() {
    questions.likes(premise).retorting("That will go in nicely.", "I'll leave that part out.")
  } else {
    questions.coming(premise).retorting("Then I must mind what I say.", "Then I can speak freely.")
  }
}

// `told` is what you've said outright, and none of the checks is about anything in `avoided`.
pub fn draw(seed: Int, memory: Memory, told: [Fact], avoided: [Fact]) -> List<Question> {
  var rng = random.stream(seed, 1)  // Stream 0 draws the life.
  chosen = choose(edit rng, memory, told, avoided)
  var drawn = List<Question>()
  for at, is_trick in draw_tricks(edit rng, chosen.size) {
    premise = if is_trick { falsify(edit rng, chosen[at], memory) } else { chosen[at] }
    drawn.push(pose(chosen[at], premise).after(preambles[at]))
  }

  if not drawn.is_empty() { drawn[0].scene = "She gets out the notes for her speech." }
  drawn
}
