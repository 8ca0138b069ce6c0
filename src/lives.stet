// Draws the real relative's life, the part of it that she knows, and what she means to ask.
import random { Rng }
import ./facts { Fact, Who }
import ./nouns { doing, having }
import ./questions { Question }
import ./wording
import ./words { Word }

pub type Life {
  pub readonly name: Text,
  pub readonly known: List<Fact> = [],  // the part of `truths` that has reached her
  pub readonly truths: List<Fact> = [],
}
  // She may repeat gossip, but she knows nothing false.
  claim every fact in @known { @truths.has(fact) }

fn Life.add(edit self, fact: Fact, is_known: Bool) {
  @truths.push(fact)
  if is_known { @known.push(fact) }
}

fn either_way(fact: Fact, is_so: Bool) -> Fact {
  if is_so { fact } else { fact.opposite() }
}

// She knows that it was once so, and not whether it still is.
fn Life.add_habit(edit self, habit: Fact, goes_on: Bool) {
  @add(habit.at(:before), is_known: true)
  @add(either_way(habit, goes_on), is_known: false)
}

fn Life.add_relation(edit self, noun: Str, exists: Bool, is_known: Bool) {
  @add(either_way(having([], noun), exists), is_known)
  if not exists { @add(having([], noun).at(:before).opposite(), is_known) }
}

fn pick<T: Copy>(edit rng: Rng, choices: [T]) -> T {
  rng.choice(choices) else panic("there's nothing to pick from")
}

// The phrase starts with its verb, as in "pull teeth".
fn act(who: Who, phrase: Str) -> Fact {
  (verb, rest) = phrase.cut(' ')
  doing(who, verb, rest else "")
}

fn called(who: Who, name: Str) -> Fact { nouns.named(who, [Word(name)]) }

const own_names: List<Text> = ["Robin", "Alex", "Sam", "Frankie", "Morgan", "Jamie"]
const brother_names: List<Text> = ["Theo", "Gus", "Felix", "Ivor", "Conrad"]
const sister_names: List<Text> = ["Nell", "Mabel", "Ida", "Cleo", "Winnie"]
const pet_names: List<Text> = ["Admiral", "Biscuit", "Chaucer", "Duchess", "Pudding"]
const towns: List<Text> = ["Saltby", "Wexcombe", "Dunmarrow", "Pellwick", "Ottersea"]

const sibling_habits: List<Text> = [
  "race", "gamble", "yodel", "wrestle", "smuggle cheese", "hunt ghosts",
]

const spouse_habits: List<Text> = ["play the tuba", "keep bees", "write limericks", "breed snails"]

const scandals: List<Text> = [
  "bite the mayor",
  "join the circus",
  "steal a swan",
  "sell the family piano",
  "insult the bishop",
]

table Pet  | vice: Str {
  parrot   | "swear"
  tortoise | "escape"
  goat     | "eat the curtains"
  ferret   | "steal keys"
  dog      | "howl"
}

table Job   | clue: Str {
  dentist   | "pull teeth"
  baker     | "knead dough before dawn"
  pilot     | "land in fog"
  vet       | "vaccinate cows"
  librarian | "shush people"
  plumber   | "unblock drains"
  florist   | "arrange wreaths"
}

table Taste | phrase: Str    | clue_for: Str             | clue_against: Str           | occasion: Str {
  olives    | "like olives"  | "steal olives at parties" | "pick the olives off pizza" | "There's to be a tapenade."
  swimming  | "swim"         | "dive off the pier"       | "wear armbands"             | "The hotel has a lake."
  french    | "speak French" | "dream in French"         | "point at menus in Paris"   | "The groom is from Lyon."
  dancing   | "dance"        | "win cups for the tango"  | "hide at discos"            | "There's to be a band."
}

// Every town, job or name that could be drawn in the place of this one.
pub fn alternatives(fact: Fact) -> List<Fact> {
  noun = fact.who.last() else {
    if fact.verb == "live in" { return towns.map(town => doing([], "live in", town)) }
    return Job.all.map(job => doing([], "work as", nouns.with_article(job.name)))
  }

  var names = List<Text>()
  for (pronoun, pool) in [("he", brother_names), ("she", sister_names), ("it", pet_names)] {
    if nouns.can_refer_to(pronoun, noun) { names.extend(pool) }
  }

  names.map(name => called(fact.who, name))
}

// An early question that gives something away, and a later one that depends on having noticed.
data Thread { clue: Question, sequel: Question }

fn Life.add_job(edit self, edit rng: Rng) -> Thread {
  job = pick(edit rng, Job.all)
  @add(doing([], "work as", nouns.with_article(job.name)), is_known: true)
  @add_habit(act([], job.clue), goes_on: true)
  Thread {
    clue: questions.still(act([], job.clue))
      .after("They tell me you work too hard.")
      .retorting("Somebody has to, I suppose.", "So you have people to do it for you."),
    sequel: questions.which([], :job).after(
      "I must introduce you properly, and the word has gone clean out of my head. I'll know it when I hear it."
    ),
  }
}

fn Life.add_taste(edit self, edit rng: Rng) -> Thread {
  (taste, is_so) = (pick(edit rng, Taste.all), rng.chance(0.5))
  clue = act([], if is_so { taste.clue_for } else { taste.clue_against })
  @add(either_way(act([], taste.phrase), is_so), is_known: true)
  @add_habit(clue, goes_on: rng.chance(0.5))
  Thread {
    clue: questions.still(clue)
      .after("I've heard such stories about you.")
      .retorting("At your age!", "A pity. It was my favorite thing about you."),
    sequel: questions.whether(act([], taste.phrase))
      .after("{taste.occasion} Your mother did tell me this, so let's see if I had it right."),
  }
}

// Maud says that there's a spouse whether or not there is, but the clue is sound.
fn Life.add_marriage(edit self, edit rng: Rng) -> Thread {
  (spouse, is_married) = (if rng.chance(0.5) { "wife" } else { "husband" }, rng.chance(0.5))
  clue = act([], if is_married { "forget anniversaries" } else { "go on blind dates" })
  habit = act([spouse], pick(edit rng, spouse_habits))
  @add_habit(clue, goes_on: rng.chance(0.5))
  @add_relation(if is_married { spouse } else { "spouse" }, is_married, is_known: false)
  if is_married {
    @add(habit.at(:before), is_known: false)
    @add(either_way(habit, rng.chance(0.5)), is_known: false)
  }

  Thread {
    clue: questions.stopped(clue)
      .after("Weddings make me nosy.")
      .retorting("People do change, then.", "Your great-uncle was just the same."),
    sequel: questions.still(habit)
      .as_gossip("This is another of Maud's, so it may be about somebody else entirely.")
      .retorting("So Maud was right. How tiresome.", "I expect the neighbors are relieved."),
  }
}

fn Life.add_scandal(edit self, edit rng: Rng) -> Question {
  (deed, is_so) = (act([], pick(edit rng, scandals)), rng.below(3) == 0)
  @add(either_way(deed.at(:before), is_so), is_known: false)
  if is_so {
    @add(either_way(questions.regretting(deed), rng.chance(0.5)), is_known: false)
  }

  questions.regrets(deed)
    .as_gossip("Now, I only have this from Cousin Maud, who muddles everyone.")
    .retorting(
      "So you did do it! I owe Maud five pounds.",
      "Not even sorry! And I told Maud you'd never done it.",
    )
}

// One for each question after the first.
const scenery: List<Text> = [
  "The doors lock themselves. A sign says that it's twelve miles to the hotel.",
  "She offers you a mint from the bottom of her handbag.",
  "The wipers squeak.",
  "The town gives way to wet sheep. She lowers her voice.",
  "Nine miles. You get stuck behind a tractor.",
  "She rubs a hole in the mist on her window.",
  "Six miles. The driver has turned the radio down to listen.",
  "A level crossing. The train is a very long one.",
  "Three miles. She gets out a seating plan and a small gold pencil.",
  "Someone has tied balloons to a signpost.",
  "One mile. She checks her hat in the driver's mirror.",
  "Gravel crunches under the wheels.",
]

// The life, and her questions in the order that she'll ask them.
pub fn draw(seed: Int) -> (Life, List<Question>) {
  var rng = random.new(seed)
  var life = Life { name: pick(edit rng, own_names) }
  life.add(called([], life.name), is_known: true)
  home = doing([], "live in", pick(edit rng, towns))
  life.add(home, is_known: true)
  job = life.add_job(edit rng)
  taste = life.add_taste(edit rng)
  scandal = life.add_scandal(edit rng)

  is_brother = rng.below(3) > 0
  (sibling, other_sibling) = if is_brother { ("brother", "sister") } else { ("sister", "brother") }
  name = called([sibling], pick(edit rng, if is_brother { brother_names } else { sister_names }))
  habit = act([sibling], pick(edit rng, sibling_habits))
  life.add_relation(sibling, exists: true, is_known: true)
  life.add(name, is_known: true)
  life.add_habit(habit, goes_on: rng.chance(0.5))
  knowing = Fact {
    ..questions.knowing([sibling], home),
    wording: "that {wording.describe(home, :named(life.name))}",
  }

  life.add(either_way(knowing, rng.chance(0.5)), is_known: false)

  life.add_relation("mother", exists: true, is_known: true)
  pet = pick(edit rng, Pet.all)
  vice = act([pet.name], pet.vice)
  life.add_relation(pet.name, exists: true, is_known: true)
  life.add(called([pet.name], pick(edit rng, pet_names)), is_known: false)
  life.add_habit(vice, goes_on: rng.chance(0.5))
  marriage = life.add_marriage(edit rng)

  // She never brings these up, so they're what a careless invention trips over.
  for relation in [other_sibling, "child", "cat"] {
    life.add_relation(relation, exists: rng.below(3) == 0, is_known: rng.chance(0.5))
  }

  recall = if rng.chance(0.5) {
    questions.which([sibling], :called)
  } else {
    questions.which([], :home)
  }

  var agenda: List<Question> = [
    questions.stopped(habit).retorting("That's a mercy.", "I was afraid of that."),
    job.clue,
    questions.again(vice)
      .after("Your mother sounded worn out on the telephone.")
      .retorting("They get it from their owners.", "Biding its time, I expect."),
    Question {
      ..questions.which([pet.name], :called),
      preamble: "Nobody ever tells me the important things.",
      on_yes: "I was once engaged to someone of that name.",
    },
    scandal,
    taste.clue,
    questions.knows(name, home)
      .after("You did move house very suddenly.")
      .retorting("Then keep your door locked.", "I shan't breathe a word."),
    marriage.clue,
    Question {
      preamble: "But I'm doing all the talking.",
      words: "What's something about you that never gets into the Christmas letter?",
      asks: :anything,
    },
    job.sequel,
    marriage.sequel,
    taste.sequel,
    recall.after("Oh, my memory. I had this not ten minutes ago."),
  ]
  for at, scene in scenery { agenda[at + 1].scene = scene }
  (life, agenda)
}
