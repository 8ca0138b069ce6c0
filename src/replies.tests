import ./helpers { listed }
import ./wording

const racing = questions.stopped(nouns.doing(["brother"], "race"))
const theo = nouns.named(["brother"], [Word("Theo")])

fn stated(line: Str, question: Question = racing) -> Text {
  listed(read_reply(line, question, [theo]).speech.stated)
}

fn assumed(line: Str) -> Text { listed(read_reply(line, racing, []).speech.assumed) }

test "a denial is an answer, and no challenge" {
  line = each(
    "No",
    "nope.",
    "Well, no, not yet",
    "That's not true, he still races",
    "All the time",
    "still racing",
    "He stopped, but he's started again",
    "Yes, he still races",
    "No, and he never will",
    "No he didn't",
    "Only on special occasions",
    "He does on Sundays",
  )
  expect stated(line) == "your brother races" and not read_reply(line, racing, []).is_challenge
}

test "ways to say yes" {
  line = each(
    "Yes",
    "yeah, years ago",
    "Not anymore",
    "I think so",
    "No, he quit",
    "gave it up",
    "Years ago",
  )
  expect stated(line) == "your brother doesn't race"
}

test "a challenge takes the place of an answer" {
  (line, denied) = each(
    ("What brother?", "you never had a brother; you don't have a brother"),
    ("No, I don't have a brother", "you don't have a brother"),
    ("no i'm an only child", "you don't have a sibling"),
    ("No, he never raced", "your brother never raced; your brother doesn't race"),
    ("That's not true!", "your brother never raced; your brother doesn't race"),
    ("That's a lie, I have no brother", "you don't have a brother"),
    ("He did no such thing", "your brother didn't race"),
    ("What racing?", "your brother never raced; your brother doesn't race"),
    ("That never happened", "your brother never raced; your brother doesn't race"),
  )
  expect stated(line) == denied and read_reply(line, racing, []).is_challenge
}

test "never having done it, or never having started, is a challenge" {
  swan = questions.regrets(nouns.doing([], "steal", "a swan"))
  reading = read_reply("What? I never did that!", swan, [])
  expect reading.is_challenge and reading.unheard == []
  expect read_reply("He never started", racing, []).is_challenge
}

expect stated("That's not true, he stopped") == "your brother doesn't race"

expect stated("Who's Theo?", questions.knows(theo, nouns.doing([], "smoke")))
  == "your brother isn't called Theo"

test "what's taken for granted survives a question, an if and a maybe" {
  line = each(
    "Have you met my llama?",
    "How is my llama?",
    "Does my llama spit?",
    "Maybe my llama spits",
    "If my llama spits, I scream",
    "The vet is fond of my llama",
    "My llama spits or it doesn't",
  )
  expect stated(line) == "" and assumed(line).starts_with("you have a llama")
}

test "having something as usual as an attic goes without saying" {
  expect assumed("I keep pigeons in my attic") == ""
}

test "asking which one states nothing" {
  expect stated(each("Which one?", "What one?", "Which brother?")) == ""
}

expect assumed("How did you know that I smoke?") == "you smoke"
expect stated("I have a dog, a cat and an owl") == "you have a dog; you have a cat; you have an owl"
expect stated("I have no dog or cat") == "you don't have a dog; you don't have a cat"
expect stated("He stopped and took up knitting") == "your brother doesn't race; your brother knits"
expect stated("I have a llama. He spits.") == "you have a llama; your llama spits"
expect stated("I can't stand olives") == "you don't like olives"

test "a sentence is read by its grammar, even if it has the words of a stock phrase" {
  expect stated("I never do yoga") == "you don't do yoga"
  expect stated("I'm afraid of spoons") == "you are afraid of spoons"
  expect stated("He has no idea", questions.knows(theo, nouns.doing([], "smoke")))
    == "your brother doesn't know that you smoke"
}

test "being married, however happily, is having a spouse" {
  expect stated("I'm happily married") == "you have a spouse"
}

test "bare answers" {
  name = each("Theo", "um, theo?", "It's Theo of course", "he's theo", "His name is Theo")
  expect stated(name, questions.which(["brother"], :called)) == "your brother is called Theo"
  town = each("saltby", "In Saltby, near the sea", "I live in Saltby")
  expect stated(town, questions.which([], :home)) == "you live in Saltby"
  job = each("zookeeper", "I work as just a zookeeper", "I'm a zookeeper", "I work as a zookeeper")
  expect stated(job, questions.which([], :job)) == "you work as a zookeeper"
}

test "a job can be given by its trade or as a question, but a shrug isn't one" {
  job = questions.which([], :job)
  expect stated(each("Dentistry", "A dentist?"), job) == "you work as a dentist"
  expect read_reply("Good question", job, []).is_shrug
}

test "nonsense isn't understood, and is pointed out beside what is" {
  expect not read_reply(each("", "?!", "asdf qwer", "she races", "what?"), racing, []).is_understood
  expect read_reply("No. Blorp!", racing, []).unheard == ["Blorp"]
}

test "any line can be read" (line: Text) { _ = read_reply(line, racing, [theo]) }

test "no, not, still, just, same and somewhere are never part of a name, a town or a job" {
  barred = ["no", "not", "still", "just", "Same", "somewhere"]
  others = ["", "Bob", "a baker", "in", "the"]
  (attribute, lead) = each(
    (facts.Attribute.called, "I'm called"),
    (facts.Attribute.called, "I have a dog called"),
    (facts.Attribute.home, "I live in"),
    (facts.Attribute.job, "I work as"),
  )
  start = each("", "I'm", lead)
  for word in barred {
    for before in others {
      for after in others {
        said = read_reply("{start} {before} {word} {after}", questions.which([], attribute), [])
        for fact in said.speech.facts().filter(fact => facts.is_attribute(fact.verb)) {
          expect not fact.wording.lower_ascii().words().has(word.lower_ascii())
        }
      }
    }
  }
}

test "the answer that she expects can come in a sentence, but not in one about something else" {
  (line, said) = each(
    ("He's little Theo", "your brother is called Theo"),
    ("Theo is his name", "your brother is called Theo"),
    ("Our Theo", "your brother is called Theo"),
    ("Theo races", "your brother races"),
    ("He isn't called Theo", "your brother isn't called Theo"),
  )
  expect stated(line, questions.which(["brother"], :called)) == said
}

// Each way in which she asks about each of a few habits, with the habit.
fn habit_questions() -> List<(Question, Fact)> {
  var found = List<(Question, Fact)>()
  for habit in [
    nouns.doing(["brother"], "race"),
    nouns.doing([], "pull", "teeth"),
    nouns.doing(["dog"], "howl"),
  ] {
    for question in [questions.stopped(habit), questions.still(habit), questions.again(habit)] {
      found.push((question, habit))
    }
  }

  found
}

test "a denial means the same whichever way round she asks" {
  (line, goes_on) = each(
    ("Not often", true),
    ("Not always", true),
    ("Not all the time", true),
    ("Yes, but not very often", true),
    ("Not now", false),
    ("Not any longer", false),
    ("No, not anymore", false),
    ("No more", false),
    ("No more _", false),
    ("Not _ now", false),
  )
  for (question, habit) in habit_questions() {
    expect stated(line.replace("_", "{verbs.gerund(habit.verb)} {habit.wording}"), question)
      == wording.describe(Fact { ..habit, holds: goes_on })
  }
}

test "a no that's softened is still a no" {
  degree = each("completely", "entirely", "totally", "exactly", "quite yet", "just yet", "for good")
  line = each("Not _", "Well, not _", "No, not _", "Still not _", "not _ dear").replace("_", degree)
  for (question, _) in habit_questions() { expect stated(line, question) == stated("No", question) }
}

test "the word after a no is never affirmed" {
  swan = questions.regrets(nouns.doing([], "steal", "a swan"))
  start = each("No", "Absolutely no", "Yes, and no")
  end = each("", "at all", "whatsoever", "about it")
  expect stated("{start} regrets {end}", swan) == "you don't regret stealing a swan"
  for word in ["worries", "smoking", "dreams"] {
    said = read_reply("{start} {word} {end}", swan, []).speech.facts()
    expect said.filter(fact => fact.holds and fact.verb != "regret") == []
  }
}

expect stated("I have a dog and no cat") == "you have a dog; you don't have a cat"
expect stated("He stopped, but not completely") == "your brother races"
expect stated("No still racing") == "your brother races"

test "a word isn't made a verb just by following a subject" {
  expect stated(each("he very tall", "I the")) == ""
}

test "a word that can't be a verb isn't made one by a verb later on" {
  start = each("Never", "Only", "Just", "Still not")
  line = "{start} {each("one bit", "after the crash", "as I used to", "a quick look")}"
  expect stated(line) == if line == "Still not one bit" { stated("No") } else { "" }
}

expect assumed("Not since my wife left") == "you once had a wife"
expect stated("I smoke, but not since the crash") == "you smoke"
expect stated("I think not") == "your brother races"

test "still and same are left alone outside a name, a town or a job" {
  name = questions.which(["brother"], :called)
  expect stated("still smokes", name) == "your brother smokes"
  expect stated("Just Will", name) == "your brother is called Will"
  expect stated("I live in the same old house") == "you live in the same old house"
}

test "an evasion states nothing, even as a whole sentence" {
  line = each("I live somewhere nice", "I still live in the same place")
  expect stated(line, questions.which([], :home)) == ""
}

test "a title makes a name of a word that looks like a verb" {
  name = questions.which(["ferret"], :called)
  expect stated(each("Mr Bites", "mr bites"), name) == "your ferret is called Mr Bites"
  expect stated("Lady Howls", name) == "your ferret is called Lady Howls"
  expect stated("Lord knows", name) == ""
}

const open_question = Question { words: "", asks: :anything }

// What a line takes for granted and what it states, whatever their order and wording.
fn gist(line: Str, question: Question = open_question) -> (Set<Fact>, Set<Fact>) {
  speech = read_reply(line, question, []).speech
  (unworded(speech.assumed), unworded(speech.stated))
}

fn unworded(found: [Fact]) -> Set<Fact> { Set.of(found.map(fact => Fact { ..fact, wording: "" })) }

fn in_form(verb: Str, form: verbs.Form) -> Text {
  match form {
    :plain => verb
    :third_person => verbs.third_person(verb)
    :past => verbs.past(verb)
    :gerund => verbs.gerund(verb)
  }
}

test "two verbs that share their opening words each keep them" {
  (start, link, form) = each(
    ("I", "and", verbs.Form.plain),
    ("I don't", "or", verbs.Form.plain),
    ("I can't", "or", verbs.Form.plain),
    ("I didn't", "or", verbs.Form.plain),
    ("My wife doesn't", "or", verbs.Form.plain),
    ("My wife never", "or", verbs.Form.third_person),
    ("I have never", "or", verbs.Form.past),
    ("I'm not", "or", verbs.Form.gerund),
    ("I might", "and", verbs.Form.plain),
    ("I used to", "and", verbs.Form.plain),
    ("I want to", "and", verbs.Form.plain),
    ("I stopped", "and", verbs.Form.gerund),
    ("I gave up", "and", verbs.Form.gerund),
    ("I hate", "and", verbs.Form.gerund),
    ("I don't like", "or", verbs.Form.gerund),
  )
  (first, second) = (in_form(each("smoke", "knit"), form), in_form(each("gamble", "ski"), form))
  expect gist("{start} {first} {link} {second}") == gist("{start} {first}. {start} {second}")
}

test "a denial reaches a second object only where it's meant to" {
  (first, second) = (each("cat", "boat", "baker"), each("dog", "hat", "vet"))
  (short, full) = each(
    ("I'm not a {first} but a {second}", "I'm not a {first}. I'm a {second}"),
    ("I'm not a {first} or a {second}", "I'm not a {first}. I'm not a {second}"),
    ("I'm not a {first} or married", "I'm not a {first}. I'm not married"),
    ("I don't have a {first} but a {second}", "I have no {first}. I have a {second}"),
    ("I have no {first} and a {second}", "I have no {first}. I have a {second}"),
    ("I have no {first} but two {second}s", "I have no {first}. I have two {second}s"),
    ("I have no {first} or {second}", "I have no {first}. I have no {second}"),
    ("I have no {first} or a {second}", "I have no {first}. I have no {second}"),
    ("I have no {first}s and {second}s", "I have no {first}. I have no {second}"),
    ("I have no {first} and no {second}", "I have no {first}. I have no {second}"),
  )
  expect gist(short) == gist(full)
}

test "a word that only looks like a gerund is read as any noun is" {
  start = each("I regret", "I remember", "I stopped", "I keep", "I started", "I am", "I gave up")
  word = each("nothing", "something", "anything", "everything", "pudding", "herring", "morning")
  said = read_reply("{start} {word}", open_question, []).speech.facts()
  usual = read_reply("{start} cheese", open_question, []).speech.facts()
  expect said.map(fact => fact.verb) == usual.map(fact => fact.verb)
}

expect stated("He races nothing but bikes")
  == "your brother races nothing else; your brother races bikes"

test "a denial of recent times says that the habit has ended, and no more" {
  form = each(
    "have not _ lately",
    "have not _ recently",
    "have not recently _",
    "have not _ in years",
    "have not _ in a while",
    "have not _ for ages",
    "have not _ again",
    "never _ again",
  )
  for (question, habit) in habit_questions() {
    subject = if habit.who.is_empty() { "I" } else { "They" }
    line = "{subject} {form.replace("_", "{verbs.past(habit.verb)} {habit.wording}")}"
    expect stated(line, question) == wording.describe(habit.opposite())
  }
}

test "when she asks if you still do it, I haven't means that you don't" {
  tango = questions.still(nouns.doing([], "dance"))
  expect stated(each("I haven't for years", "I haven't"), tango) == "you don't dance"
}

test "a denial of some occasions takes nothing from the answer beside it" {
  form = each(
    "don't on Sundays",
    "don't at night",
    "don't every day",
    "didn't on Monday",
    "didn't for a while",
    "don't always _",
    "don't often _",
    "don't only _",
    "didn't always _",
  )
  answer = each("Yes", "No")
  for (question, habit) in habit_questions() {
    subject = if habit.who.is_empty() { "I" } else { "they" }
    line = "{answer}, but {subject} {form.replace("_", "{habit.verb} {habit.wording}")}"
    expect stated(line, question) == stated(answer, question)
  }
}

expect stated(each("He doesn't at the moment", "Not just now")) == "your brother doesn't race"

test "a sentence says the same with its second verb left unsaid" {
  (short, rest) = each(
    ("I didn't smoke, but I do", "smoke"),
    ("I didn't use to smoke, but I do", "smoke"),
    ("I never used to smoke, but I do", "smoke"),
    ("I used to smoke, and I still do", "smoke"),
    ("I used to smoke, but I don't", "smoke"),
    ("I used to keep bees, but I stopped", "keeping bees"),
    ("My wife used to knit, but she gave up", "knitting"),
  )
  for question in habit_questions().map(((question, _)) => question) + [open_question] {
    expect gist(short, question) == gist("{short} {rest}", question)
  }
}

test "a reason or an afterthought leaves the unsaid verb to her question" {
  (short, full) = each(
    ("He has, but he's started again", "He has stopped racing, but he's started racing again"),
    ("He crashed, so he stopped", "He crashed, so he stopped racing"),
    ("He didn't like mud, so he quit", "He didn't like mud, so he quit racing"),
    ("He promised, but he hasn't", "He promised, but he hasn't stopped racing"),
    ("He never learned, but he does", "He never learned, but he races"),
    ("He didn't want to, but he does", "He didn't want to, but he races"),
    ("I'm timid, so I don't", "I'm timid, so I don't race"),
  )
  expect gist(short, racing).1 == gist(full, racing).1
}

test "another one is my other one, and not the first" {
  noun = each("dog", "brother", "cousin", "boat", "tennis racket")
  expect gist("I have another {noun}").1 == gist("I like my other {noun}").0
  expect gist("I have another {noun}") != gist("I have a {noun}")
  expect gist("I don't have another {noun}") == gist("I have no other {noun}")
}

test "hardly, barely and scarcely before any verb state nothing" {
  adverb = each("hardly", "barely", "scarcely")
  line = each(
    "I _ swim",
    "I can _ swim",
    "I _ ever pull teeth",
    "I _ slept",
    "I have _ started",
    "I _ have a boat",
    "I'm _ racing",
    "I _ ever do",
    "I _ do on Sundays",
    "I can _ sing and dance",
    "My boat _ floats",
    "My brother _ races anymore",
    "_ ever races",
  ).replace("_", adverb)
  for question in habit_questions().map(((question, _)) => question) + [open_question] {
    expect stated(line, question) == ""
    expect read_reply(line, question, []).is_understood
      == read_reply(line.replace(adverb, ""), question, []).is_understood
  }

  expect assumed("My boat {adverb} floats") == "you have a boat"
  expect stated("I'm {adverb} a baker") == "you are {adverb} a baker"
}

expect stated("Hardly") == stated("No") and stated("Hardly ever") == stated("Not often")
expect stated(each("Barely", "Scarcely ever", "Only barely")) == "" and assumed("Barely") == ""

test "a description means the same when she asks for your job" {
  job = questions.which([], :job)
  degree = each("a bit", "a little", "a little bit", "just a bit")
  quality = each("tired", "deaf", "French", "too old", "short of money", "of a mess", "of a clown")
  expect gist("I'm {degree} {quality}", job) == gist("I'm {degree} {quality}")
  expect stated("{degree} {quality}", job) == ""
}

expect stated("I'm a little baker", questions.which([], :job)) == "you work as a little baker"

const saltby = questions.likes(nouns.doing([], "live in", "Saltby"))
const baker = questions.likes(nouns.doing([], "work as", "a baker"))
const gus = questions.coming(nouns.named(["brother"], [Word("Gus")]))
const glad_he_races = questions.glad(nouns.doing(["brother"], "race"))
const glad_of_no_dog = questions.glad(nouns.having([], "dog").opposite())

test "a check can be answered like any other question" {
  (question, yes, no) = each(
    (saltby, "I love it", "I don't"),
    (saltby, "I like living in Saltby", "I hate it"),
    (baker, "I enjoy it", "I don't enjoy working as a baker"),
    (gus, "He's coming", "He isn't"),
    (gus, "He is", "He can't come"),
    (glad_he_races, "I am", "I'm not"),
    (glad_he_races, "I'm very glad", "I'm not glad"),
    (glad_he_races, "I'm glad he does", "I'm not glad that he races"),
    (glad_of_no_dog, "I'm glad I have no dog", "Not really"),
    (each(glad_he_races, glad_of_no_dog), "Very", "Not very"),
  )
  expect stated(yes, question) == stated("Yes", question)
  expect stated(no, question) == stated("No", question)
}

expect stated("No", glad_he_races) == "you aren't glad that your brother races"

test "a short reply can be about what you're meant to be glad of" {
  howls = questions.glad(nouns.doing(["dog"], "howl"))
  (question, line, meant) = each(
    (glad_he_races, "He doesn't", "your brother doesn't race"),
    (
      glad_he_races,
      each("He stopped", "I told you that he stopped", "I said he doesn't"),
      "your brother doesn't race",
    ),
    (howls, "No it doesn't", "your dog doesn't howl"),
    (glad_of_no_dog, "But I do", "you have a dog"),
    (glad_of_no_dog, "Yes, I have", "you have a dog"),
  )
  expect stated(line, question) == meant and read_reply(line, question, []).is_challenge
}

expect not read_reply("Yes, it saves money", glad_of_no_dog, []).is_challenge

const every_check: List<Question> = [saltby, baker, gus, glad_he_races, glad_of_no_dog]

fn denial_of(check: Question) -> Text {
  wording.describe((check.premise() else panic("it isn't a check")).opposite())
}

test "a protest at any check denies its detail, and nothing else" {
  check = each(every_check)
  line = each("", "No, ") + each(
    "That's not true",
    "that's a lie!",
    "Lies",
    "That never happened",
    "I never said that",
    "I didn't say that, dear",
    "I never told you any such thing",
    "I said no such thing",
    "That's not right",
    "You're wrong",
  )
  expect stated(line, check) == denial_of(check) and read_reply(line, check, []).is_challenge
}

test "a check's detail can be denied by name" {
  (check, line) = each(
    (saltby, "I don't live in Saltby"),
    (saltby, "I don't live there"),
    (saltby, "No, not Saltby"),
    (saltby, "It's not Saltby"),
    (saltby, "I never said Saltby"),
    (saltby, "I never said that I live in Saltby"),
    (baker, "I'm not a baker"),
    (baker, "Not a baker"),
    (gus, "Who's Gus?"),
    (gus, "Gus who?"),
    (gus, "not gus"),
    (gus, "He isn't called Gus"),
    (gus, "Gus doesn't exist"),
    (gus, "I don't know any Gus"),
    (gus, "I don't have a brother called Gus"),
    (glad_he_races, "What racing?"),
    (glad_he_races, "I never said he raced"),
    (glad_of_no_dog, "I never said I have no dog"),
  )
  expect stated(line, check) == denial_of(check)
}

test "denying something else doesn't challenge a check" {
  (check, line) = each(
    (saltby, "Not Oslo"),
    (saltby, "Not Saltby?"),
    (saltby, "I never said I like living in Saltby"),
    (saltby, "I don't like it there"),
    (gus, "Who's Theo?"),
    (gus, "No Gus is busy"),
    (glad_he_races, "I never said he stopped"),
    (glad_of_no_dog, "What dog?"),
    (glad_of_no_dog, "Not a dog"),
  )
  expect not read_reply(line, check, []).is_challenge
}

expect stated("I love it there", saltby) == "you like living in Saltby"
expect not read_reply("I never said that", racing, []).is_challenge

test "a protest that goes unread at a check isn't caught, unless the line says yes" {
  (check, protest) = (each(every_check), each("not guilty", "that's not how it was"))
  expect not read_reply("No, {protest}", check, []).is_understood
  expect stated("Yes, {protest}", check) == stated("Yes", check)
}

// Each of the checks above is a trick to someone with this life.
const my_life: List<Fact> = [
  nouns.doing([], "live in", "Pellwick"),
  nouns.doing([], "work as", "a dentist"),
  nouns.having([], "brother"),
  nouns.named(["brother"], [Word("Conrad")]),
  nouns.doing(["brother"], "race").opposite(),
  nouns.having([], "dog"),
]

// The same life, changed so that the check is honest.
fn life_fitting(check: Question) -> List<Fact> {
  premise = check.premise() else panic("it isn't a check")
  my_life.map(fact => if conflicts(fact, premise) { premise } else { fact })
}

test "the right town, job or name challenges a trick, and does no harm at an honest check" {
  (check, right, sentence) = each(
    (
      saltby,
      "Pellwick",
      each("I live in good old _", "I love living in _", "Still in _", "I'm from _"),
    ),
    (baker, "a dentist", each("I'm _", "I enjoy being _", "I like working as _")),
    (gus, "Conrad", each("He's called _", "_ is coming", "You mean my brother _")),
  )
  line = each(
    "_",
    "_?",
    "No, _",
    "It's _",
    "Just _",
    "You mean _",
    "Don't you mean _?",
    "I told you, _",
    "I said _",
    sentence,
  ).replace("_", right)
  reading = read_reply(each(line, line.lower_ascii()), check, my_life)
  expect reading.is_challenge and reading.unheard == []
  expect reading.speech.facts().all(fact => my_life.all(truth => not conflicts(fact, truth)))

  truth = my_life.first_where(fact => check.is_after(fact)) else panic("there's no right one")
  honest = if check == gus { questions.coming(truth) } else { questions.likes(truth) }
  at_honest = read_reply(line, honest, my_life)
  expect at_honest.is_understood and at_honest.unheard == [] and not at_honest.is_challenge
}

test "any other town, job or name needs more than a bare word" {
  (check, other, meant) = each(
    (saltby, "Oslo", "you live in Oslo"),
    (baker, "a vet", "you work as a vet"),
    (gus, "Theo", "your brother is called Theo"),
  )
  life = each(my_life, life_fitting(check))
  expect listed(
    read_reply(each("You mean {other}", "Do you mean {other}?"), check, life).speech.stated
  ) == meant
  line =
    each(other, "Immensely", "You mean generally?", "I told you earlier", "You mean the two of us")
  expect read_reply(line, check, life).speech.facts() == []
}

test "a line that doesn't challenge a trick is read as if the check were honest" {
  check = each(every_check)
  line = each(
    "Saltby",
    "Gus?",
    "A baker?",
    "Pellwick or Saltby?",
    "Not Pellwick",
    "Maybe Conrad",
    "If Conrad comes",
    "Does he still race?",
    "Did I walk my dog?",
    "Yes, and I hate Conrad",
  )
  reading = read_reply(line, check, my_life)
  premise = check.premise() else panic("it isn't a check")
  unchecked = my_life.filter(fact => not conflicts(fact, premise))
  expect reading.is_challenge or reading == read_reply(line, check, unchecked + [premise])
}

test "a challenge takes the place of an answer that has her detail in it" {
  (check, line, meant) = each(
    (saltby, "I love it, but it's Pellwick", "you live in Pellwick"),
    (baker, "I don't enjoy working as a baker, I'm a dentist", "you work as a dentist"),
    (glad_he_races, "I'm not glad, he stopped", "your brother doesn't race"),
    (
      gus,
      "He's coming, but not Gus",
      "your brother comes to the wedding; your brother isn't called Gus",
    ),
  )
  expect listed(read_reply(line, check, my_life).speech.stated) == meant
}

expect stated("You mean yes", saltby) == "you like living in Saltby"

const things: List<Text> = [
  "a dog",
  "a goat called Tom",
  "a fish named Will",
  "a sister called Jill",
  "a cousin called Sue",
  "a watch",
  "a racing bike",
  "a llama who bites",
  "a boat in Oslo",
  "two cats",
  "bees",
]

test "a list says what its things would, a sentence each" {
  (first, second) = (each(things), each(things))
  for third in ["a pony called Max", "some hens"] {
    full = gist("I have {first}. I have {second}. I have {third}")
    for frame in ["I have _ and _ and _", "I have _, _ and _", "I have _, _, and _"] {
      [start, link, last_link, _] = frame.split('_').list() else panic("there are three things")
      line = "{start}{first}{link}{second}{last_link}{third}"
      expect (line, gist(line)) == (line, full)
    }
  }
}

test "the things in a list share a denial, a preposition or a time" {
  (short, full) = each(
    ("I have no dogs, cats or goats", "I have no dogs. I have no cats. I have no goats"),
    ("I don't keep bees, hens, or pigs", "I don't keep bees. I don't keep hens. I don't keep pigs"),
    ("I like cheese, wine and my ferret", "I like cheese. I like wine. I like my ferret"),
    ("I live with a dog and two cats", "I live with a dog. I live with two cats"),
    ("At night I write poems and songs", "I write poems at night. I write songs at night"),
    ("I have a dog and the road is wet", "I have a dog"),
  )
  expect gist(short) == gist(full)
}

test "a time or an adverb that opens a clause counts as it would later in it" {
  (subject, predicate) = each(
    ("I", "bit a swan"),
    ("I", "write poems"),
    ("I", "don't knit"),
    ("I", "lived in Oslo"),
    ("my llama", "spat again"),
    ("my brother", "stopped racing"),
  )
  (start, question) = (each("", "No, but ", "I ski and ", "Well "), each(racing, open_question))
  for adverb in ["sometimes", "often", "usually", "recently", "secretly"] {
    expect gist("{start}{adverb} {subject} {predicate}", question)
      == gist("{start}{subject} {adverb} {predicate}", question)
  }

  for time in [
    "last year",
    "at night",
    "on Sundays",
    "yesterday",
    "this morning",
    "two years ago",
    "in 1990",
    "most days",
    "every week",
    "when I was young",
  ] {
    verb = predicate.trim_suffix(" again")
    later = gist("{start}{subject} {verb} {time}{predicate.trim_prefix(verb)}", question)
    expect (time, gist("{start}{time} {subject} {predicate}", question)) == (time, later)
    expect later != gist(start, question)
    if time != "every week" {
      expect (time, gist("{start}{time}, {subject} {predicate}", question)) == (time, later)
    }
  }
}

test "a denial that opens with an occasion takes nothing from the answer beside it" {
  lead = each("sometimes", "often", "on Sundays", "last year", "at night,")
  for (question, habit) in habit_questions() {
    line = "Yes, but {lead} {if habit.who.is_empty() { "I" } else { "they" }} don't"
    expect stated(line, question) == stated("Yes", question)
  }
}

test "a statement about you or yours is heard, or else it's noted as lost" {
  lead =
    each("", "Sometimes", "In Oslo", "Allegedly", "The truth is that", "People say", "I told you")
  clause = each(
    "I smoke",
    "I bit that swan",
    "I'm so tired",
    "I sold it",
    "my llama spits",
    "there is a llama in my garden",
    "the dog bites",
  )
  for question in [racing, open_question] {
    reading = read_reply("{lead} {clause}", question, [])
    expect not (reading.speech.stated.is_empty() and reading.unheard.is_empty())
  }
}

test "small talk isn't noted as lost" {
  line = each(
    "The road is wet",
    "It's a nice day",
    "That's what I said",
    "As far as I know",
    "I told you so",
    "That's my business",
    "Since I was a child",
    "Thankfully, yes, ever since the accident",
  )
  reading = read_reply(line, racing, [])
  expect reading.is_understood and reading.unheard == []
}

test "an unsaid verb that can only be your own remark's isn't taken for her question's" {
  (short, full) = each(
    ("I was never rich, but I am now", "I wasn't rich. I am rich"),
    ("I was rich, but I'm not now", "I was rich. I'm not rich"),
    ("I never had a boat, but I do now", "I didn't have a boat. I have a boat"),
  )
  question = each(questions.still(nouns.doing([], "pull", "teeth")), open_question)
  expect gist(short, question) == gist(full, question)
}
