// Works out whom a pronoun, a name or a phrase such as "my brother's dog" refers to, and what it
// takes for granted to speak of them.
import ./facts { Fact, Who }
import ./nouns { noun_key }
import ./predicates
import ./questions
import ./verbs
import ./words { Word, text_at, word_set }

// The people and things that a reply can refer to.
pub data Cast {
  beliefs: List<Fact>,
  recent: List<Who>,  // those mentioned so far, with the latest last
}

pub data Mention {
  who: Who,
  size: Int,  // how many words it takes up
  assumed: List<Fact> = [],
}

pub const conjunctions = word_set("and but or because so although though while whereas if unless")

const function_words = word_set("""
  i me we us he him she it they them you your this that there here no up down out back away what how
  why
  """)

// These make a different person, so that a first wife isn't the wife.
const qualifiers = word_set("another other ex former first late step half")

pub fn Cast.by_name(self, word: Str) -> Who? {
  if nouns.determiners.has(word) { return none }

  key = noun_key(word)
  name = try @beliefs.last_where(fact => {
    fact.verb == "be called"
      and fact.holds
      and fact.object == key
      and words.split_words(fact.wording).any(each => each.text == word)
  })

  name.who
}

fn Cast.by_pronoun(self, pronoun: Str, other_than: Who) -> Who? {
  try @recent.last_where(who => {
    who != other_than and who.last() is some(noun) and nouns.can_refer_to(pronoun, noun)
  })
}

pub fn can_be_in_noun(word: Str) -> Bool {
  word is not "" | "'s"
    and not (function_words.has(word) or conjunctions.has(word) or nouns.determiners.has(word))
    and not nouns.detail_starters.has(word)
    and not (predicates.is_helper(word) or predicates.is_adverb(word) or predicates.is_tail(word))
}

// Whether the word at `at` carries on the noun before it, as in "tennis shoes".
fn continues_noun(phrase: [Word], at: Int) -> Bool {
  (previous, word, next) = (text_at(phrase, at - 1), text_at(phrase, at), text_at(phrase, at + 1))
  if not can_be_in_noun(word) { return false }
  if nouns.is_being(noun_key(word)) { return true }
  if nouns.is_being(noun_key(previous)) or verbs.without_s(previous) != previous { return false }

  verb = verbs.read_verb(word)
  is_plural = verb.form == :third_person and not verb.is_listed
  verb.form == :plain
    or (is_plural and (predicates.is_helper(next) or verbs.read_verb(next).is_listed))
}

const amounts = word_set("bunch couple herd kind litter load lot number pack pair plenty sort")

// Whether a dog is still a dog after these words, as it is after "a couple of" but not "a fear of".
fn only_describes(lead: [Word]) -> Bool {
  if qualifiers.has(text_at(lead, 0)) { return false }

  at = lead.find_where(word => word.text == "of") else return true
  at == 0 or amounts.has(lead[at - 1].text)
}

// Reads the noun that starts `phrase`, and returns the fact that `owner` has it, with its length.
pub fn read_noun(owner: Who, phrase: [Word]) -> (Fact, Int)? {
  var start = 0
  while nouns.ornaments.has(text_at(phrase, start)) and continues_noun(phrase, start + 1) {
    start += 1
  }

  if not can_be_in_noun(text_at(phrase, start)) { return none }

  var end = start + 1
  while continues_noun(phrase, end) { end += 1 }
  last = phrase[end - 1].text
  if nouns.is_being(noun_key(last)) and only_describes(phrase[start..end - 1]) { start = end - 1 }

  var fact = nouns.having(owner, nouns.object_key(phrase[start..end]))
  if verbs.without_s(last) != last { fact.wording = words.plain_text(phrase[start..end]) }
  (fact, end)
}

// Whether the "'s" that starts `phrase` is a possessive, and doesn't stand for "is" or "has".
fn is_possessive(phrase: [Word], is_subject: Bool) -> Bool {
  if text_at(phrase, 0) != "'s" { return false }
  if not is_subject { return true }

  (_, size) = read_noun([], phrase[1..]) else return false
  next = text_at(phrase, 1 + size)
  verbs.read_verb(phrase[1].text).form is :plain | :third_person
    and (predicates.looks_like_verb(next) or predicates.is_adverb(next))
}

// Each link of a chain takes all those before it for granted, so a long one is slow to follow.
const max_owners = 10

// A pronoun or a name can add to an earlier chain, so the whole has a limit too. It leaves room for
// a "his" before the owners, and for what they own.
const max_depth = max_owners + 2

// Whether the words have a chain with more owners than she can follow.
pub fn has_long_chain(phrase: [Word]) -> Bool {
  chains = phrase.split_where(word => {
    not (word.text == "'s" or can_be_in_noun(word.text) or nouns.determiners.has(word.text))
  })

  chains.any(chain => chain.count(word => word.text == "'s") > max_owners)
}

// Reads the mention that starts `phrase`. `subject` is the clause's subject, if that's been read.
pub fn Cast.read_mention(self, phrase: [Word], subject: Who? = none) -> Mention? {
  first = text_at(phrase, 0)
  if first is "i" | "we" | "me" { return Mention { who: [], size: 1 } }

  is_owner = first is "my" | "our" | "his" | "its" | "their"
    or (first == "her" and can_be_in_noun(text_at(phrase, 1)))
  is_pronoun = not is_owner and first is "he" | "she" | "it" | "they" | "him" | "her"
  who: Who = try if first is "my" | "our" {
    some([])
  } else if is_owner or is_pronoun {
    @by_pronoun(first, if is_owner { [] } else { subject else [] })
  } else {
    @by_name(first)
  }

  if who.size > max_depth { return none }

  // Pets get names like Pudding, so it takes a capital to eat one.
  is_pet = who.last() is some(noun) and not nouns.is_person(noun)
  is_bare_word = not (is_owner or is_pronoun or phrase[0].is_capitalized())
  if is_pet and is_bare_word and subject is not none { return none }

  var mention = Mention { who, size: 1, assumed: questions.existence(who) }
  if is_pronoun { return mention }
  if is_owner { mention.add_noun(try read_noun(who, phrase[1..])) }
  while is_possessive(phrase[mention.size..], subject is none)
      and read_noun(mention.who, phrase[mention.size + 1..]) is some(noun) {
    mention.size += 1
    mention.add_noun(noun)
  }

  if mention.who.size > max_depth { return none }

  // "My brother Theo" takes his name for granted too.
  if mention.who.last() is some(noun)
      and nouns.is_being(noun)
      and is_owner
      and phrase.get(mention.size) is some(word)
      and @is_name(word, mention.who) {
    rest = phrase[mention.size..]
    has_title = nouns.leads_name(word.text) and rest.size > 1 and @is_name(rest[1], mention.who)
    name = rest[..if has_title { 2 } else { 1 }]
    if nouns.one_of_many(noun, name) is some(which) {
      mention.who[mention.who.size - 1] = which
      mention.assumed = questions.existence(mention.who)
    } else {
      mention.assumed.push(nouns.named(mention.who, name))
    }

    mention.size += name.size
  }

  mention
}

// Whether the word is meant as a name for `who`. With no capital, it has to be theirs already.
pub fn Cast.is_name(self, word: Word, who: Who) -> Bool {
  can_be_in_noun(word.text)
    and word.text is not "same" | "somewhere"
    and (word.is_capitalized() or @by_name(word.text) == some(who))
}

fn Mention.add_noun(edit self, noun: (Fact, Int)) {
  (fact, size) = noun
  (start, last) = fact.object.cut_last(' ')
  if not nouns.commonplace.has(last else start) { @assumed.push(fact) }
  @who.push(fact.object)
  @size += size
}
