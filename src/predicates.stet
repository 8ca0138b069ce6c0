// Reads the verbs and adverbs that follow a subject, as in "has not really been racing anymore".
import ./nouns
import ./verbs { read_verb }
import ./words { Word, plain_text, text_at, word_set }

pub data Predicate {
  helper: Text = "",  // the first auxiliary verb, in its plain form
  verb: Text = "",    // the main verb in its plain form, or "" if it's left unsaid
  complement: List<Word> = [],
  shared_size: Size = 0,  // how many of the complement's words come from an earlier predicate
  is_negated: Bool = false,
  is_never: Bool = false,
  is_past: Bool = false,
  is_perfect: Bool = false,    // "has raced"
  is_lapsed: Bool = false,     // "used to"
  is_recent: Bool = false,     // "hasn't lately", which denies only the present
  says_now: Bool = false,      // "do now", with the verb left unsaid
  is_hedged: Bool = false,     // "might" and the like, which state nothing
  assumes_past: Bool = false,  // "still", "again" and "anymore"
}

pub fn Predicate.is_about_past(self) -> Bool { (@is_past or @is_perfect) and not @is_recent }

const modals = word_set("will would might may could should must shall")
const hedges = word_set("almost nearly probably maybe perhaps possibly hopefully")
const minimizers = word_set("hardly barely scarcely")
const plain_adverbs = word_set("""
  absolutely actually already also always both certainly completely currently definitely even ever
  finally honestly just now often only quite rarely rather really recently secretly simply
  sometimes sure then totally usually very deeply happily mostly regularly truly
  """)

// These can end a clause without adding to it.
const tails = word_set("""
  actually already also anyway auntie completely constantly dear either finally lately now nowadays
  obviously really sadly though too unfortunately yet
  """)

const long_tails: List<Text> = [
  "at all", "these days", "very much", "a lot", "of course", "all the time", "for good", "as well",
  "right now", "i think", "at the moment", "at present", "in fact", "in general", "in the end",
  "in the least", "in the slightest", "just now", "just yet",
]

// These look like verbs after "is" or "'s", but describe the subject.
const adjectives = word_set("""
  amazing boring called charming divorced exciting interesting lost married named retired worried
  """)

table helper_base(word: Str) -> Str? {
  "do" or "does" or "did"  => "do"
  "have" or "has" or "had" => "have"
  "am" or "is" or "are" or "was" or "were" or "be" or "been" => "be"
  "'s"                     => "be"
  else                     => none
}

pub fn is_helper(word: Str) -> Bool {
  helper_base(word) is not none or modals.has(word) or word == "can"
}

pub fn is_adverb(word: Str) -> Bool {
  plain_adverbs.has(word)
    or hedges.has(word)
    or minimizers.has(word)
    or word is "not" | "never" | "still" | "again" | "anymore" | "once"
}

pub fn is_tail(word: Str) -> Bool { tails.has(word) }

pub fn looks_like_verb(word: Str) -> Bool {
  verb = read_verb(word)
  is_helper(word) or verb.is_listed or verb.form != :plain
}

pub fn has_verb(piece: [Word]) -> Bool {
  piece.any(word => is_helper(word.text) or read_verb(word.text).is_listed)
}

// Returns the words without any adverbs at their end.
fn Predicate.read_tail(edit self, phrase: [Word]) -> [Word] {
  var end = phrase.size
  while end > 0 {
    ending = plain_text(phrase[..end].last_items(3))
    last = phrase[end - 1].text
    if last is "again" | "anymore" | "still" {
      @assumes_past = true
      end -= 1
    } else if ending.ends_with("any more") or ending.ends_with("any longer") {
      @assumes_past = true
      end -= 2
    } else if long_tails.first_where(tail => " {ending}".ends_with(" {tail}")) is some(tail) {
      end -= tail.words().count()
    } else if tails.has(last) {
      end -= 1
    } else {
      break
    }
  }

  phrase[..end]
}

pub fn without_tail(phrase: [Word]) -> [Word] {
  var unused = Predicate {}
  unused.read_tail(phrase)
}

fn Predicate.read_adverb(edit self, word: Str) {
  if word is "not" | "never" { @is_negated = true }
  if word == "never" { @is_never = true }
  if word == "once" { @is_past = true }
  if word is "still" | "again" | "anymore" { @assumes_past = true }
  if hedges.has(word) { @is_hedged = true }

  // "I don't always win" doesn't say that I don't win.
  if @is_negated and word is "always" | "often" | "usually" | "only" | "just" { @is_hedged = true }
}

// Reads a form of "do", "have" or "be". `next` is the word after it and any adverbs, and the result
// is its plain form if it turns out to be the main verb.
fn Predicate.read_helper(edit self, word: Str, base: Str, next: Str) -> Text? {
  if word is "did" | "had" | "was" | "were" { @is_past = true }
  next_verb = read_verb(next)
  means_has = word == "'s" and next_verb.is_listed and not adjectives.has(next)
  is_perfect = (base == "have" or means_has) and @helper != "do" and verbs.is_participle(next)
  is_progressive = base == "be" and next_verb.form == :gerund and not adjectives.has(next)
  is_emphatic = base == "do"
    and @helper == ""
    and (next_verb.is_listed
      or (@is_negated and not @is_never and next is not "it" | "that" | "so"))
  if not (next == "" or is_perfect or is_progressive or is_emphatic) { return base }

  if @helper == "" {
    @helper = if is_perfect { "have" } else { base }
  }

  if is_perfect or (base == "have" and next == "") { @is_perfect = true }
  if is_progressive { @is_perfect = false }
  none
}

// Returns the words without any at their end that only stress a "never".
fn without_emphasis(phrase: [Word]) -> [Word] {
  var end = phrase.size
  if text_at(phrase, end - 1) == "life" {
    start = end - if text_at(phrase, end - 2) is "whole" | "entire" { 4 } else { 3 }
    if text_at(phrase, start) == "in" { end = start }
  }

  while text_at(phrase, end - 1) is "before" | "ever" | "once" { end -= 1 }
  phrase[..end]
}

const recent_spans: List<Text> = [
  "recently", "in weeks", "in months", "in years", "in ages", "in a while", "in a long time",
]

// Works out how far back a denial of the past goes. "Hasn't raced lately" is about the present.
fn Predicate.read_span(edit self, all_words: [Word]) {
  ending = " {plain_text(@complement.last_items(4))}"
  if recent_spans.first_where(span => ending.ends_with(" {span}")) is some(span) {
    @complement.truncate(@complement.size - span.words().count())
    @is_recent = true
  } else {
    @complement.truncate(without_emphasis(@complement).size)
    @is_recent = @assumes_past or all_words.any(word => word.text is "lately" | "recently")
  }
}

// Reads any "hardly" in the words that come before the complement, and returns where that starts.
// "I can hardly swim" states nothing, but after the verb, as in "I'm hardly a baker", it's a part
// of what's said. A bare "hardly ever" says that it still happens.
fn Predicate.read_minimizer(edit self, opening: [Word]) -> Int {
  at = opening.find_where(word => minimizers.has(word.text)) else return opening.size
  if @verb != "" and opening[at..].all(word => is_adverb(word.text)) { return at }
  if not opening.all(word => is_adverb(word.text)) { @is_hedged = true }
  opening.size
}

pub fn read_predicate(all_words: [Word]) -> Predicate {
  var found = Predicate {}, at = 0
  clause = found.read_tail(all_words)
  while at < clause.size and found.verb == "" {
    word = clause[at].text
    at += 1
    if is_adverb(word) {
      found.read_adverb(word)
    } else if word == "no" and text_at(clause, at) == "longer" {
      found = Predicate { ..found, is_negated: true, assumes_past: true }
      at += 1
    } else if word is "used" | "use" and text_at(clause, at) == "to" {
      found = Predicate { ..found, is_past: true, is_lapsed: true }
      at += 1
    } else if modals.has(word)
        or (word is "going" | "have" | "has" and text_at(clause, at) == "to") {
      found.is_hedged = true
      if not modals.has(word) { at += 1 }
    } else if word == "can" {
      found.helper = "do"  // The game treats "can swim" as "swims".
    } else if helper_base(word) is some(base) {
      while is_adverb(text_at(clause, at)) {
        found.read_adverb(clause[at].text)
        at += 1
      }

      is_no_longer = text_at(clause, at) == "no" and text_at(clause, at + 1) == "longer"
      if is_no_longer {
        found = Predicate { ..found, is_negated: true, assumes_past: true }
        at += 2
      }

      // In "I haven't for years", the verb is left unsaid, and the rest only says when.
      if base != "be"
          and text_at(clause, at) is "for" | "since" | "in" | "on" | "at" | "every" | "when"
          and found.helper == ""
          and word != "'s" {
        // "I don't on Sundays" and "I didn't for a while" leave room for other times.
        is_occasion = word == "did" or (base == "do" and clause[at].text is not "for" | "since")
        if found.is_negated and is_occasion { found.is_hedged = true }
        _ = found.read_minimizer(clause[..at])
        return Predicate { ..found, helper: base, is_past: word is "did" | "had" }
      }

      if found.read_helper(word, base, text_at(clause, at)) is some(main) { found.verb = main }
    } else if word == "got" and found.is_perfect and not verbs.is_participle(text_at(clause, at)) {
      found = Predicate { ..found, verb: "have", is_perfect: false }
    } else {
      verb = read_verb(word)
      found.verb = verb.base
      if verb.form == :past and not found.is_perfect { found.is_past = true }
    }
  }

  // "I sometimes don't swim" doesn't say that I don't.
  if clause[..at].find_where(word => word.text == "not") is some(denial)
      and clause[..denial].any(word => word.text is "sometimes" | "often") {
    found.is_hedged = true
  }

  // "I still don't swim" doesn't suppose that I ever did.
  if found.is_negated and all_words.any(word => word.text == "still") { found.assumes_past = false }
  at = found.read_minimizer(clause[..at])
  found.complement = clause[at..]
  found.says_now =
    found.verb == "" and all_words.any(word => word.text is "now" | "nowadays" | "days")
  if found.is_negated and (found.is_past or found.is_perfect) { found.read_span(all_words) }
  found
}

// Reads a second verb that leans on this one's words, as in "don't smoke or drink", "used to smoke
// and drink" and "gave up smoking and drinking". One that stands by itself gives none.
pub fn Predicate.with_verb(self, piece: [Word], link: Str) -> Predicate? {
  verb = read_verb(piece[0].text)
  if link is not "and" | "or" or not verb.is_listed { return none }
  if @verb == "be" and adjectives.has(piece[0].text) { return @with_object(piece, link) }

  // There's no telling with "I used to smoke and have a llama", so it's taken as it stands.
  if link == "and" and verb.form == :plain and piece.size > 1 { return none }

  for at, word in @complement {
    other = read_verb(word.text)
    is_infinitive = other.is_listed and text_at(@complement, at - 1) == "to"
    if other.form == verb.form and (verb.form == :gerund or is_infinitive) {
      return Predicate { ..self, complement: @complement[..at] + piece, shared_size: at }
    }
  }

  own = read_predicate(piece)
  leans = if link == "or" {
    @is_negated
  } else {
    verb.form == :plain and (@is_hedged or @is_lapsed)
  }

  if not leans or own.helper != "" or own.is_negated { return none }
  Predicate { ..self, verb: own.verb, complement: own.complement }
}

// Reads a second object, as in "have no dog or cat" and "am not a baker but a vet".
pub fn Predicate.with_object(self, piece: [Word], link: Str) -> Predicate {
  if link == "but" {
    return Predicate { ..self, complement: piece, is_negated: false, is_never: false }
  }

  has_article = piece[0].text == "no" or nouns.determiners.has(piece[0].text)
  if text_at(@complement, 0) == "no" and (link == "or" or not has_article) {
    return Predicate { ..self, complement: [Word("no")] + piece[if has_article { 1 } else { 0 }..] }
  }

  Predicate { ..self, complement: piece }
}
