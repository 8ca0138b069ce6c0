// The forms of English verbs. A verb that isn't listed here is guessed at from its ending.
import ./words { word_set }

pub type Form = plain | third_person | past | gerund

pub data Verb { base: Text, form: Form, is_listed: Bool }

// Each is the plain form, the past and the past participle.
const irregular: List<List<Text>> = """
  be was been, become became become, begin began begun, bite bit bitten, blow blew blown,
  break broke broken, breed bred bred, bring brought brought, build built built, buy bought bought,
  catch caught caught, come came come, cut cut cut, dig dug dug, do did done, draw drew drawn,
  drink drank drunk, drive drove driven, eat ate eaten, fall fell fallen, feed fed fed,
  feel felt felt, fight fought fought, find found found, fly flew flown, forget forgot forgotten,
  get got gotten, give gave given, go went gone, grow grew grown, have had had, hear heard heard,
  hide hid hidden, hit hit hit, hold held held, hurt hurt hurt, keep kept kept, know knew known,
  leave left left, lose lost lost, make made made, mean meant meant, meet met met, pay paid paid,
  put put put, quit quit quit, read read read, regret regretted regretted, ride rode ridden,
  run ran run, say said said, see saw seen, sell sold sold, send sent sent, shoot shot shot,
  sing sang sung, sink sank sunk, sit sat sat, sleep slept slept, speak spoke spoken,
  spend spent spent, spit spat spat, stand stood stood, steal stole stolen, swear swore sworn,
  swim swam swum, take took taken, teach taught taught, tell told told, think thought thought,
  throw threw thrown, wear wore worn, win won won, write wrote written
  """.split(',')
  .map(entry => entry.words().map(word => Text(word)))

const regular = word_set("""
  adopt adore agree argue arrange ask bake bark believe borrow box burn call care carry change chase
  cheat chew climb collect continue cook crash cry dance detest die dislike dive divorce dream enjoy
  escape explode faint fence finish fish fix gamble hate help hope howl hunt insult invent join
  juggle jump kiss knead knit land laugh learn lie like live loathe look love marry mind miss move
  name need order own paint phone pick plan play point prefer pull race realise realize refuse
  remember rescue retire sail scream shush skate ski smoke smuggle sneeze snore start stay stop
  study sulk surf talk train travel try unblock use vaccinate visit wait walk want watch wish work
  worry wrestle yodel
  """)

fn is_vowel(letter: u8) -> Bool { letter is 'a' | 'e' | 'i' | 'o' | 'u' }

// Whether it's one syllable that ends in one vowel and one consonant, like "stop" and "swim".
fn is_short(stem: Str) -> Bool {
  [.., vowel, last] = stem.bytes else return false
  stem.bytes.count(letter => is_vowel(letter)) == 1 and is_vowel(vowel) and last is 'a'..='v' | 'z'
}

fn ends_in_consonant_and(word: Str, letter: u8) -> Bool {
  word.bytes is [.., before, last] and last == letter and not is_vowel(before)
}

fn ends_in_hiss(word: Str) -> Bool {
  ["ss", "x", "zz", "sh", "ch"].any(end => word.ends_with(end))
}

pub fn third_person(base: Str) -> Text {
  if base == "be" { return "is" }
  if base == "have" { return "has" }
  if ends_in_consonant_and(base, 'y') { return "{base.trim_suffix("y")}ies" }
  if ends_in_hiss(base) or base is "go" | "do" { "{base}es" } else { "{base}s" }
}

fn with_last_doubled(base: Str) -> Text { "{base}{base.last_bytes(1)}" }

pub fn past(base: Str) -> Text {
  if irregular.first_where(forms => forms[0] == base) is some(forms) { return forms[1] }
  if ends_in_consonant_and(base, 'y') { return "{base.trim_suffix("y")}ied" }
  if is_short(base) { "{with_last_doubled(base)}ed" } else { "{base.trim_suffix("e")}ed" }
}

pub fn gerund(base: Str) -> Text {
  if base == "be" or base.ends_with("ee") { return "{base}ing" }
  if base is "begin" | "forget" | "quit" | "regret" { return "{with_last_doubled(base)}ing" }
  if base.strip_suffix("ie") is some(stem) { return "{stem}ying" }
  if is_short(base) { "{with_last_doubled(base)}ing" } else { "{base.trim_suffix("e")}ing" }
}

fn list_forms() -> Map<Text, Verb> {
  var forms = Map<Text, Verb>()
  for base in regular.keys() + irregular.map(entry => entry[0]) {
    // The doubled spellings are for "travelled" and "travelling". The plain form wins any tie.
    spellings: List<(Text, Form)> = [
      ("{with_last_doubled(base)}ed", :past),
      ("{with_last_doubled(base)}ing", :gerund),
      (past(base), :past),
      (gerund(base), :gerund),
      (third_person(base), :third_person),
      (base, :plain),
    ]
    for (word, form) in spellings { forms[word] = Verb { base, form, is_listed: true } }
  }

  for entry in irregular {
    _ = forms.get_or_insert(entry[2], Verb { base: entry[0], form: :past, is_listed: true })
  }

  forms
}

const listed = list_forms()

// Undoes the spelling changes that "-ed" and "-ing" make.
fn guess_base(stem: Str) -> Text {
  if stem.bytes is [.., a, b] and a == b and b is 'b' | 'd' | 'g' | 'm' | 'n' | 'p' | 'r' | 't' {
    return stem[..stem.size - 1]
  }

  lost_an_e = is_short(stem)
    or (ends_in_consonant_and(stem, 'l') and not stem.ends_with("ll") and not stem.ends_with("rl"))
    or ["v", "c", "u", "dg", "rg", "iz", "is"].any(end => stem.ends_with(end))
    or (stem.strip_suffix("t") is some(rest) and ends_in_consonant_and(rest, 'a'))
  if lost_an_e { "{stem}e" } else { stem }
}

// Removes the "-s" of a plural noun, or of a verb in the third person.
pub fn without_s(word: Str) -> Text {
  if word.size <= 3 or ["ss", "us", "is"].any(end => word.ends_with(end)) { return word }
  if word.size > 4 and word.strip_suffix("ies") is some(stem) { return "{stem}y" }
  if word.strip_suffix("es") is some(stem) and ends_in_hiss(stem) { return stem }
  word.trim_suffix("s")
}

fn strip_ending(word: Str, ending: Str) -> Str? {
  stem = try word.strip_suffix(ending)
  if stem.size >= 3 and stem.bytes.any(letter => is_vowel(letter)) { stem } else { none }
}

const false_gerunds = word_set("""
  anything ceiling darling during evening everything herring morning nothing pudding sibling
  something wedding
  """)

pub fn read_verb(word: Str) -> Verb {
  if listed.get(word) is some(verb) { return verb }
  if false_gerunds.has(word) { return Verb { base: word, form: :plain, is_listed: false } }

  (base, form): (Text, Form) = if strip_ending(word, "ing") is some(stem) {
    (guess_base(stem), :gerund)
  } else if strip_ending(word, "ied") is some(stem) {
    ("{stem}y", :past)
  } else if strip_ending(word, "ed") is some(stem) {
    (guess_base(stem), :past)
  } else if without_s(word) != word {
    (without_s(word), :third_person)
  } else {
    (word, :plain)
  }

  Verb { base, form, is_listed: false }
}

pub fn is_participle(word: Str) -> Bool {
  read_verb(word).form == :past or irregular.any(forms => forms[2] == word)
}
