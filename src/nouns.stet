// What the game knows about nouns. Any other noun is just a thing that somebody can have.
import ./facts { Fact, Who, family_of }
import ./times
import ./verbs
import ./words { Word, word_set }

table standard_word(word: Str) -> Str {
  "mum" or "mom" or "mummy" or "mommy" => "mother"
  "dad" or "daddy"                     => "father"
  "granny" or "grandma" or "gran"      => "grandmother"
  "grandpa" or "grandad"               => "grandfather"
  "kid" or "children" or "baby"        => "child"
  "another"                            => "other"
  "wive"                               => "wife"
  "puppy"                              => "dog"
  "kitten"                             => "cat"
  "neighbour"                          => "neighbor"
  "teeth"                              => "tooth"
  "people"                             => "person"
  "dentistry" or "dental"              => "dentist"
  "plumbing"                           => "plumber"
  "floristry"                          => "florist"
  "veterinary" or "veterinarian"       => "vet"
  "aviator"                            => "pilot"
  else                                 => word
}

// The form in which a noun is compared.
pub fn noun_key(word: Str) -> Text { standard_word(verbs.without_s(word)) }

const men = word_set("brother father husband son uncle nephew grandfather boyfriend")
const women = word_set("sister mother wife daughter aunt niece grandmother girlfriend")
const other_people = word_set("""
  sibling spouse child parent twin cousin partner friend boss neighbor doctor lawyer landlord
  """)

pub fn is_person(noun: Str) -> Bool { men.has(noun) or women.has(noun) or other_people.has(noun) }

pub fn is_being(noun: Str) -> Bool { is_person(noun) or family_of(noun) == "pet" }

// Joins a name to its noun, as in "friend Bob", if it takes a name to say which one is meant.
pub fn one_of_many(noun: Str, name: [Word]) -> Text? {
  if not facts.is_one_of_many(noun) { return none }
  "{noun} {words.capitalized(first_name(name))}"
}

// Whether you have this person for good, so that even "my brother crashed" says that you have one.
pub fn is_for_life(noun: Str) -> Bool {
  is_person(noun) and family_of(noun) != "spouse" and noun is not "boyfriend" | "girlfriend"
}

// Most people have these, but somebody might not.
pub const usual_belongings = word_set("""
  apartment attic bag bath bed car father flat friend garden house job kitchen neighbor office parent
  phone
  """)

// Having these goes without saying, so "my head" is no news.
pub const commonplace = usual_belongings.union(word_set("""
  age arm back best birthday body business clothe day dear doing dream eye face family fault
  favorite favourite feet foot god goodness hair hand head heart home idea knee leg life memory mind
  mistake money mouth name nose opinion own past room secret stomach time tooth turn way week word
  work
  """))

// These describe a noun without changing which one is meant.
pub const ornaments = word_set("""
  awful baby beautiful beloved big darling dear elder eldest enormous little lovely new old older
  oldest pet poor silly small stupid tiny wonderful young younger youngest
  """)

pub const determiners = word_set("""
  a an the some any my his her their our one two three four five six seven eight nine ten several
  many
  """)

pub const jobs = word_set("""
  accountant actor architect artist astronaut baker banker barber builder butcher carpenter chef
  clown cook dentist detective doctor driver electrician engineer farmer firefighter florist
  gardener judge journalist lawyer librarian locksmith magician mechanic musician nurse pilot
  plumber postman professor programmer scientist soldier spy surgeon tailor teacher vet waiter
  writer
  """)

pub fn can_refer_to(pronoun: Str, noun: Str) -> Bool {
  match pronoun {
    "he" | "him" | "his" => not women.has(noun)
    "she" | "her" => not men.has(noun)
    "it" | "its" => not is_person(noun)
    else => true
  }
}

// The form in which an object is compared, so that "the tuba" and "tubas" are the same.
pub fn object_key(phrase: [Word]) -> Text {
  phrase.filter(word => not determiners.has(word.text)).map(word => noun_key(word.text)).join(" ")
}

pub fn with_article(noun: Str) -> Text {
  if noun.starts_with("other ") { return "an{noun}" }
  if noun.get(0) is some('a' | 'e' | 'i' | 'o' | 'u') { "an {noun}" } else { "a {noun}" }
}

pub fn having(owner: Who, noun: Str) -> Fact {
  Fact { who: owner, verb: "have", object: noun, wording: with_article(noun) }
}

// These end a verb's object, and begin a detail.
pub const detail_starters = word_set("""
  about after ago around as at before behind by daily during every for from in inside into last
  like near occasionally off on once outside over professionally since sometimes through to today
  tonight twice under until when where which who with without yesterday
  """)

fn starts_detail(phrase: [Word]) -> Bool {
  detail_starters.has(words.text_at(phrase, 0)) or times.starts_bare_time(phrase)
}

// Where the object ends and the detail begins, which is at the end if there's none.
pub fn detail_start(phrase: [Word]) -> Size {
  for at in 0..phrase.size {
    if starts_detail(phrase[at..]) { return at }
  }

  phrase.size
}

// The words up to the first detail, or to a word such as "called".
pub fn leading_object(phrase: [Word]) -> [Word] {
  end = phrase.find_where(word => word.text is "called" | "named" | "that") else phrase.size
  phrase[..detail_start(phrase[..end])]
}

// A fact about the words that follow a verb, as they should be shown.
pub fn with_complement(who: Who, verb: Str, complement: [Word]) -> Fact {
  end = detail_start(complement)
  Fact {
    who,
    verb,
    object: object_key(complement[..end]),
    detail: object_key(complement[end..]),
    wording: words.typed_text(complement).replace(" 's", "'s"),
  }
}

pub fn doing(who: Who, verb: Str, complement: Str = "") -> Fact {
  with_complement(who, verb, words.split_words(complement))
}

const titles = word_set("""
  mr mrs miss ms dr sir lady lord admiral captain colonel doctor general king major prince princess
  professor queen saint st
  """)

// Whether it's a title and a name, as "mr bites" and "Lady Howls" are, but "Lord knows" isn't.
pub fn is_titled_name(phrase: [Word]) -> Bool {
  phrase is [title, name]
    and titles.has(title.text)
    and (name.is_capitalized() or title.text is "mr" | "mrs" | "ms" | "dr")
}

// Whether a name can begin with this and go on, as "The Admiral" and "Old Tom" do.
pub fn leads_name(word: Str) -> Bool {
  titles.has(word) or ornaments.has(word) or word is "the" | "my" | "our"
}

fn first_name(name: [Word]) -> Text {
  (name.first_where(word => not leads_name(word.text)) else name[name.size - 1]).text
}

// Only the first name is compared, so "Mr Theo Finch" is Theo.
pub fn named(who: Who, name: [Word]) -> Fact {
  wording = name.map(word => words.capitalized(word.typed)).join(" ")
  Fact { who, verb: "be called", object: noun_key(first_name(name)), wording }
}
