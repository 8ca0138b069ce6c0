// Reads lists, as in "I have a dog, two cats and a goat called Tom": which words are things and not
// clauses, and what each thing shares with the first.
import ./mentions { Cast, can_be_in_noun }
import ./nouns
import ./predicates { Predicate, has_verb }
import ./times
import ./verbs { read_verb }
import ./words { Phrase, Word, starts_subject, text_at }

// Whether the last of these nouns is really a verb, as in "a goat bites" and "two goats bite".
fn ends_in_verb(determiner: Str, head: [Word]) -> Bool {
  [.., previous, last] = head else return false
  verb = read_verb(last.text)
  verb.is_listed and match verb.form {
    :plain => verbs.without_s(previous.text) != previous.text
    :third_person => determiner is "" | "a" | "an" | "one" or not nouns.determiners.has(determiner)
    :past => true
    :gerund => false
  }
}

// Whether the words only name something, even if one could be a verb, as in "a racing bike".
pub fn is_thing(phrase: [Word]) -> Bool {
  lead = nouns.leading_object(phrase)
  start = lead.find_where(word => not nouns.determiners.has(word.text)) else return false
  (first, head, rest) = (lead[0].text, lead[start..], phrase[lead.size..])
  if not head.all(word => can_be_in_noun(word.text) or word.text == "of") { return false }
  if any end in 2..=head.size { ends_in_verb(first, head[..end]) } { return false }

  // "Remember" and "the children play" could be things, but seldom are.
  if text_at(rest, 0) is "called" | "named" {
    return rest.size > 1 and not is_clause_after(rest[2..])
  }

  if (start == 0 or first == "the") and has_verb(head) { return false }
  not is_clause_after(rest)
}

// Whether what follows a noun makes it a subject, which "who bites" and "Mr Bites" don't.
fn is_clause_after(rest: [Word]) -> Bool {
  end = rest.find_where(word => word.text is "who" | "which" | "that") else rest.size
  has_verb(rest[..end].filter(word => not word.is_capitalized()))
}

// For each phrase, the "and" or "or" of the list that it would carry on, or "" if it can't be in
// one. So it's "or" for the "cats" of "no dogs, cats, or goats", and for the "or goats".
pub fn links(phrases: [Phrase]) -> List<Text> {
  var found = List.filled(phrases.size, Text(""))
  for at, phrase in reverse phrases {
    items = phrase.words.split_where(word => word.text is "and" | "or")
    if not items.first_items(2).all(item => item.is_empty() or is_thing(item)) { continue }

    if phrase.words.first_where(word => word.text is "and" | "or") is some(link) {
      found[at] = link.text
    } else if not phrase.ends_sentence and at + 1 < phrases.size {
      found[at] = found[at + 1]
    }
  }

  found
}

// Whether a comma after the predicate can bring in more things.
pub fn is_open(earlier: Predicate) -> Bool {
  earlier.verb != "be" and not earlier.complement.is_empty()
}

// Whether the list is of things that are denied, as in "I have no dogs".
pub fn is_denied(earlier: Predicate) -> Bool {
  earlier.is_negated or earlier.complement[0].text == "no"
}

// Whether the piece is likelier to carry on a list than to be an answer by itself. The cat of "I
// have a dog and a cat" is no job.
pub fn carries_on(earlier: Predicate, piece: [Word], link: Str) -> Bool {
  (link == "and" and earlier.verb is not "" | "live" | "work")
    or (earlier.verb == "have" and text_at(piece, 0) is "a" | "an")
}

// Whether the piece is the next thing in a list. With no `link` such as "and", it needs an "a", or
// else a count in the same sentence, as in "I have a dog, two cats".
pub fn is_next_item(earlier: Predicate, piece: [Word], link: Str, is_same_sentence: Bool) -> Bool {
  (first, names_thing) = (piece[0].text, is_thing(piece))
  is_counted = nouns.determiners.has(first) and first != "the" and not starts_subject(first)
  is_listed = link != "" or first is "a" | "an" or (is_counted and names_thing and is_same_sentence)
  if not is_listed or earlier.complement.is_empty() { return false }

  // The "my ferret" of "I like cheese and my ferret" could have begun a clause.
  if starts_subject(first) {
    return names_thing and link is "and" | "or" and earlier.verb != "be"
  }

  names_thing or not has_verb(piece[1..])
}

// Whether a thing can share the preposition of "I live with a dog and a cat". After "I live in" and
// "I work as", it has to look like a second town or job.
fn shares_preposition(earlier: Predicate, thing: [Word], cast: Cast) -> Bool {
  if not is_thing(thing) { return false }

  (first, last) = (thing[0].text, thing[thing.size - 1])
  match (earlier.verb[..], earlier.complement[0].text[..]) {
    ("live", "in") => thing.all(word => word.is_capitalized()) and cast.by_name(last.text) is none
    ("work", "as") => first is "a" | "an"
      and last.text != "one"
      and (nouns.jobs.has(last.text) or not nouns.is_being(last.text))
    else => nouns.determiners.has(first) or verbs.without_s(last.text) != last.text
  }
}

// The next item as an object of the earlier verb, with any preposition or time that it shares. It's
// none if there's no telling what it shares.
pub fn as_object(earlier: Predicate, item: [Word], link: Str, cast: Cast) -> List<Word>? {
  start = nouns.detail_start(earlier.complement)
  detail = earlier.complement[start..]
  if detail.is_empty() { return item }

  // "I live with a dog and a cat"
  if start == 0 and link != "" and nouns.detail_start(detail[1..]) == detail.size - 1 {
    thing = item[if item[0].text == detail[0].text { 1 } else { 0 }..]
    return if shares_preposition(earlier, thing, cast) { detail[..1] + thing } else { none }
  }

  if start == 0 or not is_thing(item) { return none }

  // The dog of "I have a boat in Oslo and a dog" needn't be in Oslo.
  if earlier.verb is "have" | "own" { return item }

  // "I write poems at night and songs", but not "at night and weekends".
  if times.is_time(detail) and not times.is_time(detail[..1] + item) { item + detail } else { none }
}
