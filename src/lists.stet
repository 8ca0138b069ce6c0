// Tells the things of a list, as in "I have a dog, two cats and a goat called Tom", from clauses.
import ./mentions { can_be_in_noun }
import ./nouns
import ./predicates { has_verb }
import ./verbs { read_verb }
import ./words { Phrase, Word, text_at }

// Whether the last of these nouns is really a verb, as in "a goat bites" and "two goats bite".
fn ends_in_verb(determiner: Str, head: [Word]) -> Bool {
  [.., previous, last] = head else return false
  verb = read_verb(last.text)
  verb.is_listed and match verb.form {
    :plain => verbs.without_s(previous.text) != previous.text
    :third_person => determiner is "" | "a" | "an" | "one" or not nouns.determiners.has(determiner)
    :past => true
    :gerund => false
  }
}

// Whether the words only name something, even if one could be a verb, as in "a racing bike".
pub fn is_thing(phrase: [Word]) -> Bool {
  lead = nouns.leading_object(phrase)
  start = lead.find_where(word => not nouns.determiners.has(word.text)) else return false
  (first, head, rest) = (lead[0].text, lead[start..], phrase[lead.size..])
  if not head.all(word => can_be_in_noun(word.text) or word.text == "of") { return false }
  if any end in 2..=head.size { ends_in_verb(first, head[..end]) } { return false }

  // "Remember" and "the children play" could be things, but seldom are.
  if text_at(rest, 0) is "called" | "named" {
    return rest.size > 1 and not is_clause_after(rest[2..])
  }

  if (start == 0 or first == "the") and has_verb(head) { return false }
  not is_clause_after(rest)
}

// Whether what follows a noun makes it a subject, which "who bites" and "Mr Bites" don't.
fn is_clause_after(rest: [Word]) -> Bool {
  end = rest.find_where(word => word.text is "who" | "which" | "that") else rest.size
  has_verb(rest[..end].filter(word => not word.is_capitalized()))
}

// For each phrase, the "and" or "or" of the list that it would carry on, or "" if it can't be in
// one. So it's "or" for the "cats" of "no dogs, cats, or goats", and for the "or goats".
pub fn links(phrases: [Phrase]) -> List<Text> {
  var found = List.filled(phrases.size, Text(""))
  for at, phrase in reverse phrases {
    items = phrase.words.split_where(word => word.text is "and" | "or")
    if not items.first_items(2).all(item => item.is_empty() or is_thing(item)) { continue }

    if phrase.words.first_where(word => word.text is "and" | "or") is some(link) {
      found[at] = link.text
    } else if not phrase.ends_sentence and at + 1 < phrases.size {
      found[at] = found[at + 1]
    }
  }

  found
}
