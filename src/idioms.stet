// Stock phrases, which mean what they mean without any grammar.
import ./words { Word, plain_text, text_at, word_set }

pub type Idiom =
  | yes
  | no
  | goes_on    // "all the time", whichever way round she asked
  | has_ended  // "not anymore"
  | long_ago
  | never_happened  // a challenge to what she asked about
  | untrue          // "that's a lie", which doesn't say what is
  | shrug
  | confession
  | chatter

pub fn phrase_list(text: Str) -> List<Text> {
  text.split(',').map(each => each.words().list().join(" "))
}

const idioms: List<(Idiom, List<Text>)> = [
  (
    :yes,
    phrase_list("""
      yes, y, yeah, yep, yup, aye, sure, certainly, absolutely, definitely, indeed, of course,
      naturally, correct, true, exactly, that is right, that is true, it is true, it is, it has,
      it does, afraid so, i am afraid so, i think so, i suppose so, i guess so, i believe so, mostly
      """),
  ),
  (
    :no,
    phrase_list("""
      no, n, nope, nah, never, not yet, not really, not at all, not a bit, not quite, no way, hardly,
      of course not, certainly not, absolutely not, definitely not, i do not think so, afraid not,
      i am afraid not, sadly not, nonsense,
      it is not, it has not, it does not, kidding, just kidding, only joking, just joking,
      i am joking, i was joking, i am kidding, i was kidding, i take it back, i take that back,
      i misspoke, i lied, never mind, forget it, not one bit
      """),
  ),
  (
    :goes_on,
    phrase_list("""
      still, always, sometimes, often, every day, all the time, constantly, a bit, a little, deeply,
      very much, more than ever, occasionally
      """),
  ),
  (
    :has_ended,
    phrase_list("not anymore, not any more, no longer, not these days, not lately, not for years"),
  ),
  (:long_ago, phrase_list("years ago, ages ago, long ago")),
  (
    :never_happened,
    phrase_list("""
      that never happened, it never happened, never happened, that did not happen, that was not me,
      it was not me
      """),
  ),
  (
    :untrue,
    phrase_list("""
      that is a lie, it is a lie, what a lie, that is not true, it is not true, not true,
      that is untrue, that is false, that is wrong, i did no such thing, lies, that is lies, it is lies
      """),
  ),
  (
    :shrug,
    phrase_list("""
      maybe, perhaps, possibly, i do not know, do not know, no idea, i have no idea, who knows,
      not sure, i am not sure, i forget, i forgot, i have forgotten, i can not remember,
      i do not remember, pass, hard to say, i can not say, i would rather not say, no comment,
      sort of, kind of, it depends, nothing, not much, nothing much, you tell me, i do not care,
      good question, guess, have a guess, let me think, nobody knows, no one knows, it is complicated,
      it is a long story, no clue, i have no clue, can not remember, do not remember, can not recall
      """),
  ),
  (
    :confession,
    phrase_list("""
      this is not my car, it is not my car, wrong car, i am in the wrong car, this is the wrong car,
      i got into the wrong car, i got in the wrong car, you have the wrong person,
      you have got the wrong person, i am not who you think i am, stop the car, let me out
      """),
  ),
  (
    :chatter,
    phrase_list("""
      thanks, thank you, please, good, fine, great, really, i see, i know, you know, sorry,
      i am sorry, thank goodness, thank god, she is wrong, she is mistaken, she is lying,
      she is right, bless him, bless her, as always, as ever
      """),
  ),
]

pub fn spelled_out(phrase: [Word]) -> Text { plain_text(phrase).replace("'s", "is") }

const emphasis = word_set("""
  absolutely again all auntie complete completely dear just quite simply total totally utter
  """)

// "That's just not true about the swan" comes to "that is not true", and "what an awful lie" to
// "what a lie".
fn bare_accusation(phrase: [Word]) -> Text {
  end = phrase.find_where(word => word.text is "about" | "at") else phrase.size
  kept = phrase[..end].filter(word => not emphasis.has(word.text))
  if text_at(kept, kept.size - 1) == "lie"
      and kept.find_where(word => word.text is "a" | "an") is some(article)
      and kept.size - article <= 3 {
    return "{spelled_out(kept[..article])} a lie"
  }

  spelled_out(kept)
}

fn listed_idiom(text: Str) -> Idiom? {
  (try idioms.first_where(((_, phrases)) => phrases.has(text))).0
}

pub fn idiom_of(phrase: [Word]) -> Idiom? {
  text = spelled_out(phrase)

  // "Only on Sundays" and "every single week" say how often, so they say that it goes on.
  if ["only on ", "only at ", "only when ", "every "].any(start => text.starts_with(start)) {
    return :goes_on
  }

  if listed_idiom(bare_accusation(phrase)) == :untrue { :untrue } else { listed_idiom(text) }
}

const faults = phrase_list("""
  is wrong, was wrong, must be wrong, got it wrong, has got it wrong, is mistaken, was mistaken,
  must be mistaken, is lying, was lying, must be lying, lied, lies, is a liar, made it up, made that up
  """)

// Whether the phrase says that the one who goes by this word is wrong, lying or mistaken.
pub fn blames(phrase: [Word], name: Str) -> Bool {
  bare_accusation(phrase).trim_prefix("cousin ").strip_prefix("{name} ") is some(fault)
    and faults.has(fault)
}

// These lead into a clause, and leave it as it is.
pub const openers = phrase_list("""
  well, oh, ah, um, umm, er, erm, uh, hmm, hm, ha, haha, hey, hi, hello, ok, okay, right, look, wait,
  listen, actually, honestly, frankly, sadly, luckily, unfortunately, obviously, apparently, anyway,
  also, plus, then, now, so, aunt odile, auntie odile, great aunt odile, great-aunt odile, aunt,
  auntie, dear, sorry, alas, gosh, of course, in fact, to be honest, by the way,
  you see, i think that, i think, i guess, i suppose, i believe, i mean, i swear,
  i am afraid, i am sorry, these days
  """)

// These lead into a clause, and keep it from being stated.
pub const hedges = phrase_list("""
  maybe, perhaps, possibly, probably, hopefully, suppose, i wish, i hope, i doubt, i wonder,
  i do not think
  """)

// These lead into the part of her question that's being challenged.
pub const challenges = phrase_list("""
  what, no, who is, who 's, there is no such, there 's no such, there is no, there 's no, there was no
  """)

// At a check or at gossip, these lead into what she should have said.
pub const you_mean = phrase_list("""
  you mean, you must mean, do you mean, do not you mean, surely you mean
  """)

// So do these, at a check alone. But "I told you earlier" doesn't offer a town.
pub const i_told_you = phrase_list("i said that, i said, i told you that, i told you, you said")

// What's left of the phrase after the first of these that it starts with.
pub fn after_any(starts: [Text], phrase: [Word]) -> [Word]? {
  text = plain_text(phrase.first_items(4)) + " "
  start = try starts.first_where(each => text.starts_with("{each} "))
  rest = phrase[start.words().count()..]

  // "I'm afraid of spoons" and "I believe in ghosts" are clauses in their own right.
  if start.starts_with("i ") and text_at(rest, 0) is "of" | "in" | "at" | "for" | "about" {
    return none
  }

  rest
}
