// What she says back, and how it's laid out.
import unicode
import ./facts { Fact }
import ./memory { Objection }
import ./replies { Reading }
import ./wording { describe }
import ./words { capitalized }

pub type Line = narration(Text) | speech(Text) | note(Text)

pub const page_width = 78

// Each line is wrapped, and ends in a newline. Her consecutive sentences share a pair of quotes.
pub fn layout(lines: [Line]) -> Text {
  var page = ""
  for run in lines.chunks_by(line => line is :speech(_)) {
    spoken = run.filter_map(line => if line is :speech(text) { text } else { none })
    for line in if spoken.is_empty() { run.list() } else { [Line.speech(spoken.join(" "))] } {
      (indent, text): (Str, Text) = match line {
        :narration(text) => ("", text)
        :speech(text) => ("", "\"{text}\"")
        :note(text) => ("    ", "[{text}]")
      }

      for row in wording.wrapped(text, page_width - indent.size) { page.add("{indent}{row}\n") }
    }

    page.add("\n")
  }

  page
}

// A question of hers, and what you typed.
pub data Exchange { question: Text, reply: Text }

pub fn quoted(typed: Str) -> Text { "'{unicode.truncate(typed, 60, "...")}'" }

// The conflict is between a fact of `reply` and one of `grounds`. `source` is the exchange in which
// she accepted what you've now gone against.
pub fn objection(found: Objection, reply: [Fact], grounds: [Fact], source: Exchange?) -> Text {
  said = capitalized(describe(found.said, among: reply))
  against = describe(found.against, among: grounds)
  match (found.ground, source) {
    (:knowledge, _) => "{said}? But {against}! I know that for a fact."
    (:earlier_words, some(earlier)) => "{said}? But I asked you '{earlier.question}' and you said {quoted(earlier.reply)}, so {against}."
    (:earlier_words, none) => panic("everything in the story was accepted in some exchange")
    (:same_reply, _) => "{said}, and yet {against}? Do make up your mind."
  }
}

const glances: List<Text> = [
  "She looks at you over her glasses.",
  "She moves her handbag to the side that's away from you.",
  "The driver's eyes meet yours in the mirror.",
  "She has stopped offering you mints.",
]

pub fn glance(slip_count: Int) -> Text { glances[slip_count % glances.size] }

const surprises: List<Text> = [
  "Nobody told me that.",
  "That's the first I've heard of it.",
  "Your mother never said a word.",
]

pub fn query(fact: Fact, reply: [Fact], turn: Int) -> Text {
  "Wait. {capitalized(describe(fact, among: reply))}? {surprises[turn % surprises.size]}"
}

const delights: List<Text> = [
  "Well, I never.",
  "That's from your father's side.",
  "I shall tell everyone.",
  "And you look so ordinary.",
  "It explains a great deal.",
]

const sighs: List<Text> = ["You are a closed book.", "Suit yourself.", "So discreet."]

// How a reply that she accepts has left her question.
pub type Outcome =
  | challenged
  | caught          // It challenges a trick.
  | recognized      // It's the answer that she knew.
  | answered(Text)  // with her retort
  | invented(Fact)  // It says more than she asked.
  | taken_back
  | dodged

pub fn acceptance(outcome: Outcome, reading: Reading, turn: Int) -> Text {
  if reading.is_confession and outcome != :caught {
    return "Don't be silly, dear. It's nobody's car. It's a taxi."
  }

  match outcome {
    :challenged => "No? Then Maud has muddled you with somebody. I shall speak to her."
    :caught => "Quite right. I was testing you, dear. One can't be too careful."
    :recognized => "Of course! I knew that."
    :answered(retort) => retort
    :invented(fact) => {
      news = describe(fact, among: reading.speech.facts())
      "{capitalized(news)}! {delights[turn % delights.size]}"
    }
    :taken_back => "Then I misheard."
    :dodged if reading.asks_back => "I'm ninety-one, dear. I ask the questions."
    :dodged if reading.is_shrug => sighs[turn % sighs.size]
    :dodged => "Mm."
  }
}
