// The destination: her verdict, and the two lives side by side.
import unicode
import ./facts { Fact, conflicts }
import ./remarks { Line }
import ./rides { Ride }
import ./wording
import ./words

// One subject, in the real life and in yours.
data Row { real: List<Fact> = [], yours: List<Fact> = [] }

fn is_same_subject(a: Fact, b: Fact) -> Bool {
  are_rivals = facts.is_attribute(a.verb) and a.time == :now and b.time == :now
  a.who == b.who and a.verb == b.verb and (a.object == b.object or are_rivals)
}

fn Row.is_about(self, fact: Fact) -> Bool {
  // "I don't live in Oslo" belongs beside the real town, but it doesn't bring a past Oslo with it.
  is_kept_apart = facts.is_attribute(fact.verb) and fact.time == :before and not @real.is_empty()
  @real.any(each => is_same_subject(each, fact) or conflicts(each, fact))
    or @yours.any(each => is_same_subject(each, fact) and (each.holds or not is_kept_apart))
}

fn compare(truths: [Fact], story: [Fact]) -> List<Row> {
  // Nothing is left out of either life, or added to it.
  claim every fact: Fact {
    truths.has(fact) == (any row in result { row.real.has(fact) })
      and story.has(fact) == (any row in result { row.yours.has(fact) })
  }

  var rows = List<Row>()
  for fact in truths {
    if rows.find_where(row => row.is_about(fact)) is some(at) {
      rows[at].real.push(fact)
    } else {
      rows.push(Row { real: [fact] })
    }
  }

  for fact in story {
    if rows.find_where(row => row.is_about(fact)) is some(at) {
      rows[at].yours.push(fact)
    } else {
      rows.push(Row { yours: [fact] })
    }
  }

  rows
}

table Mark | sign: Str | label: Str {
  right    | "="       | "right"
  wrong    | "x"       | "wrong"
  invented | "+"       | "made up from nothing"
  unspoken | " "       | "never came up"
}

fn Row.mark(self, truths: [Fact]) -> Mark {
  if @yours.is_empty() { return :unspoken }
  if @yours.any(fact => truths.any(truth => conflicts(truth, fact))) { return :wrong }
  if @yours.any(fact => truths.any(truth => truth.implies(fact))) { :right } else { :invented }
}

const column_width = (remarks.page_width - 6) / 2

fn cell(group: [Fact], voice: wording.Voice, life: [Fact]) -> List<Text> {
  wording.summarize(group, voice, life).flat_map(clause => {
    var rows = wording.wrapped(words.capitalized(clause), column_width - 2)
    for at in 1..rows.size { rows[at] = "  {rows[at]}" }
    rows
  })
}

fn side_by_side(left: [Text], sign: Str, right: [Text]) -> Text {
  var text = ""
  for at in 0..max(left.size, right.size) {
    padded = unicode.pad_end(left.get(at) else "", column_width)
    text.add(
      "{padded} |{if at == 0 { sign } else { " " }}| {right.get(at) else ""}".trim_end() + "\n"
    )
  }

  text
}

fn chart(name: Str, truths: [Fact], story: [Fact]) -> Text {
  // The heading gives the real name, so that needs a row only if you had something to say about it.
  rows = compare(truths, story).filter(row => {
    not (row.yours.is_empty()
      and row.real is [fact]
      and fact.who.is_empty()
      and fact.verb == "be called")
  })

  rule = "-".repeat(column_width)
  var text = side_by_side(["THE REAL {unicode.upper(name)}"], " ", ["THE ONE YOU INVENTED"])
  text.add("{rule}-+-+-{rule}\n")
  for row in rows {
    (real, yours) = (cell(row.real, :named(name), truths), cell(row.yours, :you, story))
    text.add(side_by_side(real, row.mark(truths).sign, yours))
  }

  tally = Mark.all.map(mark => {
    count = "{rows.count(row => row.mark(truths) == mark)} {mark.label}"
    if mark == :unspoken { count } else { "{count} ({mark.sign})" }
  })

  "{text}\n{tally.join(", ")}.\n"
}

type Verdict = left_early | seen_through | told_nothing | suspected | believed

fn verdict(has_arrived: Bool, slip_count: Int, dodge_count: Int) -> Verdict {
  if not has_arrived { return :left_early }
  if slip_count >= 3 { return :seen_through }
  if dodge_count >= 4 { return :told_nothing }
  if slip_count > 0 { :suspected } else { :believed }
}

fn last_words(ride: Ride) -> List<Line> {
  name = ride.life.name
  match verdict(ride.question is none, ride.slips.size, ride.dodge_count) {
    :left_early => [:speech("And you'd gone so quiet. Whoever you are, mind the step.")]
    :seen_through => [
      :speech(
        "Oh, I know, dear. I've known for miles. But it's a long drive, and you were trying so hard."
      ),
    ]
    :told_nothing => [
      :speech("Are you? Then I've spent half an hour learning nothing about the wrong person."),
    ]
    :suspected => [
      :narration("She looks from one of you to the other."),
      :speech(
        "I did wonder, when you told me {ride.first_slip}. Come in anyway. There's far too much cake."
      ),
    ]
    :believed => [
      :narration("She takes your arm, and looks the stranger up and down."),
      :speech("Nonsense. This is {name}, and I should know. We've been talking for half an hour."),
    ]
  }
}

fn trick_score(ride: Ride) -> Text {
  if ride.trick_count == 0 { return "" }
  "You caught {ride.caught_count} of {ride.trick_count.with_noun("trick", "tricks")}.\n"
}

pub fn ending(ride: Ride) -> Text {
  name = ride.life.name
  arrival: List<Line> = [
    :narration(
      "The hatchback pulls up at the hotel. Someone is waiting on the steps, very wet, and says, \"Aunt Odile? I'm {name}. I think that was my car.\""
    ),
  ]
  remarks.layout(arrival + last_words(ride))
    + chart(name, ride.life.truths, ride.memory.story)
    + "She objected {ride.slips.size.with_noun("time", "times")}, and you dodged {ride.dodge_count.with_noun("question", "questions")}.\n"
    + trick_score(ride)
}
