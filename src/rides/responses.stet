// What's printed in answer to a line.
part of rides

fn Ride.source_of(self, fact: Fact) -> Exchange? {
  at = try @memory.story.find(fact)
  (try @exchanges.first_where(((_, story_size)) => at < story_size)).0
}

// Lists what the story has gained since it had this size, so that you can see how you were taken.
fn Ride.notes_since(self, size: Int, stated: [Fact]) -> List<Line> {
  (earlier, added) = (@memory.story[..size], @memory.story[size..])
  outright = added.filter(fact => stated.has(fact))
  granted = added.filter(fact => {
    not (earlier.any(each => each.implies(fact)) or outright.any(each => each.implies(fact)))
  })

  var notes = List<Line>()
  for (label, group) in [("Taken for granted", granted), ("Taken as said", outright)] {
    if not group.is_empty() {
      notes.push(:note("{label}: {wording.summarize(group, life: added).join("; ")}."))
    }
  }

  notes
}

// What she says to the turn, before any slip in it is counted. `earlier` is the story as it was.
fn Ride.remark_on(self, turn: Turn, ruling: Ruling, earlier: [Fact]) -> List<Line> {
  match ruling {
    :queries(news) => [:speech(remarks.query(news, turn.said, @exchanges.size))]
    :accepts(outcome) => [:speech(remarks.acceptance(outcome, turn.reading, @exchanges.size))]
    :objects(found) => {
      grounds: [Fact] = match found.ground {
        :knowledge => @memory.known
        :earlier_words => earlier
        :same_reply => turn.said
      }

      objection = remarks.objection(found, turn.said, grounds, @source_of(found.against))
      [:speech(objection), :narration(remarks.glance(@slips.size))]
    }
  }
}

// The notes on how the turn was taken, and then her remark. The story had `story_size` facts
// before.
fn Ride.response(self, turn: Turn, ruling: Ruling, story_size: Int) -> List<Line> {
  lost = turn.reading.unheard.map(part => Line.note("Lost in the traffic: {remarks.quoted(part)}."))
  taken =
    @notes_since(story_size, if ruling is :accepts(_) { turn.reading.speech.stated } else { [] })
  lost + taken + @remark_on(turn, ruling, @memory.story[..story_size])
}

// What she says if she didn't catch a reply to `question`.
fn Ride.puzzlement(self, reading: Reading, question: Question, is_correction: Bool) -> List<Line>? {
  prompt = @prompt() else panic("the ride is over")
  if reading.is_vague {
    spouse = question.subject().join("'s ")
    (what, my) = if is_correction { ("I meant what", "I meant my") } else { ("What", "My") }
    return [
      :note(
        "Maud's story has two parts. Name the part that's wrong: '{what} {spouse}?' or '{my} {spouse} never did'."
      ),
      :speech("Wrong about what, dear? {prompt.words}"),
    ]
  }

  if reading.is_understood { return none }
  [
    :note("She didn't catch that. Try a short, plain sentence, or type help."),
    :speech("Speak up, dear. {prompt.words}"),
  ]
}
