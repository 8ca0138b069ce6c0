// Which question she asks next.
part of rides

// A check's premise is the one thing that she may assume against her better knowledge.
fn Ride.can_ask(self, question: Question) -> Bool {
  @memory.objection_to(question.assumptions.filter(part => question.premise() != part)) is none
}

const max_follow_ups = 3

// A question that takes an invention of yours for granted.
fn Ride.follow_up(self, invention: Fact) -> Question? {
  if not invention.holds or invention.verb is "be called" | "know" { return none }
  if invention.verb == "have" and invention.time == :now and nouns.is_being(invention.object) {
    who = invention.who + [invention.object]
    question = questions.which(who, :called)
    has_name = (@life.known + @memory.story).any(fact => question.is_answered_by(fact))
    return if has_name { questions.which(who, :home) } else { question }
  }

  if invention.who != [] { return none }
  questions.has_heard(["mother"], invention)
    .retorting("And she never told me!", "Then I shall enjoy telling her.")
}

fn Ride.plan_follow_up(edit self, invention: Fact) {
  if @follow_up_count < max_follow_ups and @follow_up(invention) is some(next) {
    @agenda.insert(0, next)
    @follow_up_count += 1
  }
}

// Her last question, which checks that you remember a name that you made up.
fn Ride.callback(self) -> Question? {
  name = try @memory.story.first_where(fact => {
    fact.verb == "be called"
      and fact.holds
      and fact.time == :now
      and not @life.known.any(each => each.implies(fact))
      and questions.existence(fact.who).all(each => @memory.believes(each))
  })

  questions.which(name.who, :called)
    .after("One last thing, for the Christmas card. You did tell me.")
}

// What her checks keep off: what she has just asked, and the name for the Christmas card.
fn Ride.off_limits(self, just_said: [Fact]) -> List<Fact> {
  last = @question else panic("the checks follow her other questions")
  var found = copy last.assumptions
  if last.point() is some(point) { found.push(point) } else { found.extend(just_said) }
  if @callback()?.point() is some(name) { found.push(name) }
  found
}

fn Ride.next_question(edit self, just_said: [Fact]) -> Question? {
  if @agenda.is_empty() and not replace(edit @has_drawn_checks, true) {
    @agenda = checks.draw(@seed, @memory, @told, avoided: @off_limits(just_said))
  }

  if not @agenda.is_empty() { return @agenda.remove(0) }
  if replace(edit @has_called_back, true) { none } else { @callback() }
}

// Whether asking it would give away something that she knows, and that hasn't come up.
fn Ride.has_clue(self, question: Question) -> Bool {
  question.assumptions.any(fact => @life.known.has(fact) and not @memory.story.has(fact))
}

// Asks the next question that still makes sense. She skips one that you've just answered, unless it
// is a check or has a clue, which a later question may test.
fn Ride.move_on(edit self, just_said: [Fact]) -> List<Line> {
  @has_pressed = false
  while @next_question(just_said) is some(next) {
    is_answered = next.asks is not :anything and just_said.any(fact => next.is_answered_by(fact))
    if @can_ask(next) and (not is_answered or next.is_check() or @has_clue(next)) {
      @question = next
      if @trap() is not none { @trick_count += 1 }
      asking = Line.speech("{next.preamble} {next.words}".trim())
      return if next.scene == "" { [asking] } else { [:narration(next.scene), asking] }
    }
  }

  @question = none
  []
}

// Repeats the question that was waiting, if it still makes sense, or else asks the next.
fn Ride.go_on(edit self, just_said: [Fact]) -> List<Line> {
  next = @correction.waiting() else return @move_on(just_said)
  @question = next
  if @can_ask(next) { [:speech(next.words)] } else { @move_on(just_said) }
}
