import ./nouns { doing, having }

test "the two lives are set side by side, and marked" {
  races = doing(["brother"], "race")
  truths: List<Fact> = [
    having([], "brother"),
    races.at(:before),
    races.opposite(),
    having([], "spouse").opposite(),
    doing([], "swim"),
  ]
  story: List<Fact> = [
    having([], "brother"),
    races.at(:before),
    races,
    having([], "wife"),
    doing([], "juggle", "with flaming torches on most weekday afternoons"),
  ]
  expect chart("Sam", truths, story) == """
    THE REAL SAM                         | | THE ONE YOU INVENTED
    -------------------------------------+-+-------------------------------------
    Sam has a brother                    |=| You have a brother
    Sam's brother no longer races        |x| Your brother still races
    Sam doesn't have a spouse            |x| You have a wife
    Sam swims                            | |
                                         |+| You juggle with flaming torches on
                                         | |   most weekday afternoons

    1 right (=), 2 wrong (x), 1 made up from nothing (+), 1 never came up.

    """
}

expect verdict(true, 0, 3) == :believed and verdict(true, 2, 0) == :suspected
expect verdict(true, 3, 9) == :seen_through and verdict(true, 0, 4) == :told_nothing
expect verdict(false, 0, 0) == :left_early

test "someone who knows the real life can always be believed, and gets nothing wrong" {
  var ride = rides.start(each(0..40)).0
  while ride.question is some(question) {
    truths = copy ride.life.truths
    line = if question.assumptions.first_where(fact => not truths.has(fact)) is some(gossip) {
      if gossip.verb == "have" { "What {gossip.object}?" } else { "I never did" }
    } else {
      truth = truths.first_where(fact => question.is_answered_by(fact)) else panic("no answer")
      " {wording.describe(truth)}".replace(" you ", " I ").replace(" your ", " my ")
    }

    _ = ride.reply(line)
  }

  expect ending(ride).contains("Nonsense. This is") and ending(ride).contains(" 0 wrong (x)")
  expect ending(ride).ends_with("She objected 0 times, and you dodged 0 questions.\n")
}
