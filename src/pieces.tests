import ./helpers { Stop, after, ride_at, say, stops, story_of, swan_denied, takes_alike }

test "a denial after since or as is no confession" {
  var ride = ride_at(:swan)
  expect story_of(after(ride, "Yes, since it didn't fit in the car"))
    .has("you regret stealing a swan")
  expect say(edit ride, each("No, since I never did", "No, as I never did"))
    .starts_with(swan_denied)
}

test "after any yes or no, since and as bring in a denial just as because does" {
  set_time_limit(120s)
  start = each(
    "No,",
    "no",
    "Yes.",
    "Well not really",
    "No, dear,",
    "No I don't",
    "No he hasn't",
    "I don't,",
  )
  for (ride, question) in stops(0) {
    // This is a no only if she asked for a yes or a no.
    if start == "I don't," and question.asks is not :whether(_) { continue }

    var denials: List<Text> = [
      "I never did",
      "he didn't",
      "I have no husband",
      "it never happened",
      "that never happened",
    ]
    if question.subject() == ["husband"] { denials.push("I'm single") }
    for denial in denials {
      for link in ["since", "as"] {
        expect takes_alike(ride, "{start} {link} {denial}", "{start} because {denial}")
      }
    }
  }
}

test "a reason can begin with that or there" {
  reason = each("because that's a lie", "since that never happened", "as there was no swan")
  expect takes_alike(ride_at(:swan), "No {reason}", "I never did")
}

test "a since that says when gives no reason" {
  (line, plain) = each(
    ("Yes, since I was a child", "Yes"),
    ("Yes, since he stopped drinking", "Yes"),
    ("Yes, since I was a child and I don't ski", "Yes, and I don't ski"),
    ("No, not since he didn't win", "Not anymore"),
  )
  expect takes_alike(ride_at(each(Stop.racing, Stop.teeth, Stop.husband)), line, plain)
}

test "any word for because can bring in a denial" {
  link = each("seeing as", "seeing that", "seeing as how", "given that", "considering")
  frame = each("No, _ I never did", "no _ I never stole one", "_ I never did, no")
  expect takes_alike(ride_at(:swan), frame.replace("_", link), frame.replace("_", "because"))
}
