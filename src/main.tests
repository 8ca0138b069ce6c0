import server/scenarios { CommandResult, run_command }
import ./helpers { Stop, unwrapped }
import ./players

fn output_for(input: Str, arguments: Str = "--seed 0") -> Text {
  var output = ""
  scenarios.run(main, autostart: false, () => {
    finished = run_command(arguments, input: input)
    expect finished.exit_code == 0 and finished.stderr == ""
    output = finished.stdout
  })

  output
}

test "a whole ride reaches the two lives" with scenarios {
  output = output_for("maybe\n".repeat(30))
  expect output.contains("Has your brother stopped racing?")
  expect output.contains("learning nothing") and output.contains("THE ONE YOU INVENTED")
  expect output.ends_with("\n") and output.lines().all(line => line.size <= remarks.page_width)
}

test "quitting, or the end of the input, skips to the destination" with scenarios {
  output = output_for(each("no\nquit\nno\n", "no"), each("--seed 0", "--seed -5", ""))
  expect output.contains("mind the step") and output.contains("THE ONE YOU INVENTED")
}

test "the commands have other spellings" with scenarios {
  (input, plain) = each(
    (each("?\n", "/HELP\n"), "help\n"),
    ("No\n{each("EXIT", "/quit")}\n{each("", "Yes\n")}", "No\nquit\n"),
  )
  expect output_for(input) == output_for(plain)
}

test "a seed has to be an integer" with scenarios {
  scenarios.run(main, autostart: false, () => {
    stderr = "not-my-car: --seed has to be an integer (see --help)\n"
    expect run_command("--seed x") == CommandResult { exit_code: 2, stdout: "", stderr }
  })
}

test "asking her back settles nothing" with scenarios {
  racing = "Has your brother stopped racing?"
  expect unwrapped(output_for("Which brother?\nnotes\n")).contains(
    "{racing}\" \"I'm ninety-one, dear. I ask the questions. But you haven't told me. {racing}\" [Nothing is settled yet.]"
  )
}

test "with three objections, she has seen through you" with scenarios {
  input = "maybe\n".repeat(Stop.job.shrugs_before()) + "Baker\nmaybe\nYes\nOslo\nYes\n"
  output = unwrapped(output_for(input))
  [_, first, second, third] = output.split_text("I know that for a fact.\" ").list()
    else panic("she doesn't object three times")
  expect first.starts_with("She looks at you over her glasses.")
  expect second.starts_with("She moves her handbag to the side that's away from you.")
  expect third.starts_with("The driver's eyes meet yours in the mirror.")
  expect third.contains(
    "\"Oh, I know, dear. I've known for miles. But it's a long drive, and you were trying so hard.\""
  )
  expect third.ends_with("She objected 3 times, and you dodged 10 questions.")
}

test "help and notes don't use up the question" with scenarios {
  output = output_for("help\nnotes\nno\n/notes\n")
  expect output.contains("[Nothing is settled yet.]")
  expect output.contains("[So far: you have a brother; your brother still races.]")
}

test "help warns that she may test you" with scenarios {
  expect unwrapped(output_for("help\n")).contains("may test you with a false detail")
}

test "help mentions corrections" with scenarios {
  expect unwrapped(output_for("help\n")).contains("correct your last reply")
}

test "help, notes and uncaught lines don't come between a reply and its correction" with scenarios {
  lines = "Baker\n{each("notes", "help")}\nzzz qqq blorp\nI meant dentist\nnotes\nquit\n"
  output = unwrapped(output_for("maybe\n".repeat(Stop.job.shrugs_before()) + lines))
  expect output.contains("[Taken as said: you work as a dentist.]")
  expect output.contains("you work as a dentist.] \"Does your husband still write limericks?\"")
  expect not output.contains("you have a husband")
  expect output.contains("She objected 0 times, and you dodged 9 questions.")
}

test "control characters aren't printed back" with scenarios {
  output = output_for("I juggle \u{1b}[2J\nI don't juggle\n")
  expect output.contains("I juggle \u{fffd}") and not output.contains("\u{1b}")
}

test "someone who smokes now is never said to have never smoked" with scenarios {
  output = unwrapped(output_for("maybe\nYes. I didn't smoke, but I do now\nnotes\n"))
  expect not output.contains("never smoked") and output.contains("She objected 0 times")
  expect output.contains("you still pull teeth; you didn't smoke; you smoke.]")
}

// The same input for seed 0, with a line put in to pass each check that it gets to.
fn passing_checks(input: Str) -> Text {
  var ride = rides.start(0).0, typed = ""
  for line in input.lines() {
    while players.passing_line(ride) is some(passing) {
      _ = ride.reply(passing)
      typed.add("{passing}\n")
    }

    if ride.question is not none and line is not "help" | "notes" | "quit" { _ = ride.reply(line) }
    typed.add("{line}\n")
  }

  typed
}

test "wherever a denial is printed, it says never just if the present is denied too"
    with scenarios {
  (past, ever) = each(
    ("didn't smoke", "never smoked"),
    ("didn't have a boat", "never had a boat"),
    ("didn't live in oslo", "never lived in oslo"),
    ("weren't happy", "were never happy"),
  )
  (said, unsaid) = each((past, ever), (ever, past))
  (denial, statement) = ("We {said}", "We {ever.replace("never ", "")}")
  (lines, count) = each(
    ("Yes. {denial}\nnotes", 4),              // the note, her reply, the story so far and the chart
    ("Yes. {denial}\n{statement}\nquit", 4),  // as the ground of an objection
    ("Yes. {statement}\n{denial}", 2),        // an objection, and her last words
    ("Yes. {denial}. {statement}", 2),
    ("Yes. I'm glad {denial}\nhelp\nYes", 5),  // a query, and its reminder
  )

  // These see the ride out, so that her last words can quote an objection.
  rest = "Yes\nBob\nYes\nYes\nYes\nYes\nI have a ferret\nDentist\nYes\nNo\nPellwick\nBob\n"
  output = unwrapped(output_for(passing_checks("maybe\n{lines}\n{rest}"))).lower_ascii()
  expect not output.contains("you {unsaid}") and output.count("you {said}") == count
}
