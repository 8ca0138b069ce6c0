import server/scenarios { CommandResult, run_command }

fn output_for(input: Str, arguments: Str = "--seed 0") -> Text {
  var output = ""
  scenarios.run(main, autostart: false, () => {
    finished = run_command(arguments, input: input)
    expect finished.exit_code == 0 and finished.stderr == ""
    output = finished.stdout
  })

  output
}

test "a whole ride reaches the two lives" with scenarios {
  output = output_for("maybe\n".repeat(30))
  expect output.contains("Has your brother stopped racing?")
  expect output.contains("learning nothing") and output.contains("THE ONE YOU INVENTED")
  expect output.ends_with("\n") and output.lines().all(line => line.size <= remarks.page_width)
}

test "quitting, or the end of the input, skips to the destination" with scenarios {
  output = output_for(each("no\nquit\nno\n", "no"), each("--seed 0", "--seed -5", ""))
  expect output.contains("mind the step") and output.contains("THE ONE YOU INVENTED")
}

test "help and notes don't use up the question" with scenarios {
  output = output_for("help\nnotes\nno\n/notes\n")
  expect output.contains("[Nothing is settled yet.]")
  expect output.contains("[So far: you have a brother; your brother still races.]")
}

test "control characters aren't printed back" with scenarios {
  output = output_for("I juggle \u{1b}[2J\nI don't juggle\n")
  expect output.contains("I juggle \u{fffd}") and not output.contains("\u{1b}")
}

test "someone who smokes now is never said to have never smoked" with scenarios {
  output = output_for("maybe\nYes. I didn't smoke, but I do now\nnotes\n").words().list().join(" ")
  expect not output.contains("never smoked") and output.contains("She objected 0 times")
  expect output.contains("you still pull teeth; you didn't smoke; you smoke.]")
}
