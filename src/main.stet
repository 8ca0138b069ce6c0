// Reads your replies a line at a time, and prints what happens.
import cli
import io
import printf
import ./endings
import ./remarks { Line, layout }
import ./rides { Ride }
import ./wording

// Bluff through a ride with a stranger who takes you for a relative.
data Options {
  seed: Int?,  // take the same ride again
}

Options is cli.Cli { seed as "--seed N" }

const seed_count = 1_000_000

const help: List<Line> = [
  :note(
    "Answer in short, plain sentences, such as 'No', 'He gave it up' or 'I live in Oslo with my llama'."
  ),
  :note(
    "Her questions give away who you're meant to be. Even 'no' accepts what a question takes for granted. To challenge that part, say so: 'What brother?' or 'He never raced'."
  ),
  :note(
    "Invent what you like. She objects only if it goes against what she knows or what you've said, and whatever she accepts stays true."
  ),
  :note(
    "Listen well, since near the end she may test you with a false detail. Even 'no' falls for it. To catch her, say so: 'That's not true' or 'I live in Oslo'."
  ),
  :note(
    "Once in a ride you can correct your last reply, even if she has moved on: 'Sorry, I meant Oslo'. If she accepts that, the old reply costs you nothing."
  ),
  :note(
    "Type notes for the story so far, help for this, or quit to sit in silence until you arrive."
  ),
]

fn story_so_far(ride: Ride) -> Line {
  story = wording.summarize(ride.memory.story)
  :note(if story.is_empty() { "Nothing is settled yet." } else { "So far: {story.join("; ")}." })
}

// Plays until the ride arrives, you quit or the input ends.
fn play(edit ride: Ride) {
  var input = io.stdin()
  while ride.prompt() is some(prompt) and input.read_line() is some(bytes) {
    // She quotes your words back, so they mustn't be able to drive the terminal.
    line = printf.replace_control_chars(bytes.utf8_lossy().replace("\t", " ")).trim()
    reminder = Line.speech(prompt.words)
    io.write_stdout("\n")
    lines: List<Line> = match line.lower_ascii().trim_prefix("/") {
      "quit" | "exit" => return
      "help" | "?" => copy help + [reminder]
      "notes" => [story_so_far(ride), reminder]
      else => ride.reply(line)
    }

    io.write_stdout(layout(lines))
  }
}

fn main() -> u8 {
  options = cli.read<Options>("not-my-car") catch e { return cli.report(e) }
  seed = options.seed else Random.below(seed_count)
  (started, opening) = rides.start(seed)
  var ride = started
  title: List<Line> = [
    :narration("THIS IS NOT MY CAR"),
    :note("Ride {seed}. Type your replies in plain English, or help, notes or quit."),
  ]
  io.write_stdout(layout(title + opening))
  play(edit ride)
  io.write_stdout(endings.ending(ride))
  0
}
