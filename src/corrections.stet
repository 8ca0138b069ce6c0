// Recognizes a correction, such as "Sorry, I meant Pellwick".
import ./words { text_at }

// What follows the "I meant", just as it was typed, or none if the line isn't a correction.
pub fn second_go(line: Str) -> Str? {
  at = try line.lower_ascii().find_bytes("meant")
  for phrase in words.phrases(line) {
    start = phrase.words.find_where(word => word.text is not "sorry" | "oops") else continue
    said = phrase.words[start..]
    is_correction =
      text_at(said, 0) == "i" and text_at(said, 1) == "meant" and text_at(said, 2) != "to"
    return if is_correction { line[at + "meant".size..] } else { none }
  }

  none
}
