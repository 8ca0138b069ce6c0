test "each form of a listed verb leads back to it" {
  for base in regular.keys() + irregular.map(forms => forms[0]) {
    for word in [third_person(base), past(base), gerund(base)] {
      expect read_verb(word).base == base
    }
  }
}

test "so does each form of these, which aren't listed" {
  base = each("hum", "whistle", "levitate", "bury", "hiss", "carve", "joke", "whisper", "snarl")
  for word in [third_person(base), past(base), gerund(base)] {
    expect read_verb(word).base == base and not read_verb(word).is_listed
  }
}

expect [third_person("race"), past("race"), gerund("race")] == ["races", "raced", "racing"]
expect [third_person("fly"), past("stop"), gerund("lie")] == ["flies", "stopped", "lying"]
expect read_verb("yodelling").base == "yodel" and read_verb("quitting").base == "quit"
expect read_verb("string").form == :plain and read_verb("red").form == :plain
expect is_participle("quit") and is_participle("sworn") and not is_participle("race")
expect gerund("forget") == "forgetting"
