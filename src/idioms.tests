import ./words { split_words }

expect idiom_of(split_words("That's right")) == :yes
expect idiom_of(split_words("I don't know")) == :shrug
expect idiom_of(split_words("This isn't my car")) == :confession
expect idiom_of(split_words("I don't know Maud")) is none

expect after_any(openers, split_words("to be honest I race")).map(rest => plain_text(rest))
  == "i race"

expect after_any(openers, split_words("wellington")) is none

test "no phrase has two meanings" {
  all = idioms.flat_map(((_, phrases)) => phrases)
  expect Set.of(all).size == all.size
}
