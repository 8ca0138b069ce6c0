import ./helpers { after, ride_at }
import ./rides { reading_of }
import ./wording

const cast = Cast {
  beliefs: [nouns.named(["brother"], [Word("Theo")])],
  recent: [["wife"], ["brother"]],
}

// Whom the subject of a clause refers to, the words that follow it, and what it takes for granted.
fn subject_of(clause: Str) -> Text {
  phrase = words.split_words(clause)
  mention = cast.read_mention(phrase) else return "nobody"
  assumed = mention.assumed.map(fact => wording.describe(fact)).join("; ")
  "{wording.subject(mention.who)} | {words.plain_text(phrase[mention.size..])} | {assumed}"
}

expect subject_of("I race") == "you | race | "
expect subject_of("he races") == "your brother | races | you have a brother"
expect subject_of("she races") == "your wife | races | you have a wife"
expect subject_of("theo's stopped") == "your brother | 's stopped | you have a brother"
expect subject_of("my little twin sister sings") == "your sister | sings | you have a sister"
expect subject_of("my first wife sang") == "your first wife | sang | you have a first wife"

expect subject_of("my brother in law sings")
  == "your brother-in-law | sings | you have a brother-in-law"

expect subject_of("my hot air balloon sank")
  == "your hot air balloon | sank | you have a hot air balloon"

expect subject_of("my tennis shoes are wet") == "your tennis shoe | are wet | you have tennis shoes"
expect subject_of("my head hurts") == "your head | hurts | "
expect subject_of("my brother's tall") == "your brother | 's tall | you have a brother"

expect subject_of("his dog's owl hoots")
  == "your brother's dog's owl | hoots | "
    + "you have a brother; your brother has a dog; your brother's dog has an owl"

expect subject_of("my dog Rex barks") == "your dog | barks | you have a dog; your dog is called Rex"
expect subject_of(each("it rains", "the traffic is bad", "my", "")) == "nobody"

test "she follows a chain of ten owners, and loses a longer one" {
  start = each("My", "His", "I like my")
  ride = ride_at(:racing)
  expect reading_of(ride, "{start} {"dog's ".repeat(10)}cat barks").speech.assumed.size >= 11
  expect after(ride, "{start} {"dog's ".repeat(each(11, 400))}cat barks") == ride
}
