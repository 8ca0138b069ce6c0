import ./helpers { listed, ride_at, story_of }

const racing = questions.stopped(nouns.doing(["brother"], "race"))

// What a clause takes for granted, and then what it states.
fn heard(clause: Str, question: Question = racing) -> Text {
  var listener = Listener(question, [nouns.named(["brother"], [Word("Theo")])])
  _ = listener.hear_clause(words.split_words(clause), :stating) else return "nothing"
  speech = listener.speech()
  "{listed(speech.assumed)} => {listed(speech.stated)}".trim()
}

test "a denial takes the same things for granted as the statement" {
  (statement, denial, assumed) = each(
    ("my llama spits", "my llama doesn't spit", "you have a llama"),
    ("I've stopped smoking", "I haven't stopped smoking", "you once smoked"),
    ("I still smoke", "I don't smoke anymore", "you once smoked"),
    ("I'm smoking again", "I will never smoke again", "you once smoked"),
    ("I regret biting a swan", "I don't regret biting a swan", "you once bit a swan"),
    ("he knows I smoke", "he doesn't know that I smoke", "you have a brother; you smoke"),
    ("I'm glad I smoke", "I'm not glad I smoke", "you smoke"),
    ("I like my wife", "I don't like my wife", "you have a wife"),
  )
  expect heard(each(statement, denial)).starts_with("{assumed} =>")
}

test "ways to say that he still races" {
  clause = each("he hasn't", "he still does", "Theo races", "he'll never stop", "he can't quit")
  expect heard(clause).ends_with("=> your brother races")
}

test "ways to say that he doesn't" {
  clause = each(
    "he has",
    "he doesn't",
    "he's stopped",
    "he gave it up",
    "he quit two years ago",
    "he stopped racing last year",
    "he hasn't raced for years",
    "he no longer races",
  )
  expect heard(clause).ends_with("=> your brother doesn't race")
}

expect heard("he never raced")
  == "you have a brother => your brother never raced; your brother doesn't race"

expect heard("he never did") == heard("he never raced")
expect heard("I have no brother") == "=> you don't have a brother"
expect heard("I used to smoke") == "=> you don't smoke; you once smoked"
expect heard("I still don't swim") == "=> you don't swim"
expect heard("my llama might spit") == "you have a llama =>"
expect heard("I sold my boat") == "you once had a boat => you once sold your boat"
expect heard("my wife cried") == "you have a wife => your wife once cried"
expect heard("I hate him") == "=> you don't like your brother"
expect heard("I don't hate him") == "=>"
expect heard("I don't have a big dog") == "=> you don't have a big dog"
expect heard("his name is Bob") == "you have a brother => your brother is called Bob"
expect heard("Gus is my llama") == "you have a llama => your llama is called Gus"
expect heard("the road is wet") == "nothing"

const olives = questions.whether(nouns.doing([], "like", "olives"))
const mayor = questions.regrets(nouns.doing([], "bite", "the mayor"))

expect heard("I hate them", olives) == "=> you don't like olives"
expect heard(each("I do", "I regret it"), mayor) == "=> you regret biting the mayor"
expect heard("I didn't", mayor) == "=> you didn't bite the mayor"
expect heard("he is my brother").ends_with("=>")

test "a verb that's left unsaid can come from your own remark" {
  (line, meant) = each(
    ("No. I didn't smoke, but I do now", "you smoke"),
    ("No. I never smoked, but I do now", "you smoke"),
    ("No. I used to smoke, but I stopped", "you don't smoke"),
  )
  story = story_of(ride_at(:racing, [line]))
  expect story.has(meant) and not story.has("you race")
}
