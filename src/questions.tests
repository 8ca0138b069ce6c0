import ./nouns { doing, named }
import ./words { Word }

const races = doing(["brother"], "race")

fn summary(question: Question) -> Text {
  "{question.words} {question.assumptions.map(fact => wording.describe(fact)).join("; ")}"
}

expect summary(stopped(races))
  == "Has your brother stopped racing? you have a brother; your brother once raced"

expect summary(still(doing([], "pull", "teeth")))
  == "Do you still pull teeth? you once pulled teeth"

expect summary(again(doing(["parrot"], "swear")))
  == "Is your parrot swearing again? you have a parrot; your parrot once swore"

expect summary(regrets(doing([], "bite", "the mayor")))
  == "Do you regret biting the mayor? you once bit the mayor"

expect summary(which(["llama"], :called)) == "What is your llama called? you have a llama"
expect summary(whether(doing([], "like", "olives"))) == "Do you like olives? "

test "a name and a piece of news can both be slipped in" {
  question = knows(named(["brother"], [Word("Theo")]), doing([], "live in", "Saltby"))
  expect summary(question)
    == "Does Theo know that you live in Saltby? "
      + "you have a brother; your brother is called Theo; you live in Saltby"
}

test "only a fact that settles a question answers it" {
  expect stopped(races).is_answered_by(each(races, races.opposite()))
  expect not stopped(races).is_answered_by(races.at(:before))
  expect which([], :home).is_answered_by(doing([], "live in", "Oslo"))
  expect not which([], :home).is_answered_by(doing([], "live in", "Oslo").opposite())
}

test "a check takes its detail for granted, and asks something else" {
  expect summary(likes(doing([], "live in", "Pellwick")))
    == "Do you like living in Pellwick? you live in Pellwick"
  expect summary(likes(doing([], "work as", "a dentist")))
    == "Do you enjoy working as a dentist? you work as a dentist"
  expect summary(coming(named(["brother"], [Word("Conrad")])))
    == "Is your brother Conrad coming to the wedding? "
      + "you have a brother; your brother is called Conrad"
  expect summary(glad(races.opposite()))
    == "Are you glad that your brother doesn't race? you have a brother; your brother doesn't race"
}

test "a check reads naturally whichever way round it is" {
  pets = doing([], "have", each("any pets", "some pets"))
  expect glad(pets).words == "Are you glad that you have some pets?"
  expect glad(pets.opposite()).words == "Are you glad that you don't have any pets?"
}
