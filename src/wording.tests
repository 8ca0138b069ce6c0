import ./nouns { doing, having }

const races = doing(["brother"], "race")

expect describe(races) == "your brother races"
expect describe(races.opposite()) == "your brother doesn't race"
expect describe(races.at(:before)) == "your brother once raced"
expect describe(races.at(:before).opposite()) == "your brother didn't race"

expect describe(races.at(:before).opposite(), among: [races.opposite()])
  == "your brother never raced"

expect describe(having([], "llama").opposite()) == "you don't have a llama"
expect describe(having([], "llama"), :named("Robin")) == "Robin has a llama"
expect describe(doing([], "be", "a spy").at(:before)) == "you were once a spy"
expect describe(doing([], "live in", "Saltby"), :named("Robin")) == "Robin lives in Saltby"

expect describe(doing(["brother", "dog"], "be called", "Rex"), :named("Robin"))
  == "Robin's brother's dog is called Rex"

expect wrapped("one two three", 7) == ["one two", "three"]

const raced = races.at(:before)

expect summarize([raced, races, races]) == ["your brother still races"]
expect summarize([raced, races.opposite()]) == ["your brother no longer races"]
expect summarize([races.opposite(), raced.opposite()]) == ["your brother never raced"]
expect summarize([raced, doing([], "race")]) == ["your brother once raced", "you race"]
