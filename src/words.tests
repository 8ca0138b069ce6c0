fn split(line: Str) -> List<Text> { phrases(line).map(phrase => plain_text(phrase.words)) }

expect split("No, he hasn't. I’m sorry!") == ["no", "he has not", "i am sorry"]

expect split("i dont know - my brother's \"dog\" can't")
  == ["i do not know", "my brother 's dog can not"]

expect split(" ... ?! '' -") == []
expect split("Zoë's mother-in-law") == ["zoë 's mother-in-law"]
expect phrases("Well, what brother?").map(phrase => phrase.is_question) == [false, true]
expect capitalized("élan") == "Élan" and capitalized("") == ""

test "any line splits into words that aren't empty" (line: Text) {
  expect phrases(line).all(phrase => phrase.words.all(word => word.text != ""))
}

test "a mark inside a name or a number ends nothing" {
  title = each("Mr", "mrs", "Ms", "DR", "St")
  expect split("I met {title}.{each(" ", "")}Ives. Yes") == split("I met {title} Ives. Yes")
  expect split("I met the {title}. I smoke").size == 2
  number = each("1.8", "1,000", "5:30")
  expect split("I like {number} best. 2, 3") == ["i like {number} best", "2", "3"]
}
