test "a correction can follow an apology, in any capitals and punctuation" {
  apology = each("", "Sorry, ", "sorry ", "Oops! ", "OOPS... ", "Sorry — ", "Oops, sorry. ")
  opening = each("I meant", "i meant", "I  MEANT")
  rest = each(
    "",
    " Pellwick",
    ": 'Émile'",
    " Toby",
    ", to be honest, no",
    " what husband? I never meant that",
  )
  expect second_go("{apology}{opening}{rest}") == rest
}

test "any other line is no correction" {
  line = each(
    "",
    "Sorry",
    "I meant to write",
    "Sorry, I meant TO say Pellwick",
    "I mean Pellwick",
    "I meantime moved",
    "You meant Pellwick",
    "No, I meant Pellwick",
    "I never meant it",
    "Sorry, I'm late. I meant well",
  )
  expect second_go(line) is none
}
