expect layout([:narration("She waves."), :speech("Hello."), :speech("Well?"), :note("A note.")])
  == "She waves.\n\n\"Hello. Well?\"\n\n    [A note.]\n\n"

expect layout([:note("word ".repeat(50))]).lines().all(line => line.size <= page_width)
