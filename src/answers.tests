import ./words { split_words }

fn gives_town(text: Str, town: Str = "Pellwick") -> Bool {
  gives(split_words(text), nouns.doing([], "live in", town))
}

fn gives_name(text: Str, name: Str) -> Bool {
  gives(split_words(text), nouns.named([], split_words(name)))
}

expect gives_town(each("good old pellwick", "Pellwick not Oslo", "Pellwick is home"))

expect not gives_town(
  each("Pellwickham", "left Pellwick", "far from Pellwick", "Pellwick isn't it")
)

expect gives_town("dear old New York", "New York") and not gives_town("dear old York", "New York")
expect gives_name("little Theo", "Mr Theo Finch") and not gives_name("good old Bob", "Old Tom")
