expect noun_key("kids") == "child" and noun_key("wives") == "wife" and noun_key("boss") == "boss"
expect noun_key("tortoises") == "tortoise" and noun_key("witches") == "witch"
expect doing([], "play", "the tuba").implies(doing([], "play", "Tubas"))
expect can_refer_to("he", "parrot") and not can_refer_to("she", "brother")
expect having([], "otter").wording == "an otter"
expect doing([], "pick", "the olives off pizza").implies(doing([], "pick", "olives"))
expect named([], words.split_words("mr theo finch")).implies(named([], [Word("Theo")]))
