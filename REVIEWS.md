# Reviews

## 2027-01-08, at 3b80aff
I tried some 300 everyday replies on the built program, and corrections after an objection, a query, small
talk, a challenge and an accepted answer. I also ran 12,000 random rides with corrections and jumbled words,
lines of 5,000 characters, bad UTF-8, the extreme seeds and the program piped into itself. None of those
panicked or was slow, and no random ride forgave two objections or caught more tricks than it had.

There are five bugs, all in how a line is read. Each ride is `--seed 0` unless it says otherwise, and
"after 9" means after 9 lines of `maybe`.

### 1. She objects to the right answer if a remark follows it
| Ride | Line | What she does |
|-|-|-|
| After 9: "What do you do for a living?" | `I'm a dentist, and a good one` | "You work as a good one? But you work as a dentist!" |
| The same | `I'm a dentist and a mother` | "You work as a mother? ..." |
| `--seed 2`, after 12: "What is your brother called?" | `Ivor, he's lovely` | "Your brother is called Lovely? But your brother is called Ivor!" |
| After 3: "What is your ferret called?" | `Snowy, because he's white` | "Your ferret is called Snowy, and yet your ferret is called White? Do make up your mind." |

`Bob, he's very sweet` and `Bob, and he's three` go the same way. So does `Bob, he's lovely` at the Christmas
card, where it's too late to correct. Each counts as an objection, which loses the best ending.

**Right:** she accepts each. None conflicts with anything (SPEC.md, rule 2 of NOTES.md), and the first three
give the answer that she has (rule 8). After 1, she does accept `Yes, I'm a dentist and a mother`.

### 2. "I meant that ..." uses up the correction, and throws its words away
| Ride | Line | Right | What she does |
|-|-|-|-|
| After 11, she objects to `Yes` | `Sorry, I meant that I don't swim` | "you don't swim", and 11 dodges | "Mm.", nothing taken as said, and 12 dodges |
| The same | `Sorry, I meant that I do swim` | a second objection | "Mm.", and "She objected 0 times" |
| After 9, she objects to `Baker` | `Sorry, I meant that I'm a vet` | 2 objections, as in the ticket's case 3 | "Mm.", and 0 objections |
| After 10, and `My husband?` | `I meant that I have no husband` | she gives way | "Taken for granted: you have a husband; your husband once wrote limericks", and a dodge |

**Why:** the ticket has her judge the rest by the usual rules, or else not catch the line and leave me my
correction. She does neither, and no note says that words were lost. The last row commits me to the very thing
that I denied (rule 1). All four work without "that", and so does `Sorry, I meant that I'm a dentist`.

### 3. A denial with "one" or "any" denies every object of its verb
- `--seed 32`, after 4: "Do you regret stealing a swan?" `I never stole one` gets "You never stole one? But you
  stole olives at parties! I know that for a fact."
- After 10: "Does your husband still write limericks?" `He never wrote any, but he writes novels` gets "Your
  husband doesn't write any, and yet your husband writes novels? Do make up your mind."
- After 4, she accepts `I never stole one`. After 3 more lines of `maybe`, she objects to `I once stole a bicycle`.

**Right:** no objection, since only the swan or the limericks were denied (rule 2, and "Where a denial's reach is
in doubt, she lets it pass"). She accepts the first two with "a swan" and "limericks" spelled out.

### 4. "I do indeed" isn't a yes, and puts nonsense in the story
- As the first line, `He has indeed` is "Taken as said: your brother once inded", and she asks again.
- After 1: "Do you still pull teeth?" `I do indeed` gets "You do indeed! I shall tell everyone. But you haven't
  told me." Saying it again is a dodge, and she asks "Does your mother know that you do indeed?"
- After 11: "Do you swim?" `I do indeed` draws no objection, though `I do` does.

**Right:** each is a yes, as `Yes indeed` is. At the least it's an uncaught line, which costs nothing (rule 6).

### 5. "I've been a dentist for ten years" is taken to be about the past alone
After 9, that line and `I've always been a dentist` are "Taken as said: you once worked as a dentist". The first
gets "But you haven't told me", and the two together are a dodge. After 12, `I've lived in Pellwick since May` is
"you once lived in Pellwick", and `I've lived in Oslo since May` draws no objection.

**Right:** these say what's so now, so the first three answer her, and she objects to Oslo (rules 2 and 8).

### Known gaps that can hurt a player, for the owner to decide
README.md, NOTES.md or the ticket allows each of these. I saw them all.
- **A line that's nearly a correction is a reply to the next question.** After 9 and `Baker`, `I'm sorry, I meant
  dentist` gets the ticket's own complaint, "You once meant dentist!". It accepts the husband too, so `What
  husband?` then draws a second objection. `No, I meant dentist` also answers the question about him. `Oh, sorry, I
  meant ...`, `Sorry dear, I meant ...` and `Sorry, I meant to say ...` aren't corrections either.
- **`Sorry!` on a line of its own is a reply,** so `Baker` can't be corrected after it. After `Oops!` it can.
- **Small talk uses up the correction.** After 11 and `Yes`, `Sorry, I meant... er...` does. After 11 and `No`,
  `I meant every word` is read as a yes, and draws an objection.
- **Correcting an answer that she accepted draws an objection:** `Bbo`, then `I meant Bob`, or `Yes`, then `I meant
  no`. `help` says that you can correct your last reply, with no warning of this.
- **A queried reply that's dropped has still accepted her question.** After 10, she queries `My wife does`. She
  objects to `Sorry, I meant I have a wife, not a husband`, and quotes the dropped reply against it.
- **A slip at her last question can't be corrected,** and without a Christmas card nothing says that it's the last.
- **A player who spots a trick can still fall for it.** After 8, `I'm not tired` and 4 more, she asks "Are you glad
  that you are tired?", and objects to `But I'm not!`. "I've never been to" a trick's town falls for it too.
- **Ordinary words become a town, a job or a name, and draw an objection:** `Hang on` and `Give me a second` when she
  asks where you live, and `I live in comfort`, `I'm Sikh` and `I'm a writer in my spare time` after 8.
- **`I didn't sleep` makes her object to `I slept well`.**
- **Listing all seven jobs passes her test** of whether you listened.
- **A denied deed can become a check in the present tense:** "Are you glad that you steal a swan?"

## 2027-01-08, second review, at 0b65c24
The code is as the first review found it, so I looked elsewhere: answers to her queries, sentences with a time,
a list or an exception in them, ways to give a name, some 40 inventions said again at the checks on them, and the
ending. That was about 550 lines on the built program. I also ran 3,000 whole rides made of those lines, each with
both kinds of line ending. None panicked, all arrived, and the line ending made no difference. Saying an invention
again always caught the trick about it.

There are seven more bugs, all in how a line is read. The numbers carry on from the first review, and rides are
written as they are there. After 8, she asks for something that never gets into the Christmas letter.

### 6. At a query about the past, "Yes, but I stopped" denies the past
After 8, `I've stopped smoking` gets "Wait. You once smoked? ... Is that right?"

| Next line | What she does |
|-|-|
| `I did, but I stopped`, or `I used to, but I don't now` | objects: "You once smoked, and yet you didn't smoke? Do make up your mind." |
| `Yes, but I stopped`, `Yes, but I gave it up` or `Yes, but I don't anymore` | "Taken as said: you didn't smoke", and "Then I misheard." |
| `Years ago`, or `Not anymore` | the same |

After `Yes, but I stopped`, she objects to `I used to smoke`: "you said 'Yes, but I stopped', so you didn't smoke."

**Right:** each confirms the news, so the reply stands, as "you no longer smoke". It does after `Yes, but not
anymore`. Nothing conflicts (rule 2), and the story shouldn't hold the opposite of what I've said twice.

### 7. "That's not right" confirms a query
After 8, `My llama spits` gets "You have a llama? ... Is that right?" `That's not right` is then "Taken as said:
you have a llama; your llama spits". So are `That isn't right`, `That's not correct`, `I never said that`, `I made
it up`, `It was a joke` and `What llama?`. She then objects to `I don't have a llama`: "you said 'My llama spits
... That's not right', so you have a llama."

**Right:** each denies the news, so it takes the reply back (NOTES.md), as `That's wrong` does. At the least it's
an uncaught line (rule 6). Once she has accepted the llama, even a correction can't remove it.

### 8. Plain statements vanish, with no note that they were lost
- **The last of a list, if it has a name.** After 8, `I have a dog called Rex and a goat called Tom` is "Taken as
  said: you have a dog; your dog is called Rex". She then accepts `I don't have a goat`. `I have a dog and a sister
  called Jill` draws no objection, though `I have a dog and a sister` does.
- **A clause that opens with a time or an adverb, and no comma.** After 8, `Last year I bit a swan`, `At night I
  write poems` and `Sometimes I smoke` get "Mm. But you haven't told me.", and a second try is a dodge. After 11,
  `Sometimes I swim` draws no objection, and `No, but sometimes I swim` gets "Of course! I knew that." She objects
  to `No, but I sometimes swim`.

**Right:** the inventions join the story, and she objects to the sister and the swimming (rule 2). Failing that,
the game "says which part was lost" (NOTES.md), and a line that it can't read costs nothing (rule 6).

### 9. She objects to ordinary sentences that agree with what she knows
| Ride | Line | What she says |
|-|-|-|
| After 6: "Does Conrad know that you live in Pellwick?" | `Yes, I live in Pellwick next to him` | "You live in Pellwick Next? But you live in Pellwick!" |
| The same | `Yes, I live in Pellwick alone` | "You live in Pellwick Alone? ..." |
| The same | `Yes, I have no siblings but him` | "You don't have any siblings? But you have a brother!" |
| After 8 | `I have no pets but the ferret`, or `Apart from the ferret, I have no pets` | "You don't have any pets? But you have a ferret!" |
| After 2: "Is your ferret stealing keys again?" | `No, he's never stolen my keys` | "Your ferret never stole your keys? But your ferret once stole keys!" |
| After 8 | `I'm a fast driver`, or `I'm an amateur pilot` | "You work as a fast driver? But you work as a dentist!", and likewise |

**Right:** she accepts each (SPEC.md, and rule 2). She does accept `I live in Pellwick alone` after 12, `Yes, I have
no siblings except Conrad` after 6, and `I'm a careful driver` after 8.

### 10. The ferret gets a name that I never gave it
After 3, she asks "What is your ferret called?"
- `The ferret? Bob` calls it "The Ferret", and `Let me see, Bob` calls it "Let Me See". Bob is lost in the traffic.
- `Aunt Odile, it's Bob` calls it Odile, with no note about Bob.
- `He's named after my father` calls it "After Your Father", and she objects to `Bob, he's named after my father`.

The name stays for good. After `The ferret? Bob` and 10 more lines of `maybe`, she objects to `Bob` at the
Christmas card: "you said 'The ferret? Bob', so your ferret is called The Ferret."

**Right:** it's Bob, or has no name yet where I gave none. README.md allows for an odd bare word being taken as a
name, but one of these is a question, which states nothing (NOTES.md), and another is a whole sentence.

### 11. "He stopped racing two years ago" makes a habit of "racing two"
As the first line, that's "Taken as said: your brother doesn't race two". The ending has "Your brother no longer
races two", and if the other lines are `maybe`, she asks "Are you glad that your brother races two?"

`He stopped racing a year ago` gets "Wait. Your brother once raced a year?" After either `Yes` or `No`, that
nonsense is in the story, and she says "But you haven't told me."

**Right:** each is "your brother doesn't race", with no query, as `He stopped racing last year` is.

### 12. Catching a trick can put its false town in the story
With `--seed 2`, after 13, she asks "Do you like living in Ottersea?" `I live in Pellwick and I work there` catches
the trick, but is "Taken as said: you live in Pellwick; you work in Ottersea", and the ending has that as an
invention. `I live in Pellwick, and my mother lives there` puts my mother in Ottersea.

**Right:** "there" is Pellwick, which I've just named. I said nothing of Ottersea.

### Bug 1 is wider than its table
A stray phrase before or after a whole sentence draws an objection too, and even her own name does.
- After 9, `I'm a dentist, Aunt Odile` gets "You work as an odile? But you work as a dentist!"
- After 12, she objects to `I live in Pellwick, remember?`, `Me? I live in Pellwick` and `Easy, I live in Pellwick`.
- At the Christmas card, she objects to `He's called Bob, Aunt Odile`, when he is.

NOTES.md says that the answer she has "beats any other bare word in the line". She accepts `Dentist, Aunt Odile`.

### More gaps that can hurt a player, for the owner to decide
- **Blaming somebody else for Maud's gossip confesses to it.** After 4, `No, it was my brother`, `No, I'm innocent`
  and `No, I deny stealing a swan` all leave "you once stole a swan" in the story.
- **A right answer in other words isn't an answer.** `I call him Bob` after 3, and `My home is in Pellwick` or `I'm
  from Pellwick` after 12, get "But you haven't told me". At bug 12's trick, `My home is in Pellwick` and `I moved
  to Pellwick` fall for it.
- **A plain no can pass for a challenge.** After 13, she objects to `No, not Conrad` as an answer to "Is your brother
  Conrad coming to the wedding?" After 2, she objects to `No, he hasn't stolen any keys`.
- **You can't have two sons.** After 8, `I have two sons called Tom and Jack` leads to the check "Are you glad that
  you have Jack?", and she objects to the same line at the Christmas card.
