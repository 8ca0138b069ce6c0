# Reviews

## 2027-01-08, at 3b80aff
I tried some 300 everyday replies on the built program, and corrections after an objection, a query, small
talk, a challenge and an accepted answer. I also ran 12,000 random rides with corrections and jumbled words,
lines of 5,000 characters, bad UTF-8, the extreme seeds and the program piped into itself. None of those
panicked or was slow, and no random ride forgave two objections or caught more tricks than it had.

There are five bugs, all in how a line is read. Each ride is `--seed 0` unless it says otherwise, and
"after 9" means after 9 lines of `maybe`.

### 1. She objects to the right answer if a remark follows it
| Ride | Line | What she does |
|-|-|-|
| After 9: "What do you do for a living?" | `I'm a dentist, and a good one` | "You work as a good one? But you work as a dentist!" |
| The same | `I'm a dentist and a mother` | "You work as a mother? ..." |
| `--seed 2`, after 12: "What is your brother called?" | `Ivor, he's lovely` | "Your brother is called Lovely? But your brother is called Ivor!" |
| After 3: "What is your ferret called?" | `Snowy, because he's white` | "Your ferret is called Snowy, and yet your ferret is called White? Do make up your mind." |

`Bob, he's very sweet` and `Bob, and he's three` go the same way. So does `Bob, he's lovely` at the Christmas
card, where it's too late to correct. Each counts as an objection, which loses the best ending.

**Right:** she accepts each. None conflicts with anything (SPEC.md, rule 2 of NOTES.md), and the first three
give the answer that she has (rule 8). After 1, she does accept `Yes, I'm a dentist and a mother`.

### 2. "I meant that ..." uses up the correction, and throws its words away
| Ride | Line | Right | What she does |
|-|-|-|-|
| After 11, she objects to `Yes` | `Sorry, I meant that I don't swim` | "you don't swim", and 11 dodges | "Mm.", nothing taken as said, and 12 dodges |
| The same | `Sorry, I meant that I do swim` | a second objection | "Mm.", and "She objected 0 times" |
| After 9, she objects to `Baker` | `Sorry, I meant that I'm a vet` | 2 objections, as in the ticket's case 3 | "Mm.", and 0 objections |
| After 10, and `My husband?` | `I meant that I have no husband` | she gives way | "Taken for granted: you have a husband; your husband once wrote limericks", and a dodge |

**Why:** the ticket has her judge the rest by the usual rules, or else not catch the line and leave me my
correction. She does neither, and no note says that words were lost. The last row commits me to the very thing
that I denied (rule 1). All four work without "that", and so does `Sorry, I meant that I'm a dentist`.

### 3. A denial with "one" or "any" denies every object of its verb
- `--seed 32`, after 4: "Do you regret stealing a swan?" `I never stole one` gets "You never stole one? But you
  stole olives at parties! I know that for a fact."
- After 10: "Does your husband still write limericks?" `He never wrote any, but he writes novels` gets "Your
  husband doesn't write any, and yet your husband writes novels? Do make up your mind."
- After 4, she accepts `I never stole one`. After 3 more lines of `maybe`, she objects to `I once stole a bicycle`.

**Right:** no objection, since only the swan or the limericks were denied (rule 2, and "Where a denial's reach is
in doubt, she lets it pass"). She accepts the first two with "a swan" and "limericks" spelled out.

### 4. "I do indeed" isn't a yes, and puts nonsense in the story
- As the first line, `He has indeed` is "Taken as said: your brother once inded", and she asks again.
- After 1: "Do you still pull teeth?" `I do indeed` gets "You do indeed! I shall tell everyone. But you haven't
  told me." Saying it again is a dodge, and she asks "Does your mother know that you do indeed?"
- After 11: "Do you swim?" `I do indeed` draws no objection, though `I do` does.

**Right:** each is a yes, as `Yes indeed` is. At the least it's an uncaught line, which costs nothing (rule 6).

### 5. "I've been a dentist for ten years" is taken to be about the past alone
After 9, that line and `I've always been a dentist` are "Taken as said: you once worked as a dentist". The first
gets "But you haven't told me", and the two together are a dodge. After 12, `I've lived in Pellwick since May` is
"you once lived in Pellwick", and `I've lived in Oslo since May` draws no objection.

**Right:** these say what's so now, so the first three answer her, and she objects to Oslo (rules 2 and 8).

### Known gaps that can hurt a player, for the owner to decide
README.md, NOTES.md or the ticket allows each of these. I saw them all.
- **A line that's nearly a correction is a reply to the next question.** After 9 and `Baker`, `I'm sorry, I meant
  dentist` gets the ticket's own complaint, "You once meant dentist!". It accepts the husband too, so `What
  husband?` then draws a second objection. `No, I meant dentist` also answers the question about him. `Oh, sorry, I
  meant ...`, `Sorry dear, I meant ...` and `Sorry, I meant to say ...` aren't corrections either.
- **`Sorry!` on a line of its own is a reply,** so `Baker` can't be corrected after it. After `Oops!` it can.
- **Small talk uses up the correction.** After 11 and `Yes`, `Sorry, I meant... er...` does. After 11 and `No`,
  `I meant every word` is read as a yes, and draws an objection.
- **Correcting an answer that she accepted draws an objection:** `Bbo`, then `I meant Bob`, or `Yes`, then `I meant
  no`. `help` says that you can correct your last reply, with no warning of this.
- **A queried reply that's dropped has still accepted her question.** After 10, she queries `My wife does`. She
  objects to `Sorry, I meant I have a wife, not a husband`, and quotes the dropped reply against it.
- **A slip at her last question can't be corrected,** and without a Christmas card nothing says that it's the last.
- **A player who spots a trick can still fall for it.** After 8, `I'm not tired` and 4 more, she asks "Are you glad
  that you are tired?", and objects to `But I'm not!`. "I've never been to" a trick's town falls for it too.
- **Ordinary words become a town, a job or a name, and draw an objection:** `Hang on` and `Give me a second` when she
  asks where you live, and `I live in comfort`, `I'm Sikh` and `I'm a writer in my spare time` after 8.
- **`I didn't sleep` makes her object to `I slept well`.**
- **Listing all seven jobs passes her test** of whether you listened.
- **A denied deed can become a check in the present tense:** "Are you glad that you steal a swan?"
