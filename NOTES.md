# Notes

## Rules that must always hold

### The story
1. Saying no to her question still commits you to what it takes for granted, unless you challenge that
   part. A direct challenge never commits you to it. Rule 10 covers a trick.
2. She objects only when you contradict what she knows or what you've said, and then she always does.
   An assumption that you let pass counts as something that you've said, even a trick's false detail.
3. What she has accepted stays true for the rest of the ride, and never contradicts itself or what she
   knows.
4. What she knows is true of the real person, and the clues come before the questions that test them.

### Reading a line
5. A line that she can't make sense of costs you nothing. That includes a correction, and a protest that
   goes unread at Maud's gossip, a check or a query (see "Words that go unread").
6. She never objects to a short answer that gives the name, town or job that she already has, and a remark
   that conflicts with nothing never makes her object to a right answer. Where she asks for one, she
   objects to a different one, but she doesn't catch a bare job that begins with an -ing word unless it
   contains hers.
7. A fragment that begins with "not" never becomes a fact of its own. But "I have X, not Y" challenges
   Y where her question assumes Y, and "Not Saltby" challenges a check that assumes Saltby.
8. She never takes your plain denial of her query as a yes, or your plain yes as a denial.

### Tricks
9. A trick always conflicts with something that `notes` could show you, and an honest check never does.
   Someone who remembers the ride can pass every check without an objection.
10. A trick's false detail never joins the story, and letting it pass always draws exactly one objection.
    A correction can forgive that, like any other.
11. Small talk and uncaught lines never give a trick away.

### Corrections
12. A correction never answers, accepts or dodges a question that you haven't yet replied to.
13. At most one reply is forgiven in a ride.

### What's shown
14. At the destination you see all of the real life, beside all of the one that you made up.
15. The notes and the ending never say "never" of something that they also say is true of your life now.

## Other rules

### Her questions
- Small talk at her first asking leaves the question open to a challenge. At her second it accepts what
  the question takes for granted, as a shrug does at once.
- A reply is accepted whole or not at all. Her question's unchallenged assumptions are accepted even
  if she objects to the reply.
- She skips a question whose assumptions you've ruled out. She also skips one that your last reply
  answered, unless it gives away something that she knows and that hasn't come up. She never skips a check.
- She follows up at most three inventions, and ends by asking, for the Christmas card, for a name that you
  made up, if somebody in your life still has one.
- Something that you "made up" is anything of yours that she didn't know. So a yes or a no counts, even if
  it happens to be true of the real person.

### Challenges and gossip
- Challenging someone's existence also drops whatever the question assumed about them.
- A challenge can repeat her words, in a denial or by themselves: "My husband? I'm not married". But a line
  that only asks part of her question back ("My husband?", "He writes limericks?") is small talk. "My
  husband? Yes" and "My llama?" say more than that.
- "That's a lie" challenges a past deed or habit that her question assumes. Where it assumes none, that's a
  plain no, except at a check. It gives way to words that name the false part, or that grant the past
  ("That's not true, he stopped"). "Nonsense" is always a plain no.
- "That's not true", "I did no such thing", "Lies", "All lies" and "That's a filthy lie", with any one
  adjective, mean "That's a lie". In "He cheats and lies", it's still something that he does.
- Where a question names Maud, so do "Maud is wrong", "She's wrong", and pinning it on a person or a pet
  ("That was my brother", "You mean Conrad"), even after a yes. Elsewhere, blaming her is small talk.
- Against gossip about a husband or a wife, naming another partner ("You mean my wife") means "I have a
  wife, not a husband".
- Against gossip in two parts, whatever means "That's a lie" gets a request to name the part, at no cost.

### Queries
- A queried reply stands unless your next line denies the news, shrugs without confirming it or is a
  correction. Taking it back takes back any challenge in it, so an answer in that line or a later one accepts
  her question.
- "That's not right", "I never said that", "What llama?" and "You misheard" deny the news, unless they
  follow a yes. Owning up ("I made it up", "It was a joke") denies it even then. Repeating the news in a
  question or a denial doesn't confirm it, so "My llama? No" and "No, he isn't real" are a no.
- At a query about the past ("You once smoked?"), saying that it has ended or was long ago confirms it,
  even after a no. "Not anymore" and "I stopped" deny the present too, and "Years ago" doesn't. A bare "I
  don't" is a no, unless it follows a yes.

### Checks
- Her checks come after her usual questions and follow-ups, and before the Christmas card. Each is about a
  different thing in the story: your town, your job, the name of someone of yours, or anything else that you
  stated about the present and she didn't know. With fewer than three things, she asks fewer.
- At least one check is about something that you made up, if any qualifies. None is about the name
  for the Christmas card, or what her last question asked or took for granted.
- The seed varies the checks' subjects, their order and which are tricks. Two or more include both kinds.
- A trick assumes a different town, job or name, or the opposite of what you said. Friends and cousins
  are told apart by name, so she asks whether you're glad that you have one, and doesn't swap the name.
- After you fall for a trick, she moves on. If the reply didn't answer her, it's a dodge too. You also fall
  for one if you take back your challenge when she has already asked twice.
- A challenge to a check is about its detail, and not the existence of whoever it names, so "What brother?"
  never catches a trick.
- "You're wrong", "That's not right" and "That never happened" challenge a check, as "That's a lie" does.
- The right town, job or name counts by itself, and any other needs "You mean" or a sentence. Her own, said
  back by itself, is small talk. "I like living in Pellwick", "I'm from Pellwick", "I said Pellwick" and
  "Conrad is coming" give the right one too. "I love it, but it's Pellwick" gives only the town, since the
  answer has her detail in it.
- After "Are you glad that he races?", "I am" and "Very" answer her, and "He doesn't" is a challenge.
- A trick that you quit at counts as asked, and draws no objection.

### Corrections
- A line that begins "I meant" or "I meant to say", in any capitals or punctuation, is a correction. Any
  mix of "Sorry", "I'm sorry", "Oops", "Oh", "No" and "dear" may come first, and a "that" before a sentence
  makes no difference. Any other "I meant to ..." is a statement.
- `help`, `notes` and uncaught lines aren't replies, and her query isn't a question that you can correct.
  After a yes or a no to "Is that right?", a correction is a second go at the question behind it.
- She accepts, queries or objects to a correction by the usual rules, and drops a reply that she's still
  querying. She also objects if it lets pass an assumption that your old reply ruled out, as "I meant yes"
  does after "What husband?". The ending doesn't quote a slip that she has forgiven.
- A correction is your last word on its question. If it doesn't answer her, it accepts the question or
  falls for the trick, and it's a dodge even if she objects to it. It can catch a trick. No question counts
  as dodged twice, and no trick as caught twice.
- If you take back a correction that she queries, it's used up, and forgives nothing. If she had moved
  on, it's no dodge, and she goes back to the question that was waiting.
- She repeats the question that was waiting even if the correction's words would answer it, and that isn't
  her second asking. If the correction rules that question out, as "I meant dentist, and I'm single" does,
  she skips it, and that's no dodge.
- At a second correction she says "You've had your second go, dear.", whatever came of the first. Before
  your first reply she says "You haven't said anything yet, dear.". Whatever the rest of the line is, she
  then repeats her question, and nothing changes.
- You keep your correction if the rest is missing, uncaught or only small talk, or if she asks which part
  of her gossip it means. Small talk is whatever states nothing, takes nothing for granted and isn't a
  shrug, and includes "I meant well", "I meant every word" and "I meant no harm". You keep it too if some
  words are lost and the rest states nothing.

### Names, towns and jobs
- Everyone has one name, one home town and one job at a time. "My dog" is always the same dog, so a
  second one is "my other dog" or "another dog". Friends, neighbors, cousins, aunts, uncles, nieces and
  nephews are told apart by name. "I have no dog" and "I have no cousins" deny every one of them.
- Only first names are compared, so Mary Jane is Mary Sue, and Tom is Old Tom and Captain Tom.
- No, not, still, just, same and somewhere are never part of a name, a town or a job, even in a whole
  sentence. An evasion such as "Somewhere nice" or "Same as before" is small talk.
- A short answer that contains the one that she has is that answer ("Good old Pellwick"), and beats any
  other bare word in the line ("Easy, Pellwick"). It doesn't count if it's denied, past or hedged, or in a
  sentence about something else ("I hate Pellwick").
- A sentence that answers her ("I live in Oslo") beats a bare word, before or after it. Among bare words
  she takes the first likely one, which is a job that she knows or a word with a capital, and "it's
  Quux" beats "Easy".
- Where she has no name yet, the first word of "Quux, he's called Jim" is lost, and he's Jim. Only a common
  first name there ("Bob, he's called Jim") is an answer, and conflicts.
- Once a line has given the one that she asked for, the rest is read as at any other question, and only a
  real second answer conflicts with it. So "Bob, he's lovely" passes, and so does "I'm a dentist and a
  zookeeper", since she doesn't know that as a job.
- "Working as a vet", "Plumbing" and "Driving instructor" are bare jobs that begin with an -ing word (rule
  6). So she doesn't catch them from a dentist, though she could tell that they're wrong.
- "Retired dentist" means "I'm a retired dentist". "Named after my father" gives no name, and "Aunt
  Odile" is never one.
- "I'm a cook" is a job, but "I'm a terrible cook" is a description. So are "I'm a bit tired" and "I'm a
  little tired", even when she asks for your job, and the usual English word for any country's people, so
  "I'm Brazilian" isn't a name.

### Yes, no and shrugs
- Words beat a bare yes or no, so "No, he stopped" means that he stopped.
- Stock phrases keep their meanings at every question. "Not sure", "Not much", "No clue" and "Can't remember"
  are shrugs, and "Not really", "Not one bit" and a bare "Hardly" are a plain no.
- "Not completely" and "Not just yet" are a no, so after "stopped?" the habit goes on. "Not often" and
  "Hardly ever" say that it goes on, and "No more" that it has ended, whichever way she asked.
- "Not since ..." says that it has ended, as "Not anymore" does, at any yes-or-no question about the present.
  Of the rest of it, only people and pets ("since my wife left") are taken for granted.
- Any other fragment that begins with "not" answers her question, challenges it as in rule 7, or is lost.
  One that follows a remark about something else ("I smoke, but not often") is lost.
- A "no" with no comma can belong to the next word: "No regrets" denies regretting, and "a dog and no
  cat" denies the cat.
- After a yes or a no, "since" or "as" before a denial works as "because" does. So do "seeing as",
  "given that" and "considering", before any clause.

### Denials
- The only words that cover others are sibling, spouse, parent, child and pet, which covers 17 animals.
- A number, an adjective or a detail narrows a denial, so "I don't have two dogs" leaves room for one. With a
  detail such as "on Sundays", it needs that detail and that object to conflict. Where its reach is in
  doubt, she lets it pass.
- "I didn't have" a brother, sister, mother or father means "I never had" one, at any question. Any other
  "I didn't" denies the present only where her question assumes it, as with "I didn't have a husband", so "I
  didn't smoke, but I smoke now" is safe.
- "Hasn't lately", "hasn't in years" and "never again" deny only the present.
- "I don't always", "I don't on Sundays" and "I sometimes don't" state nothing, and nor does a sentence with
  "hardly", "barely" or "scarcely" before its verb.

### Sentences
- Questions of your own, "if" and "maybe" state nothing, but what they take for granted counts.
- She doesn't query "my car" or "my father", but "My car is red" conflicts with "I have no car".
- Each thing in a list counts, named or not, and shares the list's denial, preposition or time ("I write
  poems at night, and songs").
- A time or an adverb that opens a clause counts as it would later in it, with or without a comma. But
  "Sometimes" or "Every day" with a comma after it is an answer to her question.
- "I do now" and "I stopped" pick up your own "I didn't ..." or "I used to ..." earlier in the line. "I do
  now" picks up "I never ..." too, and "I am" picks up "I was ...", unless it could answer her.

### Words that go unread
- If only part of a line makes sense, that part counts, and the game says which part was lost. A statement
  about you or yours that she can't read ("People say I smoke", "I sold it") is lost. One about anything else
  ("The road is wet", "Zed smokes") is small talk.
- But if a lost "not ..." has only small talk beside it ("Not on your life, dear"), she didn't catch the line
  at all.
- Nor did she if a protest goes unread. That's when words with "not" or "never" in them are lost ("No, not
  guilty"), only pass as small talk ("No, that's not what happened", "No, the road isn't wet") or point at
  something unknown ("No, I never touched it"). It applies at gossip or a check, if the rest of the line
  neither challenges her nor says yes, and at a query, if the rest neither confirms nor denies the news.
  "No, I would never" and "No, I'm not guilty" are read, so their no still counts.

### The notes and the ending
- A denial of the past alone is printed with "didn't" (or "wasn't"), in the real life too. "Never" is
  for when the present is denied as well.
- A row of the ending has the past and the present of one subject. It's wrong (x) if anything of yours
  in it conflicts with the real life, or else right (=) if the real life bears any of it out, or else
  made up (+). A different name, home or job in the past is a subject of its own, even if you
  deny it of the present, as "I used to live in Oslo" does. That denial goes beside the real one.
