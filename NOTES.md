# Notes

## Open questions about the spec
- **Is "Working as a vet" a bare job that begins with an -ing word?** Yes, so she doesn't catch it from a
  dentist, though she could tell that it's wrong. The same goes for "Plumbing" and "Driving instructor".
- **When she has no name yet, is the first word of "Quux, he's called Jim" a stray word or an answer?** It
  looks just like "Easy, he's called Jim", so it's lost, and he's Jim. Only a common first name there
  ("Bob, he's called Jim") is an answer, and conflicts.

## Rules that must always hold
1. Saying no to her question still commits me to what it takes for granted, unless I challenge
   that part. A direct challenge never commits me to it. Rule 13 covers a trick.
2. She objects only when I contradict what she knows or what I've said, and then she always does.
   Letting a trick pass counts as saying its false detail.
3. Once she has accepted something, it stays true for the rest of the ride.
4. The story that she has accepted never contradicts itself, or what she knows.
5. What she knows is true of the real person, and the clues come before the questions that test them.
6. A line that the game can't read costs me nothing.
7. At the destination I see all of the real life, beside all of the one that I made up.
8. She never objects to a short answer that gives the name, town or job that she already has, and
   where she asks for one, she still objects to a different one. She doesn't catch a bare job that
   begins with an -ing word, unless it contains hers.
9. A fragment that begins with "not" never becomes a fact of its own. But "I have X, not Y" challenges
   Y where her question assumes Y, and "Not Saltby" challenges a check that assumes Saltby.
10. A protest against Maud's gossip, a check or a query that goes unread, as README.md describes, costs
    me nothing.
11. The notes and the ending never say "never" of something that they also say is true of my life now.
12. A trick always conflicts with something that `notes` could show me, and an honest check never does.
    Someone who remembers the ride can pass every check without an objection.
13. A trick's false detail never joins the story, and letting it pass always draws exactly one objection.
    A correction can forgive that, like any other.
14. Small talk and uncaught lines never give a trick away.
15. A correction never answers, accepts or dodges a question that I haven't yet replied to.
16. At most one reply is forgiven in a ride.
17. Corrections change nothing in a ride that has none, apart from `help`.
18. Adding a remark that conflicts with nothing never makes her object to a right answer.
19. She never takes my plain denial of her query as a yes, or my plain yes as a denial.
20. A correction that she couldn't make sense of costs me nothing.

## Other rules
- Cousin Maud's gossip isn't knowledge, and each question that rests on it names her.
- She queries news that a reply takes for granted ("my llama spits"), and accepts news that it states
  ("I have a llama").
- An assumption that you let pass counts as your earlier words.
- A reply is accepted whole or not at all. Her question's unchallenged assumptions are accepted even
  if she objects to the reply.
- Challenging someone's existence also drops whatever the question assumed about them.
- A challenge can repeat her words, in a denial or by themselves: "My husband? I'm not married".
- A line that only repeats part of her question as a question ("My husband?", "He writes limericks?")
  is small talk. "My husband? Yes" and "My llama?" say more than that.
- After a yes or a no, "since" or "as" before a denial works as "because" does. So do "seeing as",
  "given that" and "considering", before any clause.
- Except at a check, "That's a lie" is a plain no where her question assumes no past, so it takes back
  a queried reply. It gives way to words that name the false part, or that grant the past ("That's not
  true, he stopped"). "Nonsense" is always a plain no.
- "Lies", "All lies" and "That's a filthy lie", with any one adjective, mean "That's a lie". In "He
  cheats and lies", it's still something that he does.
- Against gossip in two parts, "That's a lie", "That's not true" and "I did no such thing" all get the
  request to name the part.
- Where a question names Maud, pinning it on a person or a pet ("That was my brother", "You mean Conrad")
  means "That's a lie", even after a yes. But against a husband or a wife, naming another partner ("You
  mean my wife") means "I have a wife, not a husband".
- Where a question names Maud, "She's wrong" is about Maud. Elsewhere, blaming her is small talk.
- Words "go unread" if they're lost in the traffic, only pass as small talk ("No, that's not what
  happened") or point at something unknown ("No, I never touched it"). So "No, the road isn't wet" is
  refused too. "No, I would never" and "No, I'm not guilty" are read, so their no still counts.
- If a reply doesn't answer her, she asks once more, and then moves on. Small talk leaves the question
  open to a challenge until then. A shrug such as "I don't know" moves her on at once, and accepts it.
- A queried reply stands unless your next line denies the news, shrugs or is a correction. Taking it
  back takes back any challenge in it, so an answer in that line or a later one accepts her question.
- At a query, "That's not right", "I never said that", "What llama?" and "You misheard" deny the news,
  unless they follow a yes. Owning up ("I made it up", "It was a joke") denies it even then. Repeating the
  news in a question or a denial doesn't confirm it, so "My llama? No" and "No, he isn't real" are a no.
- At a query about the past ("You once smoked?"), saying that it has ended or was long ago confirms it,
  even after a no. "Not anymore" and "I stopped" deny the present too, and "Years ago" doesn't. A bare "I
  don't" is a no, unless it follows a yes.
- Any line of up to 5,000 characters is answered within a second. README.md gives the limit to that.
- If only part of a line makes sense, that part counts, and the game says which part was lost. Rule 10
  comes first. A statement about you or yours that she can't read ("People say I smoke", "I sold it") is
  lost, and isn't small talk. One about anything else ("The road is wet", "Zed smokes") is small talk.
- Words beat a bare yes or no, so "No, he stopped" means that he stopped.
- Stock phrases keep their meanings, so "Not sure" and "Not much" are shrugs, and "Not really" is a
  plain no wherever it's said.
- "I didn't have" a brother, sister, mother or father means "I never had" one, at any question.
- Any other "I didn't" denies the present only where her question assumes it, as with "I didn't have a
  husband", so "I didn't smoke, but I smoke now" is safe.
- A denial of the past alone is printed with "didn't" (or "wasn't"), in the real life too. "Never" is
  for when the present is denied as well.
- "Not completely" and "Not just yet" are a no, so after "stopped?" the habit goes on. "Not often" says
  that it goes on, and "No more" that it has ended, whichever way she asked.
- "Not since ..." does what "Not anymore" does at any yes-or-no question about the present. Of the
  rest of it, only people and pets ("since my wife left") are taken for granted.
- "Hasn't lately", "hasn't in years" and "never again" deny only the present. "I don't always" and "I
  don't on Sundays" state nothing, and nor does "I sometimes don't".
- A time or an adverb that opens a clause counts as it would later in it, with or without a comma. But
  "Sometimes" or "Every day" with a comma after it is an answer to her question.
- A sentence with "hardly", "barely" or "scarcely" before its verb states nothing. A bare "Hardly" is a
  no, and "Hardly ever" says that it goes on.
- A "not ..." that follows a remark about something else ("I smoke, but not often") is lost. If a lost
  one has only small talk beside it ("Not on your life, dear"), she didn't catch the line at all.
- A "no" with no comma can belong to the next word: "No regrets" denies regretting, and "a dog and no
  cat" denies the cat.
- Where a denial's reach is in doubt, she lets it pass.
- Each thing in a list counts, named or not, and shares the list's denial, preposition or time ("I write
  poems at night, and songs").
- A number or an adjective narrows a denial, so "I don't have two dogs" leaves room for one.
- She doesn't query "my car" or "my father", but "My car is red" conflicts with "I have no car".
- "I do now" and "I stopped" pick up your own "I didn't ..." or "I used to ..." earlier in the line. "I do
  now" picks up "I never ..." too, and "I am" picks up "I was ...", unless it could answer her.
- The usual English word for any country's people is a description, so "I'm Brazilian" isn't a name.
- "I'm a terrible cook" isn't a job, but "I'm a cook" is. "I'm a bit tired" and "I'm a little tired"
  are descriptions, even when she asks for your job.
- Questions of your own, "if" and "maybe" state nothing, but what they take for granted counts.
- Everyone has one name, one home town and one job at a time. "My dog" is always the same dog, so a
  second one is "my other dog" or "another dog". Friends, neighbors, cousins, aunts, uncles, nieces and
  nephews are told apart by name. "I have no dog" and "I have no cousins" deny every one of them.
- Only first names are compared, so Mary Jane is Mary Sue, and Tom is Old Tom and Captain Tom.
- No, not, still, just, same and somewhere are never part of a name, a town or a job, even in a whole
  sentence. An evasion such as "Somewhere nice" is small talk.
- The name, town or job that she has beats any other bare word in the line ("Easy, Pellwick"). It
  doesn't count if it's denied, past or hedged, or in a sentence about something else ("I hate
  Pellwick").
- Once a line has given the name, town or job that she asked for, the rest is read as at any other
  question. So "I'm a dentist and a zookeeper" passes, since she doesn't know that as a job.
- A sentence that answers her ("I live in Oslo") beats a bare word, before or after it. Among bare words
  she takes the first likely one, which is a job that she knows or a word with a capital, and "it's
  Quux" beats "Easy".
- "Retired dentist" means "I'm a retired dentist". "Named after my father" gives no name, and "Aunt
  Odile" is never one.
- "No clue" and "Can't remember" are shrugs at every question.
- She skips a question whose assumptions you've ruled out. She also skips one that your last reply
  answered, unless it gives away something that she knows and that hasn't come up. She never
  skips a check.
- She follows up at most three inventions, and ends by asking for a name that you made up, if
  somebody in your life still has one.
- Her three checks come after her usual questions and follow-ups, and before the Christmas card. Each
  is about a different thing in the story: your town, your job, the name of someone of yours, or
  anything else that you stated about the present and she didn't know. With fewer things, she asks fewer.
- At least one check is about something that you made up, if any qualifies. None is about the name
  for the Christmas card, or what her last question asked or took for granted.
- "Something that you made up" is anything of yours that she didn't know, as for the Christmas card. So
  a yes or a no counts, even if it happens to be true of the real person.
- The seed varies the checks' subjects, their order and which are tricks. Two or more include both kinds.
- A trick assumes a different town, job or name, or the opposite of what you said. Friends and cousins
  are told apart by name, so she asks whether you're glad that you have one, and doesn't swap the name.
- Whatever would accept an assumption falls for a trick. She objects once, with no query, and moves on,
  and none of the reply joins the story. If it didn't answer her, it's a dodge too.
- A challenge to a check is about its detail, and not the existence of whoever it names. It catches a
  trick if she accepts the line, and "What brother?" never does.
- At a check, the right town, job or name counts by itself, and any other needs "You mean" or a
  sentence. Her own, said back by itself, is small talk. "I like living in Pellwick", "I'm from
  Pellwick", "I said Pellwick" and "Conrad is coming" give the right one too.
- "You're wrong", "That's not right" and "That never happened" challenge a check, as "That's a lie" does.
  "I love it, but it's Pellwick" gives only the town, since the answer has her detail in it.
- After "Are you glad that he races?", "I am" and "Very" answer her, and "He doesn't" is a challenge.
- If you take back your challenge to a trick when she has already asked twice, you fall for it.
- A trick that you quit at counts as asked, and draws no objection.
- A line that begins "I meant" or "I meant to say", in any capitals or punctuation, is a correction. Any
  mix of "Sorry", "I'm sorry", "Oops", "Oh", "No" and "dear" may come first. Any other "I meant to ..." is
  a statement. The rest is a second go at the question that you last replied to, and a "that" before a
  sentence makes no difference.
- `help`, `notes` and uncaught lines aren't replies, and her query isn't a question that you can correct.
  After a yes or a no to "Is that right?", a correction is a second go at the question behind it.
- She accepts, queries or objects to a correction by the usual rules, and drops a reply that she's still
  querying. What she has accepted stays, so a correction that goes against it draws an objection. So
  does one that lets pass an assumption that your old reply ruled out.
- Once she accepts a correction, the objection or dodge that your last reply cost no longer counts, and
  the ending doesn't quote it. If she objects, that's one more objection, and the old cost stands.
- A correction is your last word on its question. If it doesn't answer her, it's a dodge, and accepts
  the question or falls for the trick. It can catch a trick, but no trick counts as caught twice.
  It's a dodge even if she objects to it, but no question counts as dodged twice.
- If you take back a correction that she queries, it's used up, and forgives nothing. If she had moved
  on, it's no dodge, and she goes back to the question that was waiting.
- After a correction she repeats the question that was waiting, even if the correction's words would
  answer it. That isn't her second asking. If the correction rules that question out, as "I meant
  dentist, and I'm single" does, she skips it, and that's no dodge.
- You get one correction, whatever comes of it. At another she says "You've had your second go, dear.",
  and before your first reply "You haven't said anything yet, dear.", whatever the rest of the line is.
  She repeats her question, and nothing changes.
- You keep your correction if the rest is missing, uncaught or only small talk, or if she asks which part
  of her gossip it means. Small talk is whatever states nothing, takes nothing for granted and isn't a
  shrug, and includes "I meant every word" and "I meant no harm". You keep it too if some words are lost
  and the rest states nothing.
- You can't be thrown out. Every ride reaches the destination.
- The ending: with three objections she has seen through you. Otherwise, with four questions dodged
  she has learned nothing, with any objection she suspected you, and with none she prefers you to the
  real one. `quit`, or the end of the input, skips to the destination.
- A row of the ending has the past and the present of one subject. It's wrong (x) if anything of yours
  in it conflicts with the real life, or else right (=) if the real life bears any of it out, or else
  made up (+). A different name, home or job in the past is a subject of its own, even if you
  deny it of the present, as "I used to live in Oslo" does. That denial goes beside the real one.
