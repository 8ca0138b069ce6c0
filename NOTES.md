# Notes

## Open questions about the spec
- **Can she be wrong?** If her questions assumed only what she knows, a challenge could never work.
  So some rest on Cousin Maud's gossip, which she doesn't count as knowledge. Those name Maud.
- **When does she query, and when does she just accept?** She queries news that a reply takes for
  granted ("my llama spits"), and accepts news that it states ("I have a llama").
- **Does letting an assumption pass count as "your earlier words"?** Yes, since the spec says that
  even a denial accepts it.
- **Can you be thrown out?** No. Every ride reaches the destination, and objections change the ending.

## Rules that must always hold
1. Saying no to her question still commits me to what it takes for granted, unless I challenge
   that part.
2. She objects only when I contradict what she knows or what I've said, and then she always does.
3. Once she has accepted something, it stays true for the rest of the ride.
4. The story that she has accepted never contradicts itself, or what she knows.
5. What she knows is true of the real person, and the clues come before the questions that test them.
6. A line that the game can't read costs me nothing.
7. At the destination I see all of the real life, beside all of the one that I made up.
