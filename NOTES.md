# Notes

## Open questions
- **Where do the characters live?** SPEC.md names no game database, so the console keeps its own, and a new character starts with nothing. There's no import, since flags that were set by hand have no legal history.
- **Does "reach a quest" include finishing it?** Here it doesn't. The character is left ready to play it, since that's the quest under test.
- **Can a quest be repeated?** Here it can't. A daily quest has to be written out once for each time that it may be played.

## Rules that must always hold
1. A prepared character can be reproduced by legally replaying its listed quests from its checkpoint.
2. Choices that exclude each other never appear together.
3. Spent items stay spent, and nobody spends what they don't have.
4. A prepared character can play the quest that I named, and has made every choice that I stated.
5. Confirming gives me exactly what I previewed, and its checkpoint takes me back to exactly what I had.
6. A search that gives up says so, never calls the quest impossible, and leaves the character untouched.
7. Where either of two exclusive branches would do, I'm asked.
