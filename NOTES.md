# Notes

## Open questions
None.

## Rules that must always hold
1. A prepared character can be reproduced by legally replaying its listed quests from its checkpoint.
2. Choices that exclude each other never appear together.
3. Spent items stay spent, and nobody spends what they don't have.
4. A prepared character can play the quest that I named, and has made every choice that I stated and didn't drop.
5. Confirming gives me exactly what I previewed, and a checkpoint holds exactly what I had, and takes me back to it, though only `RESTORE number anyway` does if it's outdated.
6. A search that gives up says so, never calls the quest impossible, and leaves the character untouched.
7. Where either of two exclusive branches in my history would do, I'm asked. In a rebuild, a branch that needs a further swap won't do.
8. No one quest that a preview plays can be left out, in whatever order the file lists the options. Without it, the history would be illegal, lose a choice that I stated or answered, or leave no option playable (or not the one that I named).
9. After a SELECT that failed, for whatever reason, no command falls on the character that I had selected before.
10. RESTORE never loses what a character had: afterward, one of its checkpoints holds it.
11. I'm only told that a jump is impossible when dropping my stated choices couldn't help, and no choice is dropped unless I picked it.
12. The server never runs on definitions with a field that it ignored.
13. A rebuild undoes and swaps no more than it has to, or says that the search gave up.
14. A rebuild's preview names every old step that I'd lose.
15. A rebuilt character keeps every rule that a jumped one does.
16. UNDO takes out no quest but the one that I named, and adds none.
17. After an UNDO, a checkpoint holds exactly what I had.
18. A refused UNDO changes nothing and saves nothing.
19. Given room to save, I can get back exactly what any checkpoint holds, whatever has been patched since.
20. Only `RESTORE number anyway` can give a character an outdated history, and it says so exactly when it does. Rules 1 to 3 then apply to it no further than to a character that a patch has outdated.
21. A successful UNDO says that its step can't be played now exactly when that's true, for the option that it had.
22. UNDO is refused when a later step needed the quest. It gets `ERR impossible`, which names the first step that couldn't have been played.
23. UNDO saves a blank checkpoint to replay the remaining quests from when no other fits.

## Other rules
- The console keeps its own characters, and a new one starts with nothing. There's no import, since flags that were set by hand have no legal history.
- Reaching a quest leaves it ready to play, and unfinished.
- A quest is played once. A daily quest has to be written out once for each time that it may be played.
- A history isn't always the shortest, and which one is found can depend on the order of the file. The same request gives the same history.
- A quest with options is reached when any one of them can be played, unless the tester names one. A character who can already play one, and has made the stated choices, gets a preview of 0 quests.
- A stated choice may be one that the character has already made. A jump never undoes anything; only REBUILD, RESTORE and UNDO do.
- REBUILD keeps the longest beginning of the history that's legal today, and from which the quest and the stated choices can be reached. Keeping comes first, even if keeping less would avoid a swap. Later old steps are only played again if they're needed.
- Each swap is needed: no way from the kept quests swaps only some of them. They aren't always the fewest, and where either of two sets of swaps would do, the tester isn't asked, but can state a choice. The same request gets the same swaps.
- Steps that only compete for an item aren't a swap. So if `herb-market` spends the ginseng that `sick-child` needed, the preview says `undo sick-child`, and REBUILD doesn't try to avoid that.
- If a patch makes a kept step exclude a later old one, that one is swapped for the kept step. The quest to reach isn't played, so it swaps nothing.
- An old step whose option is gone, or whose quest now has options, is swapped by any way to play its quest, and by any step that excludes the whole quest or that the quest's own `excludes` names. One whose quest is gone is just undone.
- If a new character couldn't meet a REBUILD's request either, it gets that character's question or `ERR impossible`. After a choice is dropped, what's kept is worked out afresh. An answer at a fork leaves what's kept, and any line about giving up, as they were.
- Confirming a rebuild saves what the character had, and then the kept quests with today's amounts. If those are the same, it saves one checkpoint, as a jump does. Without room for all that it needs, it saves none.
- `; try REBUILD` ends the `ERR outdated` or `ERR impossible` of a JUMP or an UNDO, if the character has done any quest. It isn't added to the reply to an ANSWER.
- Forks are asked about one at a time, in the order of the history, and only for quests that it can't leave out. Branches that can't meet the goal aren't offered. One that the search gave up on is offered, and says so. If it then fails, it gets `ERR impossible` or `ERR gave_up`, and the question stays open.
- When stated choices can't all hold, the tester is asked which one to drop. If dropping a single one would do, each such choice is listed. Otherwise one clash is: a set of stated choices, perhaps just one, with which the quest can't be reached, though it can with any smaller part of the set. The same request gets the same clash. Choices are listed once each, in the order stated.
- An answer drops just that choice, and if that isn't enough, the next question follows. A JUMP, a REBUILD or such an answer only gets `ERR impossible` if the quest can't be reached with no stated choices.
- A choice is listed and marked if the search gave up before it knew whether it belongs in the list. So if dropping one choice of a clash might do by itself, but the search couldn't tell, the whole clash is marked. If the search gives up after an answer, the question stays open.
- A search may give up where there's a way.
- Where a quest and its option both name an item or a faction, costs and rewards add up, and the stricter `holds` or limit applies. `holds` is tested before costs are paid, so one item can be both held and spent.
- A quest's costs are paid before its rewards arrive. Items have no cap, and reputation starts at 0 and may go below it.
- A preview or a question belongs to its connection. Every line whose first word is SELECT, JUMP or REBUILD, in any case, drops it, even if the line is refused. A refused SELECT also leaves nothing selected. Any other refused line keeps both, even one that isn't any command, such as `SELCT minji`.
- A refused line's first word begins after anything that can't be seen, such as a byte order mark, or that isn't UTF-8. It may be in full-width letters, and ends at any other character that isn't printable ASCII, so `SELECT민지` is a refused SELECT. A command itself still has to be in ASCII, with spaces or tabs between its words.
- A preview can't be confirmed if the character's history, items or reputation have changed since. It gets `ERR changed`, which says to JUMP or REBUILD again, whichever made the preview. A character that's back as it was, or a new one of the same name that matches, counts as unchanged. Characters aren't locked, and any tester may change any of them.
- DELETE doesn't ask first. A selection is a name, so it also falls on a new character that someone has made under that name.
- A jump that needs no quests can still be confirmed, which saves a checkpoint of the character as it is.
- RESTORE first saves the character as a new, ordinary checkpoint, even if it's outdated, unless one of its checkpoints already holds the same history, items and reputation. If one is needed and there's no room, it gets `ERR full`, but `ERR missing` and `ERR outdated` come first. A refused RESTORE changes nothing and saves nothing.
- RESTORE keeps every checkpoint, including later ones. The checkpoint that a character is replayed from, which SHOW names, can't be forgotten.
- UNDO always saves what the character had, even if a checkpoint already holds that. Its refusals come in the order `ERR usage`, `ERR outdated`, `ERR missing`, `ERR impossible` and `ERR full`. A successful one drops the connection's preview or question.
- UNDO only asks that the other steps are still legal, in their order. Rule 4 is about the moment of CONFIRM, so an UNDO may take out a stated choice, or leave the last jump's quest out of reach.
- After an UNDO, a character is replayed from the latest of its checkpoints that holds a beginning of its new history, and isn't outdated. If it has to save a blank one, it says so in a line after the amounts. Without room for both, it saves neither. A character with no quests left needs none.
- If the definitions change so that a saved history is illegal or gives other items or reputation, it's outdated. SHOW says so, JUMP and UNDO refuse that character though REBUILD doesn't, and RESTORE refuses that checkpoint without `anyway`. An earlier checkpoint that still replays can be restored. Having 0 of something is the same as having none, so renaming an item that's used up changes nothing. If only a character's checkpoint is outdated, SHOW still says so, but a JUMP or an UNDO works, and leaves it with a good one.
- Names are case-sensitive, are 1 to 120 bytes, and have no space or colon. Commands may be in any case, and are converted to Unicode's NFC. Names in the definitions have to be in NFC already.
- The JSON library reads `"stet_version": 1` in the definitions as the version of their format, so it isn't an unknown field. Any other value is refused.
- The limits are 20,000 quests, amounts up to 10^12, 10,000 characters, 100 checkpoints for each, 1,000 stated choices and 64 KB in a line. A search also gives up once its notes take 64 MB, whatever `--effort` is. Checkpoints may fill the memory before their count reaches its limit. When it's nearly full, a change that needs more gets `ERR full`, and a connection that's working on a long history may be dropped.
- A connection is closed if its first line isn't a good LOGIN, or after 8 idle hours.
