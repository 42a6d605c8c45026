# Notes

## Open questions
None.

## Rules that must always hold
A prepared character is one that a JUMP, a REBUILD or an UNDO has changed.

1. A prepared character can be reproduced by legally replaying its listed quests from its checkpoint. If no checkpoint fits the quests that an UNDO leaves, it saves a blank one.
2. Choices that exclude each other never appear together.
3. Spent items stay spent, and nobody spends what they don't have.
4. When I confirm a jump or a rebuild, the character can play the quest that I named, and has made every choice that I stated. No choice is dropped unless I picked it.
5. Confirming gives me exactly what I previewed, and a rebuild's preview names every old step that I'd lose.
6. After a CONFIRM, an UNDO or a RESTORE, a checkpoint holds exactly what I had. Given room to save, I can get back exactly what any checkpoint holds, whatever has been patched since.
7. Only `RESTORE number anyway` can give a character an outdated history, and it says so exactly when it does. Rules 1 to 3 then apply to it no further than to a character that a patch has outdated.
8. A search that gives up says so, never calls the quest impossible, and leaves the character untouched. I'm only told that a jump or a rebuild is impossible when dropping my stated choices couldn't help.
9. Where either of two exclusive branches in my history would do, I'm asked. In a rebuild, a branch that needs a further swap won't do.
10. No one quest that a preview plays can be left out, in whatever order the file lists the options. Without it, the history would be illegal, lose a choice that I stated or answered, or leave no option playable (or not the one that I named).
11. A rebuild undoes and swaps no more than it has to, or says that the search gave up.
12. UNDO takes out no quest but the one that I named, and adds none. If a later step needed that quest, it gets `ERR impossible`, which names the first step that couldn't have been played.
13. A successful UNDO says that its step can't be played now exactly when that's true, for the option that it had.
14. A refused UNDO or RESTORE changes nothing and saves nothing, though after `ERR unknown` the change may have been saved.
15. After a SELECT that failed, for whatever reason, no command falls on the character that I had selected before.
16. The server never runs on definitions with a field that it ignored.

## Other rules
These are the ones that neither SPEC.md nor README.md gives.

### Jumps and questions
- The console keeps its own characters, and a new one starts with nothing. There's no import, since flags that were set by hand have no legal history.
- A history isn't always the shortest, and which one is found can depend on the order of the file. The same request gets the same history, the same swaps and the same clash.
- A stated choice may be one that the character has already made. A character who has made them all and can already play the quest, by any option unless one is named, gets a preview of 0 quests. Confirming that saves a checkpoint of the character as it is.
- Forks are asked about one at a time, in the order of the history, and only for quests that it can't leave out. Branches that can't meet the goal aren't offered. One that the search gave up on is offered, and says so.
- When stated choices can't all hold and dropping a single one would do, each such choice is listed. Otherwise one clash is: a set of stated choices, perhaps just one, with which the quest can't be reached, though it can with any smaller part of the set. Choices are listed once each, in the order stated. An answer drops just that choice, and only gets `ERR impossible` if the quest can't be reached with no stated choices.
- A choice is listed and marked if the search gave up before it knew whether it belongs in the list. So if dropping one choice of a clash might do by itself, but the search couldn't tell, the whole clash is marked.
- If an answer gets `ERR impossible` or `ERR gave_up`, the question stays open. Its reply never ends `; try REBUILD`.

### Rebuilds
- Keeping comes first, even if keeping less would avoid a swap. Later old steps are only played again if they're needed.
- No way from the kept quests makes only some of a rebuild's swaps, but they aren't always the fewest. Where either of two sets of swaps would do, the tester isn't asked, but can state a choice.
- Steps that only compete for an item aren't a swap. So if `herb-market` spends the ginseng that `sick-child` needed, the preview says `undo sick-child`, and REBUILD doesn't try to avoid that.
- If a patch makes a kept step exclude a later old one, that one is swapped for the kept step. The quest to reach isn't played, so it swaps nothing.
- An old step whose option is gone, or whose quest now has options, is swapped by any way to play its quest, and by any step that excludes the whole quest or that the quest's own `excludes` names. One whose quest is gone is just undone.
- After a choice is dropped, what's kept is worked out afresh. An answer at a fork leaves what's kept, and any line about giving up, as they were.

### Checkpoints and UNDO
- A CONFIRM or an UNDO that needs two checkpoints, and hasn't room for both, saves neither.
- RESTORE's checkpoint is an ordinary one, and isn't saved if another holds the same history, items and reputation. If it's needed and there's no room, RESTORE gets `ERR full`, but `ERR missing` and `ERR outdated` come first.
- RESTORE keeps every checkpoint, including later ones. The checkpoint that a character is replayed from, which SHOW names, can't be forgotten.
- UNDO always saves what the character had, even if a checkpoint already holds that. Its refusals come in the order `ERR usage`, `ERR outdated`, `ERR missing`, `ERR impossible` and `ERR full`. Its `ERR outdated` and `ERR impossible` end `; try REBUILD`.
- UNDO only asks that the other steps are still legal, so it may take out a stated choice.
- After an UNDO, a checkpoint fits the character if it holds a beginning of the new history, and isn't outdated. The line that reports a blank one comes after the amounts. A character with no quests left needs none.
- If only a character's checkpoint is outdated, SHOW still says so, but a JUMP or an UNDO works, and leaves it with a good one. Having 0 of something is the same as having none, so renaming an item that's used up outdates nothing.

### Connections
- A preview or a question belongs to its connection. Every line whose first word is SELECT, JUMP or REBUILD, in any case, drops it. Any other refused line keeps it and the selected character, even one that isn't any command, such as `SELCT minji`.
- A refused line's first word begins after anything that can't be seen, such as a byte order mark, or that isn't UTF-8. It may be in full-width letters, and ends at any other character that isn't printable ASCII, so `SELECT민지` is a refused SELECT. A command itself still has to be in ASCII, with spaces or tabs between its words.
- Characters aren't locked. A preview gets `ERR changed` if the character's history, items or reputation have changed since, and that says to JUMP or REBUILD again, whichever made the preview. A character that's back as it was, or a new one of the same name that matches, counts as unchanged.
- A selection is a name, so it also falls on a new character that someone has made under that name.
- A connection is closed if its first line isn't a good LOGIN, or after 8 idle hours.

### Definitions, names and limits
- A quest is played once. A daily quest has to be written out once for each time that it may be played.
- Where a quest and its option both name an item or a faction, costs and rewards add up, and the stricter `holds` or limit applies.
- `holds` is tested before costs are paid, so one item can be both held and spent, and costs are paid before rewards arrive. Items have no cap, and reputation starts at 0 and may go below it.
- Names are case-sensitive, are 1 to 120 bytes, and have no space or colon. Commands may be in any case, and are converted to Unicode's NFC. Names in the definitions have to be in NFC already.
- The JSON library reads `"stet_version": 1` in the definitions as the version of their format, so it isn't an unknown field. Any other value is refused.
- The limits are 20,000 quests, amounts up to 10^12, 10,000 characters, 1,000 stated choices and 64 KB in a line. When memory is nearly full, a change that needs more gets `ERR full`, and a connection that's working on a long history may be dropped.
