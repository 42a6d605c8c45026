# Reviews

## 2027-01-09, at 129392f: no bug found

### What I tried, on the built server
- 11,500 random stories of up to 9 quests, with patches and restarts, against a separate exhaustive search. It checked JUMP, REBUILD, ANSWER, CONFIRM, UNDO, RESTORE, FORGET, SHOW and CHECKPOINTS. Another 8,000 ran with a tiny `--effort`, looking for a false `ERR impossible` or a doubt that isn't marked.
- About 30 odd definition files, odd names and numbers, a line cut short, one that's too long, and a stranger.
- Four testers undoing and confirming on one character at once, 100 times, and a second server on the same data.
- Data that's cut short, corrupted, missing, behind a link, or replaced while in use.
- Stories of about 20,000 quests, with the longest names, or a quest with 1,000 options, and a restart with 1 GB of memory full. The slowest reply took 11 s.

I didn't produce `ERR unknown`.

### For the owner to decide
Each of these is deliberate or documented, but could hurt a tester. The first five were seen on the demo story.

1. **UNDO can say OK for a quest that then can't be played,** though playing it again is the ticket's purpose. After `JUMP siege forged-decree seal-fate:sell join-rebels spy:spare` and `CONFIRM`, `UNDO forged-decree` succeeds. `JUMP forged-decree` then gets `ERR impossible`, since the seal has been sold. Should UNDO's reply say so?
2. **UNDO often can't take back an early quest on a late character** (NOTES.md's first question). After `JUMP siege join-rebels spy:spare` and `CONFIRM`, it refuses each of the first six of the seven quests. That includes the side quest `rat-cellar`, whose coins paid for the ferry. Refusing keeps the history legal, as SPEC.md requires, but leaves only REBUILD or undoing the later quests too.
3. **After a patch, RESTORE can be one-way.** Take that character, and restart with `arrival` giving 25 coins. `RESTORE 1` says `saved checkpoint 2`, but `RESTORE 2` gets `ERR outdated`. No command can list or rebuild from that checkpoint, so the old history is out of reach until the patch is reverted. REBUILD would have worked before the RESTORE.
4. **A misspelled SELECT leaves the earlier character selected.** With hero selected, pasting `SELCT minji` and `UNDO rat-cellar` changes hero at once. RESTORE brings it back.
5. **UNDO can leave the last jump's quest out of reach, and doesn't say so.** After `JUMP join-rebels rat-cellar sick-child seal-fate:sell` and `CONFIRM`, `UNDO sick-child` leaves too little reputation for `join-rebels`.
6. **A long story can get a question that has only one real answer.** In a chain of 19,000 quests, every tenth had options a and b, and the next spent a key that only a gives. The jump asked about `q8035`, with b marked `[the search gave up on this one]`. `ANSWER any` gets past such questions. With 1,500 quests, nothing was asked.
7. **Data that's cut short after a crash opens with less in it.** With 100 characters, I killed the server and cut its journal in half. It started with 37, and logged only that it removed 16 incomplete bytes. After a clean stop, the same cut is refused with exit code 4. So copy the folder only after a clean stop.
8. **A very large preview drops the connection with no reply.** That took 20,000 quests that each give 20 different items, with names of about 115 bytes, in a 62 MB file. Five items each worked.

## 2027-01-09, at d69241e: no bug found

### What I tried, on the built server
I looked where the review above didn't: stories of ordinary size, a failing disk and a busy server.
- 1,370 stories of 20 to 1,500 quests, each built around a known playthrough, most with tight costs and reputation limits, and patched twice. A separate player checked about 9,800 jumps and rebuilds for legality and detours, and most for amounts and losses too, with UNDOs between them. Three rebuilds gave up, and none was called impossible. This wasn't an exhaustive search.
- Daily quests, crafting chains, chapters, reward boxes and large groups that exclude each other, with up to 19,000 quests. At the default `--effort`, the slowest reply on its own took 15 s, and at the highest, about two minutes. Both were a hopeless REBUILD.
- 40 kills and stops while four testers made 29,000 changes. No change that got `OK` was lost.
- Failing writes, syncs and truncations, which gave `ERR down` and `ERR unknown`, and recovery from them.
- 24 hopeless searches at once, also with 512 MB of memory. Another tester's small jump waited 2 s at most. Also a shutdown during a search, a script that closes its end early, and a pause in the middle of a line.
- 29 odd definition files, such as ones with repeated fields or in other encodings, definitions behind a link or in a pipe, and the limits on characters and stated choices.

### For the owner to decide
These are besides the eight above. Each is deliberate or documented, but could hurt a tester. All but the fourth were seen on the demo story.

1. **DELETE can't be taken back, and anyone may use it on any character.** It doesn't ask, removes every checkpoint and isn't logged. If the name is then used again, an old selection falls on the new character: with hero selected on one connection, I deleted, created and prepared hero on another. `UNDO rat-cellar` on the first changed the new hero, with no warning.
2. **A misspelled item or faction in the definitions is accepted.** With `rat-cellar` giving `coins` in place of `coin`, `JUMP siege join-rebels spy:spare` sells the seal to pay for the ferry. With `cuort` in `join-rebels`, the character loses nothing at court. Should startup warn of a name that's used only once?
3. **After `ERR unknown`, looking may mislead.** With syncs and truncations failing, `UNDO rat-cellar` said to look before trying again. SHOW still had all six quests, and there was no new checkpoint. After a kill and a restart, the undo had been applied, with its checkpoint. CONFIRM did the same. If the disk recovered first, SHOW was right.
4. **A small crafting story can make the search give up, and the advice doesn't help.** Take ten quests that give 2 ore, ten that turn 3 ore into a bar, and ten that turn 2 bars into a sword. A quest that spends 4 swords can't be reached, but gets `ERR gave_up` in under a second, even at the highest `--effort`. README.md's advice is to raise that or to jump in stages.
5. **A JUMP to the other side of a choice doesn't suggest REBUILD.** After `JUMP siege join-rebels spy:spare` and `CONFIRM`, `JUMP siege spy:hand-over` says that no legal history has all those choices, and only offers to drop `spy:hand-over`. REBUILD would swap it.
