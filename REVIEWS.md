# Reviews

## 2027-01-09, at 129392f: no bug found

### What I tried, on the built server
- 11,500 random stories of up to 9 quests, with patches and restarts, against a separate exhaustive search. It checked JUMP, REBUILD, ANSWER, CONFIRM, UNDO, RESTORE, FORGET, SHOW and CHECKPOINTS. Another 8,000 ran with a tiny `--effort`, looking for a false `ERR impossible` or a doubt that isn't marked.
- About 30 odd definition files, odd names and numbers, a line cut short, one that's too long, and a stranger.
- Four testers undoing and confirming on one character at once, 100 times, and a second server on the same data.
- Data that's cut short, corrupted, missing, behind a link, or replaced while in use.
- Stories of about 20,000 quests, with the longest names, or a quest with 1,000 options, and a restart with 1 GB of memory full. The slowest reply took 11 s.

I didn't produce `ERR unknown`.

### For the owner to decide
Each of these is deliberate or documented, but could hurt a tester. The first five were seen on the demo story.

1. **UNDO can say OK for a quest that then can't be played,** though playing it again is the ticket's purpose. After `JUMP siege forged-decree seal-fate:sell join-rebels spy:spare` and `CONFIRM`, `UNDO forged-decree` succeeds. `JUMP forged-decree` then gets `ERR impossible`, since the seal has been sold. Should UNDO's reply say so?
2. **UNDO often can't take back an early quest on a late character** (NOTES.md's first question). After `JUMP siege join-rebels spy:spare` and `CONFIRM`, it refuses each of the first six of the seven quests. That includes the side quest `rat-cellar`, whose coins paid for the ferry. Refusing keeps the history legal, as SPEC.md requires, but leaves only REBUILD or undoing the later quests too.
3. **After a patch, RESTORE can be one-way.** Take that character, and restart with `arrival` giving 25 coins. `RESTORE 1` says `saved checkpoint 2`, but `RESTORE 2` gets `ERR outdated`. No command can list or rebuild from that checkpoint, so the old history is out of reach until the patch is reverted. REBUILD would have worked before the RESTORE.
4. **A misspelled SELECT leaves the earlier character selected.** With hero selected, pasting `SELCT minji` and `UNDO rat-cellar` changes hero at once. RESTORE brings it back.
5. **UNDO can leave the last jump's quest out of reach, and doesn't say so.** After `JUMP join-rebels rat-cellar sick-child seal-fate:sell` and `CONFIRM`, `UNDO sick-child` leaves too little reputation for `join-rebels`.
6. **A long story can get a question that has only one real answer.** In a chain of 19,000 quests, every tenth had options a and b, and the next spent a key that only a gives. The jump asked about `q8035`, with b marked `[the search gave up on this one]`. `ANSWER any` gets past such questions. With 1,500 quests, nothing was asked.
7. **Data that's cut short after a crash opens with less in it.** With 100 characters, I killed the server and cut its journal in half. It started with 37, and logged only that it removed 16 incomplete bytes. After a clean stop, the same cut is refused with exit code 4. So copy the folder only after a clean stop.
8. **A very large preview drops the connection with no reply.** That took 20,000 quests that each give 20 different items, with names of about 115 bytes, in a 62 MB file. Five items each worked.
