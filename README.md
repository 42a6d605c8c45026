# Story jump

A TCP console that prepares a test character for any quest. A tester names the quest and any story choices that matter. The server searches the quest definitions for a legal history, asks wherever exclusive branches would both do, and previews the resulting items and reputation. Confirming applies them, and saves a checkpoint to return to. A character can also be rebuilt, for an earlier quest, the other side of a choice or a patched story, keeping as much of its history as it can, or have a single quest undone.

## Running it

    stet build
    TOKENS=mina:token-of-tester-mina tmp/main --listen 127.0.0.1:7000 --quests demo/quests.json

`TOKENS` is a comma-separated list of `tester:token`. Make real tokens from 16 random bytes. The connection isn't encrypted, so keep it on a trusted network or in a tunnel. Characters are saved in `./data`, or the folder that `--data` names. `--effort N` sets how much work a search does before it gives up. The default, 200000000, is usually a second or two, though a jump in a story of 20,000 quests can take up to twenty. A REBUILD may do up to about three times a jump's work. A search may give up where there's a way. If it does, jump in stages, confirming a jump to an earlier quest first, or raise `--effort`.

Every character and checkpoint is a whole copy in memory, so checkpoints may fill it before a character has its limit of 100. Roughly 200 to 400 histories of 20,000 quests fit in 1 GB, and the longer the quests' names, the fewer. FORGET and DELETE make room.

Connect with any line-based client in UTF-8, such as `nc 127.0.0.1 7000`. The tester types the lines that are marked `>`:

    > LOGIN token-of-tester-mina
    OK hello, mina
    > CREATE 홍길동
    OK created 홍길동
    > SELECT 홍길동
    OK selected 홍길동
    > JUMP siege join-rebels
      1 spy:spare  붙잡힌 첩자 (The captured spy)
      2 spy:hand-over  붙잡힌 첩자 (The captured spy)
    ASK which of these exclusive branches? ANSWER a number, or any
    > ANSWER 1
      play arrival  한양 도착 (Arrival in Hanyang)
      play rat-cellar  곳간의 쥐 (Rats in the storehouse)
      play herbs  산삼 캐기 (Digging ginseng)
      play sick-child  아픈 아이 (The sick child)
      play join-rebels  활빈당 가입 (Joining the rebels)
      play ferry  한강 나루 (The Han river ferry)
      play spy:spare  붙잡힌 첩자 (The captured spy)
      item coin 5 (was 0)
      item ginseng 0
      reputation court -20 (was 0)
      reputation rebels 40 (was 0)
      reputation villagers 25 (was 0)
    OK preview: after 7 quests, 홍길동 can play siege; CONFIRM or CANCEL
    > CONFIRM
    OK 홍길동 can play siege; saved checkpoint 1
    > RESTORE 1
    OK 홍길동 is back at checkpoint 1; saved checkpoint 2
    > RESTORE 2
    OK 홍길동 is back at checkpoint 2
    > REBUILD siege spy:hand-over
      play spy:hand-over  붙잡힌 첩자 (The captured spy)
      swap spy:spare for spy:hand-over
      item coin 5
      item ginseng 0
      reputation court -10 (was -20)
      reputation rebels 30 (was 40)
      reputation villagers 25
    OK preview: keeping 6 quests and playing 1, 홍길동 can play siege; CONFIRM or CANCEL
    > CONFIRM
    OK 홍길동 can play siege; saved checkpoints 3 (before) and 4 (kept)

## Commands

| Command | What it does |
|-|-|
| `LOGIN token` | Has to come first |
| `QUESTS [word]` | Lists the quests and their options, or those with the word in their name, their title or a `quest:option` name, in any case |
| `CHARACTERS`, `CREATE name`, `DELETE name`, `SELECT name` | Lists, makes, removes and chooses characters |
| `JUMP quest [choice …]` | Looks for a history that leaves the character ready to play the quest, by any of its options unless one is named. The quest and each choice is `quest` or `quest:option` |
| `REBUILD quest [choice …]` | Like JUMP, but it may undo quests, and works on a character that a patch has made outdated. See below |
| `ANSWER number` | Picks a branch at a fork, or which stated choice to drop when they can't all hold. If they clash in several places, each clash is asked about in turn |
| `ANSWER any` | Accepts the search's own pick at this fork and all later ones |
| `CONFIRM`, `CANCEL` | Applies the preview after saving a checkpoint, or two for most rebuilds, or drops it |
| `UNDO quest` | Takes one quest out of the history at once, after saving a checkpoint. The quest is `quest` or `quest:option`. See below |
| `SHOW` | Lists the history, with the checkpoint's place in it, and the items and reputation. It replays the history to check it |
| `CHECKPOINTS`, `RESTORE number`, `FORGET number` | Lists checkpoints, returns to one, or removes one. RESTORE first saves the character as a new checkpoint, unless one already holds it |
| `RESTORE number anyway` | The same, but it also takes a checkpoint that a patch has made outdated. See below |
| `HELP`, `QUIT` | |

A reply is any number of indented lines, and then one that begins with `OK`, `ASK` or `ERR code:`. src/reply.stet lists the codes. `ERR impossible` means that no legal history reaches the quest (for a JUMP, from what the character has done), even with no stated choices, or at a fork, that none does by that branch (in a rebuild, with no further swap). For an UNDO, it means that a later quest needed that one. `ERR gave_up` means that the search stopped without knowing. A refused SELECT, JUMP or REBUILD drops any preview or question, and a refused SELECT leaves no character selected. JUMP never undoes anything, so once a character has done a quest, its `ERR outdated` and `ERR impossible` end `; try REBUILD`. Its question about which choice can go then says `from here`, and suggests REBUILD too, whether or not that would help.

After `ERR unknown`, the change may have been saved, and you can't tell until a later change succeeds or the server restarts. Until then, SHOW may list what a crash would replace.

## Rebuilding

REBUILD keeps the longest beginning of the history that's legal under today's definitions, and from which the quest and the stated choices can be reached. That may be all of it, or nothing. From there it plans as JUMP does, with today's amounts.

An old step is *swapped* if the new history plays its quest another way, or has a step that it excludes or that excludes it. REBUILD swaps nothing if there's such a way from the kept quests, and otherwise each of its swaps is needed. It only asks about branches that need no further swap. If even a new character couldn't meet the request, it gets the same question or `ERR impossible` as that one would.

The preview lists, in this order:
- `undo STEP` for each old step that the new history lacks, and doesn't swap;
- `play STEP` for each quest after the kept ones;
- `swap OLD for NEW` for each swapped step, with the first step that displaces it;
- the items and reputation, with `(was N)` against what the character has now;
- `the search gave up on keeping more`, if it may have undone or swapped more than it had to. Raising `--effort` may help.

CONFIRM saves two checkpoints: exactly what the character had, even if that's outdated, and then the kept quests with today's amounts, which the character is replayed from. If they'd be the same, it saves one. Builds from before REBUILD can't open data that has such a pair.

## Restoring after a patch

A checkpoint is *outdated* if today's definitions make its history illegal, or give it other items or reputation. Plain RESTORE refuses it. With the word `anyway`, in any case, the character gets exactly what the checkpoint holds:

    > RESTORE 2
    ERR outdated: the quests have changed, and checkpoint 2 no longer replays; try RESTORE 2 anyway
    > RESTORE 2 anyway
      홍길동 is outdated; try REBUILD
    OK 홍길동 is back at checkpoint 2

It's then like any character that a patch has outdated: SHOW says so, JUMP and UNDO refuse it, and REBUILD mends it. In all else this is an ordinary RESTORE, which saves what it replaces.

## Undoing one quest

UNDO takes one step out of the history, so that it can be played again. The others stay, in their order, and the items and reputation become what they'd be had it never been played. There's no preview. It first saves the character as a new checkpoint, so RESTORE brings the quest back. Here it follows the session above:

    > UNDO spy
      item coin 5
      item ginseng 0
      reputation court -20 (was -10)
      reputation rebels 30
      reputation villagers 25
    OK undid spy:hand-over for 홍길동; saved checkpoint 5
    > UNDO rat-cellar
    ERR impossible: without rat-cellar, ferry couldn't have been played; try REBUILD

A history always has to be legal, so a quest can't be undone while a later one needs it, or needs the items or reputation that it gave. Undo that one first, or use REBUILD. An outdated character gets `ERR outdated`, a quest or option that it hasn't done gets `ERR missing`, and without room for the checkpoint it's `ERR full`. A successful UNDO drops the connection's preview or question, and a refused one keeps it.

The undone step may not be playable at once, as when a later quest has spent what it needs. The UNDO still succeeds, and the line just above its `OK` is then `STEP can't be played now; try JUMP or REBUILD`. That's about the option that was undone, even if the quest has another that's open.

Afterward the character is replayed from its latest checkpoint that still fits its history. If all of those have been forgotten, UNDO saves a blank one too, and says so. Builds from before UNDO can't open data that has either of its checkpoints.

## Quest definitions

The file is JSON, `{"quests": [...]}`, and is read at startup. demo/quests.json is a small story. Each quest has an `id`, and may have a `title` and `options`, of which a player takes exactly one. An option has an `id` too. Quests and options can both have these fields, and playing an option meets and applies both sets.

| Field | Example | Meaning |
|-|-|-|
| `after` | `["ferry", "spy:spare"]` | All of these have to be done first |
| `after_any` | `["join-guard", "join-rebels"]` | One of these has to be done first |
| `excludes` | `["join-rebels"]` | These are never in the same history as this, in either order |
| `holds` | `{"jade-seal": 1}` | Items that are needed, and kept |
| `spends`, `gives` | `{"coin": 30}` | Items that are used up, and rewards |
| `min_reputation`, `max_reputation` | `{"court": 10}` | The reputation that's needed to begin |
| `reputation` | `{"court": -20}` | How reputation changes |

An unknown field, a reference to an undefined quest or a repeated id stops the server from starting, with exit code 2 and a message that names it. No setting turns that off.

## What's proved, and what isn't

The numbers are those of the rules in NOTES.md. Most of the proofs are about calls that don't panic, and they share these gaps:
- **Saving.** What a command does to a character is proved. Handing that change to the store is only tested, and the store and the network code are trusted. Where a refusal is said to change nothing, `ERR unknown` is the exception: the change may have been saved.
- **Searching.** "Ruled out" means that a search finished and found no way. That there really is none is only tested.
- **Questions and rebuilds.** The rules on what's asked, on detours, and on how much a rebuild keeps and swaps are proved for the planner, the part that works out a preview or a question. That the tester gets the planner's answer unchanged is only tested, and so is that those rules still hold after a choice is dropped.
- **Wording.** The text of every reply is only tested. That includes a preview's lines, a question's numbers, the marks that say that a search gave up, and the checkpoints' descriptions.

**Proved,** against the plain definition of a legal history in src/legality.stet:
- **The definitions (1 to 3).** If the file is accepted, the server has exactly its quests and options, and each option has its own fields and its quest's. src/quest_file_meaning.stet says how they combine. Decoding the JSON, and which files are accepted, are only tested, and so is rule 12. The compiler checks that reading the file can't use the environment.
- **Legal histories (1 to 3).** Replaying accepts exactly the legal histories, and its items and reputation are exactly the sum of the quests' rewards and costs. A legal history never repeats a quest, never has two choices that exclude each other, and never spends more of an item than it was given.
- **Checkpoints (1).** No command edits a checkpoint. After every command, each character's history continues that of its checkpoint, and no checkpoint has outlived its character, provided that this held before, as it does in a new store. The store also checks both at each change.
- **The goal (4).** A JUMP or a REBUILD is planned for the selected character, and for the quest and choices that were typed. A JUMP undoes nothing. An answer keeps the character, the quest and the choices, apart from the one that it adds or drops. `ANSWER any` previews the open question's own plan.
- **Confirming (5).** CONFIRM can only apply the plan that the connection was last shown, to the character that it was shown for. That character gets exactly the plan's result, only if it's still as the plan found it, with a checkpoint of what it had, and one of what a rebuild kept if that's different. Without room for those, nothing changes.
- **Restoring (5, 10 and 19).** RESTORE gives a character exactly what the checkpoint holds, and afterward one of its checkpoints holds the history, items and reputation that it had. It saves a new one only if none did. It's refused as outdated exactly when the checkpoint is, and the command didn't say `anyway`. Otherwise a checkpoint that's there is only refused if the character has to be saved and already has 100, or the store can't save the change. A refused one changes nothing.
- **Outdated histories (20).** A CONFIRM, an UNDO or a plain RESTORE that succeeds never leaves its character outdated. `RESTORE number anyway` works out correctly whether it has. That its reply then says so is only tested.
- **Other characters (1 and 5).** CREATE, DELETE, CONFIRM, UNDO, RESTORE and FORGET leave every other character and its checkpoints alone. Of the character's own checkpoints, CONFIRM and UNDO only add one or two, RESTORE adds at most one, FORGET only removes the one named, and DELETE removes them all. A new character has nothing. No other command writes to the store, so a search never changes a character.
- **Giving up (6).** JUMP, REBUILD and ANSWER only say `ERR impossible`, or ask which choice to drop, when the search ruled out that very goal. It only does so after trying every option of the quest without running out of effort. If a jump's search for the goal gives up, the planner says so.
- **Choices that clash (11).** A JUMP or a REBUILD only gets `ERR impossible` when the search ruled out the quest even with no stated choices, and for a REBUILD, even for a new character. The same goes for an answer that drops a choice. A question lists at least one choice, and only stated ones. It lists either every choice that it might be enough to drop, or a set that was ruled out together. A listed choice counts as in doubt unless the search found a way with all of the other listed ones. An answer drops just the choice that was picked. Which of the two lists is used, and its order, are only tested.
- **Forks (7).** If a search for another branch finds a way or gives up, there's a question and not a preview, and a branch is only remembered as a dead end when a search has ruled it out. That the right branches are searched for is only tested.
- **Detours (8).** A jump to a quest with several options plans no quests and asks nothing if the character isn't outdated, can already play one of them and has made the stated choices. The rest of rule 8 is only tested.
- **Refused lines (9).** A refused line whose first word is SELECT leaves nothing selected and nothing to confirm, and only a SELECT chooses a character. JUMP, REBUILD, CONFIRM, UNDO, SHOW, CHECKPOINTS, RESTORE and FORGET only fall on the selected one. Finding a line's first word is only tested.
- **What a rebuild keeps (13).** It keeps a beginning of the old history, with the amounts that today's definitions give. Unless it's marked as having given up, it couldn't keep one more step: that step would be illegal, or the search ruled out the goal from there. The search also ruled out avoiding any swap without making a new one. An answer at a fork changes neither what's kept nor that mark.
- **What a rebuild loses (14).** Comparing two histories finds exactly the old steps that the new one lacks, in the old order, each with the first step that displaces it, if there is one. That a preview makes that comparison, and shows all of it, is only tested.
- **Rebuilt characters (15).** A rebuild's plan goes through the same check as a jump's, and the claims on legal histories, checkpoints and confirming cover it too.
- **Undoing (1, 16, 17, 21 and 23).** UNDO takes out just the step that was typed, adds none, and keeps the others in their order. They're legal, and the items and reputation are exactly what they give. A new checkpoint holds exactly what the character had. Any quests that are left can be replayed from a checkpoint that isn't outdated, and UNDO only saves a second one if no other would do. That it picks the latest one that fits is only tested. It works out correctly whether the undone step can be played next. That its reply then says so is only tested.
- **Refusing an UNDO (18 and 22).** It's refused if the other steps would be illegal without that one. That the reply names the first of them is only tested. A refused UNDO changes nothing, and keeps the preview or question, which a successful one drops. If the character isn't outdated, has done the step and would be legal without it, UNDO is only refused when there's no room for two checkpoints, or the store can't save the change. Room for one is enough if an earlier checkpoint fits what's left, but that's only proved for a character that has a blank one.
- No command runs before a token has been accepted.

**Checked on every call:** the search isn't trusted. Each history that it finds is replayed before it's shown, and has to be legal, include the stated choices and leave the quest playable. In a rebuild, it also can't swap any old step but those that were settled on before the first fork. That this check lets nothing else through is proved, and so is that nothing is confirmed without it.

**Only tested,** besides what's named above:
- That the search finds a history when there is one, keeps no quest that could be left out, and asks at every open fork, with just the answers that work. Each question of a jump is compared with an exhaustive search, on random stories of up to 24 quests and five options, which are read from their files. On stories of up to 100 quests, it's only compared with one known way through.
- That a rebuild keeps the most that it can, swaps only what it has to, plays no needless quest and offers just the branches that need no further swap. That's compared with an exhaustive search from each beginning of the history, on random stories of up to 20 quests with random patches.
- Parsing commands, and what QUESTS finds. A plain model of the console follows two testers through random commands and patches, and replays what each preview lists.
- Crashes, a full or failing disk, the advice after `ERR unknown`, full memory, testers who act at once, data that an earlier build saved, and a story of 20,000 quests (test/run.py).
- That `--effort` bounds a search's time, on stories with very long lists, with 1,000 choices that clash, and in a rebuild with 5,000 swaps in doubt (test/effort.py).
