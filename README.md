# Story jump

Story jump prepares a game character so that a tester can start at any quest. Setting quest flags by hand makes characters that no player could have, and those cause false bugs. This server finds a history that a player really could have played, with its choices, items and reputation, and gives the character that.

The tester names a quest and any story choices that matter. The server asks about the branches that are still open, and shows a preview. Confirming it leaves the character ready to play that quest, and saves a checkpoint to return to.

## Preparing a character

Build the server, and start it on the small story in demo/:

    stet build
    TOKENS=mina:token-of-tester-mina tmp/main --listen 127.0.0.1:7000 --quests demo/quests.json

Then connect with any line-based client in UTF-8, such as `nc 127.0.0.1 7000`, and type the lines that are marked `>`. This session prepares a new character for the siege, on the rebels' side:

    > LOGIN token-of-tester-mina
    OK hello, mina
    > CREATE 홍길동
    OK created 홍길동
    > SELECT 홍길동
    OK selected 홍길동
    > JUMP siege join-rebels
      1 spy:spare  붙잡힌 첩자 (The captured spy)
      2 spy:hand-over  붙잡힌 첩자 (The captured spy)
    ASK which of these exclusive branches? ANSWER a number, or any
    > ANSWER 1
      play arrival  한양 도착 (Arrival in Hanyang)
      play rat-cellar  곳간의 쥐 (Rats in the storehouse)
      play herbs  산삼 캐기 (Digging ginseng)
      play sick-child  아픈 아이 (The sick child)
      play join-rebels  활빈당 가입 (Joining the rebels)
      play ferry  한강 나루 (The Han river ferry)
      play spy:spare  붙잡힌 첩자 (The captured spy)
      item coin 5 (was 0)
      item ginseng 0
      reputation court -20 (was 0)
      reputation rebels 40 (was 0)
      reputation villagers 25 (was 0)
    OK preview: after 7 quests, 홍길동 can play siege; CONFIRM or CANCEL
    > CONFIRM
    OK 홍길동 can play siege; saved checkpoint 1

SHOW now lists that history, and `RESTORE 1` would take the character back to what it had before.

## Before you rely on it

- **DELETE is final.** It doesn't ask first, and it removes the character's checkpoints too. Any tester may change or delete any character.
- **Copy the data folder only after a clean stop,** such as by Ctrl-C or SIGTERM. A journal that's cut short after a crash opens with less in it. The folder is `./data`, unless `--data` names another.
- **Names of items and factions aren't checked for spelling.** If a quest gives `coins` in place of `coin`, that's taken as another item.
- **A search may give up where there's a way.** It says so, and changes nothing. You can confirm a jump to an earlier quest first, or raise `--effort`. Raising it doesn't help once a search's notes reach 64 MB, which even a small crafting story can cause.
- **UNDO is usually refused for a side quest that a jump played on the way,** since a later toll or gate needed it. An UNDO that succeeds may leave the last jump's quest out of reach.
- **The connection isn't encrypted,** so keep it on a trusted network or in a tunnel. `TOKENS` is a comma-separated list of `tester:token`. Make each real token from 16 random bytes.

`--effort N` sets how much work a search does before it gives up. The default of 200000000 usually takes a second or two, though a jump in a story of 20,000 quests can take up to twenty. A REBUILD may do up to about three times a jump's work.

Every character and checkpoint is a whole copy in memory, so checkpoints may fill it before a character has its limit of 100. Roughly 200 to 400 histories of 20,000 quests fit in 1 GB, and fewer if the quests have long names. FORGET and DELETE make room.

## Commands

| Command | What it does |
|-|-|
| `LOGIN token` | Has to come first |
| `QUESTS [word]` | Lists the quests and their options, or those with the word in their name, their title or a `quest:option` name, in any case |
| `CHARACTERS`, `CREATE name`, `DELETE name`, `SELECT name` | Lists, makes, removes and chooses characters |
| `JUMP quest [choice …]` | Looks for a history that leaves the character ready to play the quest, by any of its options unless one is named. The quest and each choice is `quest` or `quest:option` |
| `REBUILD quest [choice …]` | Like JUMP, but it may undo quests, and works on a character that a patch has made outdated. See below |
| `ANSWER number` | Picks a branch at a fork, or which stated choice to drop when they can't all hold. If they clash in several places, each clash is asked about in turn |
| `ANSWER any` | Accepts the search's own pick at this fork and all later ones |
| `CONFIRM`, `CANCEL` | Applies the preview after saving a checkpoint, or two for most rebuilds, or drops it |
| `UNDO quest` | Takes one quest out of the history at once, after saving a checkpoint. The quest is `quest` or `quest:option`. See below |
| `SHOW` | Lists the history, with the checkpoint's place in it, and the items and reputation. It replays the history to check it |
| `CHECKPOINTS`, `RESTORE number`, `FORGET number` | Lists checkpoints, returns to one, or removes one. RESTORE first saves the character as a new checkpoint, unless one already holds it |
| `RESTORE number anyway` | The same, but it also takes a checkpoint that a patch has made outdated. See below |
| `HELP`, `QUIT` | Lists the commands, or ends the connection |

A reply is any number of indented lines, and then one that begins with `OK`, `ASK` or `ERR code:`. src/reply.stet lists the codes.

`ERR gave_up` means that the search stopped without knowing. `ERR impossible` means that no legal history reaches the quest, even with no stated choices. At a fork, it means that none does by that branch, or in a rebuild, that none does without a further swap.

JUMP never undoes anything, so it only considers histories that continue the character's own. Once a character has done a quest, JUMP's `ERR outdated` and `ERR impossible` end `; try REBUILD`. Its question about which choice can go then says `from here`, and suggests REBUILD too, whether or not that would help.

A refused SELECT, JUMP or REBUILD drops any preview or question, and a refused SELECT leaves no character selected.

After `ERR unknown`, the change may have been saved, and you can't tell until a later change succeeds or the server restarts. Until then, SHOW may list what a crash would replace.

## Rebuilding

Use REBUILD to take a character to an earlier quest, to the other side of a choice, or through a patch. It keeps the longest beginning of the history that's legal under today's definitions, and from which the quest and the stated choices can be reached. That may be all of it, or nothing. From there it plans as JUMP does, with today's amounts. This example goes on from the first session:

    > REBUILD siege spy:hand-over
      play spy:hand-over  붙잡힌 첩자 (The captured spy)
      swap spy:spare for spy:hand-over
      item coin 5
      item ginseng 0
      reputation court -10 (was -20)
      reputation rebels 30 (was 40)
      reputation villagers 25
    OK preview: keeping 6 quests and playing 1, 홍길동 can play siege; CONFIRM or CANCEL
    > CONFIRM
    OK 홍길동 can play siege; saved checkpoints 2 (before) and 3 (kept)

An old step is *swapped* if the new history plays its quest another way, or has a step that it excludes or that excludes it. REBUILD swaps nothing if there's such a way from the kept quests, and otherwise each of its swaps is needed. It only asks about branches that need no further swap. If even a new character couldn't meet the request, it gets the same question or `ERR impossible` as that one would.

The preview lists, in this order:
- `undo STEP` for each old step that the new history lacks, and doesn't swap;
- `play STEP` for each quest after the kept ones;
- `swap OLD for NEW` for each swapped step, with the first step that displaces it;
- the items and reputation, with `(was N)` against what the character has now;
- `the search gave up on keeping more`, if it may have undone or swapped more than it had to. Raising `--effort` may help.

CONFIRM saves two checkpoints: exactly what the character had, even if that's outdated, and then the kept quests with today's amounts, which the character is replayed from. If they'd be the same, it saves one. Builds from before REBUILD can't open data that has such a pair.

## Undoing one quest

UNDO takes one step out of the history, so that it can be played again. The others stay, in their order, and the items and reputation become what they'd be had it never been played. There's no preview. It first saves the character as a new checkpoint, so RESTORE brings the quest back. This example uses a new character:

    > CREATE minji
    OK created minji
    > SELECT minji
    OK selected minji
    > JUMP herbs rat-cellar
      play arrival  한양 도착 (Arrival in Hanyang)
      play rat-cellar  곳간의 쥐 (Rats in the storehouse)
      item coin 35 (was 0)
      reputation villagers 5 (was 0)
    OK preview: after 2 quests, minji can play herbs; CONFIRM or CANCEL
    > CONFIRM
    OK minji can play herbs; saved checkpoint 1
    > UNDO arrival
    ERR impossible: without arrival, rat-cellar couldn't have been played; try REBUILD
    > UNDO rat-cellar
      item coin 20 (was 35)
      reputation villagers 0 (was 5)
    OK undid rat-cellar for minji; saved checkpoint 2

A history always has to be legal, so a quest can't be undone while a later one needs it, or needs the items or reputation that it gave. Undo that one first, or use REBUILD. An outdated character gets `ERR outdated`, a quest or option that it hasn't done gets `ERR missing`, and without room for the checkpoint it's `ERR full`. A successful UNDO drops the connection's preview or question, and a refused one keeps it.

The undone step may not be playable at once, as when a later quest has spent what it needs. The UNDO still succeeds, and the line just above its `OK` is then `STEP can't be played now; try JUMP or REBUILD`. That's about the option that was undone, even if the quest has another that's open.

Afterward the character is replayed from its latest checkpoint that still fits its history. If all of those have been forgotten, UNDO saves a blank one too, and says so. Builds from before UNDO can't open data that has either of its checkpoints.

## Restoring after a patch

A character or a checkpoint is *outdated* if today's definitions make its history illegal, or give it other items or reputation. SHOW says when a character is outdated. JUMP and UNDO then refuse it, and REBUILD mends it. Plain RESTORE refuses an outdated checkpoint, but with the word `anyway`, the character gets exactly what the checkpoint holds.

To try that, prepare a new character:

    > CREATE sora
    OK created sora
    > SELECT sora
    OK selected sora
    > JUMP herbs
      play arrival  한양 도착 (Arrival in Hanyang)
      item coin 20 (was 0)
    OK preview: after 1 quest, sora can play herbs; CONFIRM or CANCEL
    > CONFIRM
    OK sora can play herbs; saved checkpoint 1

Stop the server with Ctrl-C, and start it on a story in which `arrival` gives 25 coins:

    sed 's/"coin": 20/"coin": 25/' demo/quests.json > tmp/patched.json
    TOKENS=mina:token-of-tester-mina tmp/main --listen 127.0.0.1:7000 --quests tmp/patched.json

Then connect again. The first RESTORE saves the outdated character as checkpoint 2:

    > LOGIN token-of-tester-mina
    OK hello, mina
    > SELECT sora
    OK selected sora
    > RESTORE 1
    OK sora is back at checkpoint 1; saved checkpoint 2
    > RESTORE 2
    ERR outdated: the quests have changed, and checkpoint 2 no longer replays; try RESTORE 2 anyway
    > RESTORE 2 anyway
      sora is outdated; try REBUILD
    OK sora is back at checkpoint 2

In all else this is an ordinary RESTORE, which saves what it replaces.

## Quest definitions

The file is JSON, `{"quests": [...]}`, and is read at startup. demo/quests.json is a small story. Each quest has an `id`, and may have a `title` and `options`, of which a player takes exactly one. An option has an `id` too. Quests and options can both have these fields, and playing an option meets and applies both sets.

| Field | Example | Meaning |
|-|-|-|
| `after` | `["ferry", "spy:spare"]` | All of these have to be done first |
| `after_any` | `["join-guard", "join-rebels"]` | One of these has to be done first |
| `excludes` | `["join-rebels"]` | These are never in the same history as this, in either order |
| `holds` | `{"jade-seal": 1}` | Items that are needed, and kept |
| `spends`, `gives` | `{"coin": 30}` | Items that are used up, and rewards |
| `min_reputation`, `max_reputation` | `{"court": 10}` | The reputation that's needed to begin |
| `reputation` | `{"court": -20}` | How reputation changes |

An unknown field, a reference to an undefined quest or a repeated id stops the server from starting, with exit code 2 and a message that names it. No setting turns that off.

## What's proved, and what's only tested

A proof covers every story and every input, except a call that panics. The proofs judge a history by the plain rules in src/legality.stet, and they trust Stet's store and network code.

**These things are proved:**
- CONFIRM and UNDO only give a character a legal history, with exactly the items and reputation that it earns. So no quest is played twice, exclusive choices never appear together, and nothing is spent that the character didn't have.
- CONFIRM only applies the plan that was last previewed on that connection, and only if the character hasn't changed since. The character can then play the quest, and has made each stated choice that the tester didn't drop.
- After a CONFIRM, an UNDO or a RESTORE, a checkpoint holds what the character had. No command edits a checkpoint, and a character's history always continues that of the checkpoint that it's replayed from.
- RESTORE gives a character exactly what the checkpoint holds. It only takes an outdated one with `anyway`.
- UNDO takes out just the step that was named, and is refused if the other steps would be illegal without it.
- JUMP, REBUILD and ANSWER never change a character. They only say `ERR impossible` after a search has run to its end and found no way.
- A command changes no character but the selected one, or the one that CREATE or DELETE names. No command runs before a token has been accepted.
- Once the definitions have been decoded and accepted, the server has exactly their quests, options and rules.

**The search is checked on every call,** and isn't proved. Each history that it finds is replayed by the rules before a tester sees it, and it's proved that this check lets no bad one through.

**These things are partly proved,** for the code that plans a jump or a rebuild. It asks a question when a search for another branch finds a way or gives up. It only offers to drop stated choices. Unless a rebuild is marked as having given up, the search found no way to keep one more legal step, or to avoid a swap without making another. It's only tested that the right branches are searched, that all this still holds after a choice is dropped, and that the tester gets the result unchanged.

**These things are only tested:**
- The search finds a history when there is one, unless it gives up, and plays no needless quest. Jumps are compared with an exhaustive search on random stories of up to 24 quests, and rebuilds on stories of up to 20.
- Commands and definitions are parsed correctly, and an unknown field stops the server.
- Each reply says the right thing, including a preview's lines and every warning. A plain model of the console follows two testers through random commands and patches.
- A change is saved whole or not at all, despite crashes, failing disks, full memory and testers who act at once. Data from earlier builds still opens.
- A story of 20,000 quests works, and `--effort` bounds a search's time.

`stet prove --thorough` checks the proofs, and `stet test --thorough --scripts` runs the tests. NOTES.md has the rules that must always hold, and the finer points that this page leaves out.
