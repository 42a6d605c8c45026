# Story jump

A TCP console that prepares a test character for any quest. A tester names the quest and any story choices that matter. The server searches the quest definitions for a legal history, asks wherever exclusive branches would both do, and previews the resulting items and reputation. Confirming applies them, and saves a checkpoint to return to.

## Running it

    stet build
    TOKENS=mina:token-of-tester-mina tmp/main --listen 127.0.0.1:7000 --quests demo/quests.json

`TOKENS` is a comma-separated list of `tester:token`. Make real tokens from 16 random bytes. The connection isn't encrypted, so keep it on a trusted network or in a tunnel. Characters are saved in `./data`, or the folder that `--data` names. `--effort N` sets how much work a search does before it gives up. The default, 200000000, is a second or two.

Connect with any line-based client in UTF-8, such as `nc 127.0.0.1 7000`. The tester types the lines that are marked `>`:

    > LOGIN token-of-tester-mina
    OK hello, mina
    > CREATE 홍길동
    OK created 홍길동
    > SELECT 홍길동
    OK selected 홍길동
    > JUMP siege join-rebels
      1 spy:spare  붙잡힌 첩자 (The captured spy)
      2 spy:hand-over  붙잡힌 첩자 (The captured spy)
    ASK which of these exclusive branches? ANSWER a number, or any
    > ANSWER 1
      play arrival  한양 도착 (Arrival in Hanyang)
      play rat-cellar  곳간의 쥐 (Rats in the storehouse)
      play herbs  산삼 캐기 (Digging ginseng)
      play sick-child  아픈 아이 (The sick child)
      play join-rebels  활빈당 가입 (Joining the rebels)
      play ferry  한강 나루 (The Han river ferry)
      play spy:spare  붙잡힌 첩자 (The captured spy)
      item coin 5 (was 0)
      item ginseng 0
      reputation court -20 (was 0)
      reputation rebels 40 (was 0)
      reputation villagers 25 (was 0)
    OK preview: after 7 quests, 홍길동 can play siege; CONFIRM or CANCEL
    > CONFIRM
    OK 홍길동 can play siege; saved checkpoint 1
    > RESTORE 1
    OK 홍길동 is back at checkpoint 1

## Commands

| Command | What it does |
|-|-|
| `LOGIN token` | Has to come first |
| `QUESTS [word]` | Lists the quests and their options, or those that contain the word |
| `CHARACTERS`, `CREATE name`, `DELETE name`, `SELECT name` | Lists, makes, removes and chooses characters |
| `JUMP quest [choice …]` | Looks for a history that leaves the character ready to play the quest, by any of its options unless one is named. The quest and each choice is `quest` or `quest:option` |
| `ANSWER number` | Picks a branch at a fork, or which stated choice to drop when they can't all hold |
| `ANSWER any` | Accepts the search's own pick at this fork and all later ones |
| `CONFIRM`, `CANCEL` | Applies the preview after saving a checkpoint, or drops it |
| `SHOW` | Lists the history, with the checkpoint's place in it, and the items and reputation. It replays the history to check it |
| `CHECKPOINTS`, `RESTORE number`, `FORGET number` | Lists checkpoints, returns to one, or removes one |
| `HELP`, `QUIT` | |

A reply is any number of indented lines, and then one that begins with `OK`, `ASK` or `ERR code:`. src/reply.stet lists the codes. `ERR impossible` means that there's no legal history, and `ERR gave_up` that the search stopped without knowing. A refused SELECT or JUMP drops any preview or question, and a refused SELECT leaves no character selected.

## Quest definitions

The file is JSON, `{"quests": [...]}`, and is read at startup. demo/quests.json is a small story. Each quest has an `id`, and may have a `title` and `options`, of which a player takes exactly one. An option has an `id` too. Quests and options can both have these fields, and playing an option meets and applies both sets.

| Field | Example | Meaning |
|-|-|-|
| `after` | `["ferry", "spy:spare"]` | All of these have to be done first |
| `after_any` | `["join-guard", "join-rebels"]` | One of these has to be done first |
| `excludes` | `["join-rebels"]` | These are never in the same history as this, in either order |
| `holds` | `{"jade-seal": 1}` | Items that are needed, and kept |
| `spends`, `gives` | `{"coin": 30}` | Items that are used up, and rewards |
| `min_reputation`, `max_reputation` | `{"court": 10}` | The reputation that's needed to begin |
| `reputation` | `{"court": -20}` | How reputation changes |

An unknown field, a reference to an undefined quest or a repeated id stops the server from starting, with exit code 2.

## What's proved, and what isn't

**Proved,** against the plain definition of a legal history in src/legality.stet:
- Replaying accepts exactly the legal histories, and its items and reputation are exactly the sum of the quests' rewards and costs.
- A legal history never repeats a quest, never has two choices that exclude each other, and never spends more of an item than it was given.
- Saving a confirmed plan gives the character exactly the plan's result, only if it's still as the plan found it, and adds a checkpoint of what it had. Restoring gives it exactly what the checkpoint holds, and only if that's legal under today's definitions. Neither touches another character or an existing checkpoint.
- Only CREATE, DELETE, CONFIRM, RESTORE and FORGET write to the store, so a search never changes a character.
- JUMP only answers that a quest is impossible when the search said so, and not when it gave up.
- A jump to a quest with several options plans no quests and asks nothing if the character isn't outdated, can already play one of them and has made the stated choices.
- No command runs before a token has been accepted.

**Checked on every call:** the search isn't trusted. Each history that it finds is replayed before it's shown, and has to be legal, include the stated choices and leave the quest playable. That this check lets nothing else through is proved. The store also refuses any change that edits a checkpoint, or leaves a character whose history doesn't continue its checkpoint's.

**Only tested:**
- That the search finds a history when there is one, is right when it says there's none, keeps no quest that could be left out, and asks at every open fork. These are compared with an exhaustive search on small random stories.
- Reading the definitions, parsing commands, what a refused line drops, passing a tester's answers and preview on to the right character, and the text of replies.
- Crashes, a full disk, testers who act at once, and a story of 20,000 quests (test/run.py).
