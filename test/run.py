#!/usr/bin/env python3
"""Runs the built server at full size, and replays what it prepares with rules written here."""
import json, os, random, shutil, tarfile, time
from collections import Counter
from concurrent.futures import ThreadPoolExecutor
from contextlib import contextmanager
from functools import cache

from console import Tester, kill, launch, launch_on_text, run_all, start, stop

MAX_QUESTS = 20_000
GAVE_UP = "the search gave up on keeping more".split()
HERE = os.path.dirname(os.path.abspath(__file__))


def quest_id(number):
    return f"{'임무' * 18}{number}"


LAST_QUEST = quest_id(MAX_QUESTS - 1)


def long_story():
    """A main story with side quests, whose requirements suit one random way to play it."""
    rng, factions = random.Random(1), ["조정", "활빈당", "백성", "승려", "상인"]
    quests, chapter, coins, standing = [], None, 0, Counter()
    for number in range(MAX_QUESTS):
        quest = {"id": quest_id(number), "title": "제목", "after": [chapter] if chapter else []}
        faction, other = rng.sample(factions, 2)
        roll = rng.random()
        if roll < 0.15 and coins > 0:
            quest["spends"] = {"엽전": rng.randint(1, min(coins, 200))}
            coins -= quest["spends"]["엽전"]
        elif roll < 0.6:
            quest["gives"] = {"엽전": rng.randint(1, 50)}
            coins += quest["gives"]["엽전"]
        elif roll < 0.7:
            quest["min_reputation"] = {faction: standing[faction] - abs(standing[faction]) // 4}
        elif roll < 0.8:
            quest["options"] = [{"id": "a", "reputation": {faction: 10, other: -10}},
                                {"id": "b", "reputation": {faction: -10, other: 10}}]
            standing.update(rng.choice(quest["options"])["reputation"])
        else:
            quest["reputation"] = {faction: 10}
            standing[faction] += 10
        if rng.random() < 0.7:
            chapter = quest["id"]
        quests.append(quest)
    return quests


def check_sheet(quests, lines, target):
    """Replays a reply to SHOW or JUMP, and then the quest that it was meant to reach."""
    by_id = {quest["id"]: quest for quest in quests}
    done, items, standing = set(), Counter(), Counter()

    def check_ready(quest):
        assert quest["id"] not in done and done.issuperset(quest["after"])
        assert all(items[item] >= n for item, n in quest.get("spends", {}).items())
        assert all(standing[name] >= n for name, n in quest.get("min_reputation", {}).items())

    for step in (words[1] for words in lines if words[0] in ("play", "done")):
        name, _, choice = step.partition(":")
        quest = by_id[name]
        check_ready(quest)
        done.add(name)
        items.subtract(quest.get("spends", {}))
        items.update(quest.get("gives", {}))
        standing.update(quest.get("reputation", {}))
        if "options" in quest:
            standing.update({each["id"]: each for each in quest["options"]}[choice]["reputation"])
    check_ready(by_id[target])
    for kind, totals in (("item", items), ("reputation", standing)):
        assert {words[1]: int(words[2]) for words in lines if words[0] == kind} == dict(totals)


def prepare_for_last_quest(quests):
    """Takes 홍길동 to the end of the long story, and fills its 100 checkpoints. Returns what SHOW
    listed after the first jump, when it was replayed from checkpoint 1."""
    tester = Tester("홍길동")
    tester.expect(f"JUMP {LAST_QUEST}", "ASK")
    tester.expect("ANSWER 2", "ASK")
    check_sheet(quests, tester.expect("ANSWER any", "OK preview"), LAST_QUEST)
    tester.expect("CONFIRM", "OK")
    sheet = tester.expect("SHOW", "OK")
    check_sheet(quests, sheet, LAST_QUEST)

    for _ in range(99):
        tester.expect(f"JUMP {LAST_QUEST}", "OK preview: after 0 quests")
        tester.expect("CONFIRM", "OK")
    tester.expect("CHECKPOINTS", "OK 100 checkpoints")
    return sheet


def check_restored(shown, number, sheet):
    """SHOW lists the same as `sheet`, but for the checkpoint's line."""
    shown.remove(["checkpoint", str(number)])
    assert shown == sheet[1:]


def test_largest_story():
    quests = long_story()
    server = start(quests)
    assert len(Tester("홍길동").expect("QUESTS", "OK")) == MAX_QUESTS
    stop(server)
    assert launch(quests + [{"id": "one-too-many"}]).wait() == 2


def test_long_jumps_survive_a_kill():
    """One tester fills a character's checkpoints, and then twenty jump at once."""
    quests = long_story()
    server = start(quests, "--data", "killed")
    sheet = prepare_for_last_quest(quests)

    def prepare_another(number):
        other, goal = Tester(f"hero{number}"), quest_id(1000 + 900 * number)
        other.expect(f"JUMP {goal}", "ASK")
        other.expect("ANSWER any", "OK preview")
        other.expect("CONFIRM", "OK")
        check_sheet(quests, other.expect("SHOW", "OK"), goal)

    with ThreadPoolExecutor(20) as pool:
        list(pool.map(prepare_another, range(20)))

    kill(server)
    server = start(quests, "--data", "killed")
    tester = Tester("홍길동")
    tester.expect("RESTORE 100", "OK 홍길동 is back at checkpoint 100\n")
    check_restored(tester.expect("SHOW", "OK"), 100, sheet)
    stop(server)


@cache
def save_unpatched():
    """Prepares 홍길동 just once, in the folder `unpatched`, since that takes a while."""
    quests = long_story()
    server = start(quests, "--data", "unpatched")
    sheet = prepare_for_last_quest(quests)
    stop(server)
    return sheet


@contextmanager
def patched_long_story():
    """A patch has changed a reward under 홍길동. Yields a tester, the quests, and the old sheet."""
    sheet, quests = save_unpatched(), long_story()
    played = next(words[1] for words in sheet if words[0] == "done").partition(":")[0]
    next(quest for quest in quests if quest["id"] == played)["gives"] = {"산삼": 1}
    shutil.copytree("unpatched", "patched")
    server = start(quests, "--data", "patched")
    yield Tester("홍길동"), quests, sheet
    stop(server)
    shutil.rmtree("patched")


def preview_other_side(tester, sheet):
    """Previews a rebuild on the other side of the sheet's hundredth fork."""
    early = [words[1] for words in sheet if ":" in words[1]][99]
    other_side = early[:-1] + {"a": "b", "b": "a"}[early[-1]]
    preview = tester.expect(f"REBUILD {LAST_QUEST} {other_side}", ("OK preview", "ASK which"))
    if tester.status.startswith("ASK"):
        preview = tester.expect("ANSWER any", "OK preview")
    assert ["swap", early, "for", other_side] in preview and GAVE_UP not in preview


def test_patch_outdates_a_long_history():
    with patched_long_story() as (tester, _, _):
        for command in ("SHOW", f"JUMP {LAST_QUEST}", "RESTORE 2"):
            tester.expect(command, "ERR outdated")


def test_rebuild_after_a_patch():
    """It can be confirmed once there's room for two checkpoints."""
    with patched_long_story() as (tester, quests, sheet):
        preview_other_side(tester, sheet)
        for number in (98, 99):
            tester.expect("CONFIRM", "ERR full")
            tester.expect(f"FORGET {number}", "OK")
        tester.expect("CONFIRM",
                      f"OK 홍길동 can play {LAST_QUEST}; saved checkpoints 101 (before) and 102")
        check_sheet(quests, tester.expect("SHOW", "OK"), LAST_QUEST)


def test_restore_after_a_patch():
    """What it had before a rebuild is within reach, though there's no room to save any more."""
    with patched_long_story() as (tester, _, sheet):
        for number in (97, 98, 99):
            tester.expect(f"FORGET {number}", "OK")
        preview_other_side(tester, sheet)
        tester.expect("CONFIRM", "OK")
        tester.expect("RESTORE 1", "OK 홍길동 is back at checkpoint 1; saved checkpoint 103")

        warning = tester.expect("RESTORE 101 anyway", "OK 홍길동 is back at checkpoint 101\n")
        assert warning == ["홍길동 is outdated; try REBUILD".split()]
        check_restored(tester.expect("SHOW", "ERR outdated"), 101, sheet)
        tester.expect("DELETE 홍길동", "OK")


def test_long_detour():
    """Half of the story only pays for the first option, and comes before a stated choice's half."""
    count = MAX_QUESTS // 2 - 1
    jobs = [{"id": f"job{i}", "after": [f"job{i - 1}"] if i else [], "gives": {"coin": 1}}
            for i in range(count)]
    errands = [{"id": f"errand{i}"} for i in range(count)]
    report = {"id": "report", "after": [errand["id"] for errand in errands]}
    options = [{"id": "bribe", "after": [jobs[-1]["id"]], "spends": {"coin": count}}, {"id": "fight"}]
    for listed in (options, options[::-1]):
        server = start(jobs + errands + [report, {"id": "gate", "options": listed}])
        tester = Tester("traveler")
        preview = tester.expect("JUMP gate report", "OK preview")
        assert [words[1] for words in preview] == report["after"] + ["report"]
        tester.expect("JUMP gate:bribe report", f"OK preview: after {MAX_QUESTS - 1:,} quests")
        stop(server)


def test_many_choices():
    """Two pairs clash among 1,000 choices, in a story of the largest size."""
    choices = [f"side{i}" for i in range(1000)]
    pairs = [["side10", "side990"], ["side300", "side600"]]
    sides = [{"id": name, "excludes": [b for a, b in pairs if a == name]} for name in choices]
    chapters = [{"id": quest_id(i), "after": [quest_id(i - 1)] if i else []}
                for i in range(MAX_QUESTS - len(sides))]
    server = start(chapters + sides)
    tester = Tester("reporter")
    first = tester.expect(f"JUMP {chapters[-1]['id']} {' '.join(choices)}", "ASK")
    second = tester.expect("ANSWER 1", "ASK")
    asked = [[words[2] for words in question] for question in (first, second)]
    assert sorted(asked) == pairs, asked
    played = {words[1] for words in tester.expect("ANSWER 2", "OK preview")}
    assert set(choices) - played == {asked[0][0], asked[1][1]}
    stop(server)


def test_long_rebuild():
    """Every tenth quest of a chain has options, and the character took b at all 1,999."""
    quests = [{"id": f"q{i}", "after": [f"q{i - 1}"] if i > 1 else []}
              for i in range(1, MAX_QUESTS)]
    forks = quests[9::10]
    for quest in forks:
        quest["options"] = [{"id": "a"}, {"id": "b"}]
    server = start(quests, "--data", "chain")
    tester = Tester("veteran")
    for target, part in (("q10001", forks[:1000]), ("q19999", forks[1000:])):
        tester.expect(" ".join(["JUMP", target] + [f"{quest['id']}:b" for quest in part]), "OK")
        tester.expect("CONFIRM", "OK")

    def swaps_after_restart(flipped):
        nonlocal server
        stop(server)
        server = start(quests + [{"id": "purse", "gives": {"coin": 1}}], "--data", "chain")
        began, choices = time.time(), [f"{quest['id']}:a" for quest in flipped]
        preview = Tester("veteran").expect(" ".join(["REBUILD q19999", *choices]),
                                           "OK preview: keeping 1 quest and playing 19,998,")
        assert time.time() - began < 10 and GAVE_UP not in preview
        assert not any(words[0] == "undo" for words in preview)
        return [" ".join(words) for words in preview if words[0] == "swap"]

    quests[1]["spends"] = {"coin": 1}
    assert swaps_after_restart(forks[:1]) == ["swap q10:b for q10:a"]
    assert swaps_after_restart(forks[::2]) == [
        f"swap {quest['id']}:b for {quest['id']}:a" for quest in forks[::2]]

    # Now any 20 swaps would do, and it takes a search to see that each is needed.
    for quest in forks:
        quest["options"][1]["reputation"] = {"court": 1}
    quests[-1]["max_reputation"] = {"court": len(forks) - 20}
    assert len(swaps_after_restart([])) == 20
    stop(server)


def test_long_undo():
    """A character has done nearly all of the largest story, and has nearly all its checkpoints."""
    chapters = [{"id": quest_id(i), "after": [quest_id(i - 1)] if i else [], "gives": {"coin": 2}}
                for i in range(MAX_QUESTS - 3)]
    sides = [{"id": name, "after": [], "gives": {"coin": 1}} for name in ("early", "late", "last")]
    quests, target = chapters + sides, chapters[-1]["id"]
    server = start(quests, "--data", "undone")
    tester = Tester("veteran")
    for goal in [f"{quest_id(9)} early"] + [target] * 96 + [f"{target} late", f"{target} last"]:
        tester.expect(f"JUMP {goal}", "OK preview")
        tester.expect("CONFIRM", "OK")

    def check_undo(quest, saved, replayed_from):
        had = [words for words in tester.expect("SHOW", ("OK", "ERR outdated")) if words[0] == "done"]
        began = time.time()
        lines = tester.expect(f"UNDO {quest}",
                              f"OK undid {quest} for veteran; saved checkpoint {saved}\n")
        assert time.time() - began < 10 and all(words[0] == "item" for words in lines)
        sheet = tester.expect("SHOW", f"OK veteran replays legally from checkpoint {replayed_from}\n")
        assert [words for words in sheet if words[0] == "done"] == [
            words for words in had if words[1] != quest]
        check_sheet(quests, sheet, quest)

    # This patch leaves the character as it was, but it has to try 96 checkpoints that are outdated.
    stop(server)
    chapters[20]["gives"], sides[1]["gives"] = {"coin": 1}, {"coin": 2}
    server = start(quests, "--data", "undone")
    tester = Tester("veteran")
    tester.expect("FORGET 2", "OK")
    tester.expect("UNDO " + quest_id(MAX_QUESTS - 6), "ERR impossible")
    check_undo("late", 100, 1)
    check_undo("early", 101, 1)
    tester.expect("UNDO last", "ERR full")
    stop(server)


def test_mistaken_definitions():
    """Each of these would lose an exclusion or a cost, if the server read past it."""
    for fields in ('"exclude": ["a"]', '"options": [{"id": "x", "spend": {"coin": 1}}]',
                   '"excludes": ["a"], "excludes": []', '"spends": {"coin": 5, "coin": 1}',
                   '"excludes": null', '"excludes": ["A"]'):
        server = launch_on_text('{"quests": [{"id": "a"}, {"id": "b", %s}]}' % fields)
        assert server.stdout.readline() == b"" and server.wait() == 2, fields


@contextmanager
def old_data(folder, checkpoints):
    """Yields a tester who has selected hero in data that an earlier build saved, on the demo story."""
    with tarfile.open(f"{HERE}/{folder}.tar.gz") as archive:
        archive.extractall()
    with open(f"{HERE}/../demo/quests.json", encoding="utf-8") as file:
        server = start(json.load(file)["quests"], "--data", folder)
    tester = Tester("hero")
    assert [" ".join(words) for words in tester.expect("CHECKPOINTS", "OK")] == checkpoints
    yield tester
    stop(server)


def test_old_data():
    """A build whose checkpoints only named a quest saved this folder, after two jumps."""
    checkpoints = [
        "1 0 quests done, before mina jumped to herbs at 2027-01-09T10:27:01.194Z",
        "2 1 quest done, before mina jumped to seal-fate:sell at 2027-01-09T10:27:01.194Z"]
    with old_data("data-v1", checkpoints) as tester:
        tester.expect("SHOW", "OK hero replays legally from checkpoint 2")
        tester.expect("RESTORE 2", "OK hero is back at checkpoint 2; saved checkpoint 3")


def test_data_from_before_rebuild():
    """The last build without REBUILD saved this folder, after a jump and two RESTOREs."""
    checkpoints = [
        "1 0 quests done, before mina jumped to siege at 2027-01-09T11:12:12.455Z",
        "2 7 quests done, before mina restored checkpoint 1 at 2027-01-09T11:12:12.461Z"]
    with old_data("data-v2", checkpoints) as tester:
        tester.expect("REBUILD ferry", "OK preview: keeping 5 quests")
        tester.expect("CONFIRM", "OK hero can play ferry; saved checkpoints 3 (before) and 4 (kept)")


def test_data_from_before_undo():
    """The last build without UNDO saved this folder, after a jump and a rebuild."""
    checkpoints = [
        "1 0 quests done, before mina jumped to siege at 2027-01-09T12:06:59.106Z",
        "2 7 quests done, before mina rebuilt for siege at 2027-01-09T12:06:59.106Z",
        "3 6 quests done, before mina jumped to siege at 2027-01-09T12:06:59.106Z"]
    with old_data("data-v3", checkpoints) as tester:
        tester.expect("UNDO spy", "OK undid spy:hand-over for hero; saved checkpoint 4")
        tester.expect("SHOW", "OK hero replays legally from checkpoint 3")


def test_full_memory():
    """Waiting never frees the memory that checkpoints take, so the tester has to be told."""
    quests = [{"id": quest_id(i), "after": [quest_id(i - 1)] if i else []} for i in range(300)]
    server = start(quests, "--data", "crowded", STET_MEMORY="96M")
    owner = Tester("precious")
    owner.expect(f"JUMP {quests[-1]['id']}", "OK preview")
    owner.expect("CONFIRM", "OK")
    sheet = owner.expect("SHOW", "OK")
    for number in range(10_000):
        if number % 100 == 0:
            tester = Tester(f"hero{number}")
        tester.expect(f"JUMP {quests[-1]['id']}", "OK preview")
        tester.expect("CONFIRM", ("OK", "ERR full: the server's memory"))
        if tester.status.startswith("ERR"):
            break
    assert tester.status.startswith("ERR")

    # Right at the limit, a RESTORE may fit where a CONFIRM didn't. With a lower one, neither does.
    stop(server)
    server = start(quests, "--data", "crowded", STET_MEMORY="88M")
    owner, tester = Tester("precious"), Tester(f"hero{number // 100 * 100}")
    tester.expect(f"JUMP {quests[-1]['id']}", "OK preview")
    tester.expect("CONFIRM", "ERR full: the server's memory")
    owner.expect("RESTORE 1", "ERR full: the server's memory")
    owner.expect(f"UNDO {quests[-2]['id']}", "ERR full: the server's memory")
    assert owner.expect("SHOW", "OK") == sheet
    for name in ("hero0", "hero100", "hero200"):
        tester.expect(f"DELETE {name}", "OK")
    tester.expect("CONFIRM", "OK")
    owner.expect("RESTORE 1", "OK precious is back at checkpoint 1; saved checkpoint 2")
    stop(server)


run_all(test_largest_story, test_long_jumps_survive_a_kill, test_patch_outdates_a_long_history,
        test_rebuild_after_a_patch, test_restore_after_a_patch, test_long_detour, test_many_choices,
        test_long_rebuild, test_long_undo, test_mistaken_definitions, test_old_data,
        test_data_from_before_rebuild, test_data_from_before_undo, test_full_memory)
