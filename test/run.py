#!/usr/bin/env python3
"""Runs the built server at full size, and replays what it prepares with rules written here."""
import json, os, random, resource, socket, subprocess, time
from collections import Counter
from concurrent.futures import ThreadPoolExecutor

PORT = int(os.environ["PORT"])
TOKEN = "token-of-tester-mina"
MAX_QUESTS = 20_000
servers = []


def launch(quests, *flags, **settings):
    return launch_on_text(json.dumps({"quests": quests}), *flags, **settings)


def launch_on_text(text, *flags, **settings):
    with open("quests.json", "w") as file:
        file.write(text)
    servers.append(subprocess.Popen(
        [os.environ["PROGRAM"], "--listen", f"127.0.0.1:{PORT}", "--quests", "quests.json", *flags],
        env={**os.environ, **settings, "TOKENS": f"mina:{TOKEN}"}, stdout=subprocess.PIPE))
    return servers[-1]


def start(quests, *flags, **settings):
    server = launch(quests, *flags, **settings)
    assert server.stdout.readline().startswith(b"listening")
    return server


class Tester:
    def __init__(self, character):
        self.socket = socket.create_connection(("127.0.0.1", PORT), timeout=120)
        self.file = self.socket.makefile(encoding="utf-8")
        self.expect(f"LOGIN {TOKEN}", "OK")
        self.expect(f"CREATE {character}", ("OK", "ERR exists"))
        self.expect(f"SELECT {character}", "OK")

    def expect(self, command, status):
        """Returns the reply's lines of detail, split into words, and keeps its last as `status`."""
        began, details = time.time(), []
        self.socket.sendall(f"{command}\n".encode())
        while (line := self.file.readline()).startswith("  "):
            details.append(line.split())
        assert line.startswith(status), (command[:80], line)
        self.status = line
        if time.time() - began > 0.2:
            print(f"{command[:30]} took {time.time() - began:.1f} s")
        return details


def quest_id(number):
    return f"{'임무' * 18}{number}"


def long_story():
    """A main story with side quests, whose requirements suit one random way to play it."""
    rng, factions = random.Random(1), ["조정", "활빈당", "백성", "승려", "상인"]
    quests, chapter, coins, standing = [], None, 0, Counter()
    for number in range(MAX_QUESTS):
        quest = {"id": quest_id(number), "title": "제목", "after": [chapter] if chapter else []}
        faction, other = rng.sample(factions, 2)
        roll = rng.random()
        if roll < 0.15 and coins > 0:
            quest["spends"] = {"엽전": rng.randint(1, min(coins, 200))}
            coins -= quest["spends"]["엽전"]
        elif roll < 0.6:
            quest["gives"] = {"엽전": rng.randint(1, 50)}
            coins += quest["gives"]["엽전"]
        elif roll < 0.7:
            quest["min_reputation"] = {faction: standing[faction] - abs(standing[faction]) // 4}
        elif roll < 0.8:
            quest["options"] = [{"id": "a", "reputation": {faction: 10, other: -10}},
                                {"id": "b", "reputation": {faction: -10, other: 10}}]
            standing.update(rng.choice(quest["options"])["reputation"])
        else:
            quest["reputation"] = {faction: 10}
            standing[faction] += 10
        if rng.random() < 0.7:
            chapter = quest["id"]
        quests.append(quest)
    return quests


def check_sheet(quests, lines, target):
    """Replays a reply to SHOW or JUMP, and then the quest that it was meant to reach."""
    by_id = {quest["id"]: quest for quest in quests}
    done, items, standing = set(), Counter(), Counter()

    def check_ready(quest):
        assert quest["id"] not in done and done.issuperset(quest["after"])
        assert all(items[item] >= n for item, n in quest.get("spends", {}).items())
        assert all(standing[name] >= n for name, n in quest.get("min_reputation", {}).items())

    for step in (words[1] for words in lines if words[0] in ("play", "done")):
        name, _, choice = step.partition(":")
        quest = by_id[name]
        check_ready(quest)
        done.add(name)
        items.subtract(quest.get("spends", {}))
        items.update(quest.get("gives", {}))
        standing.update(quest.get("reputation", {}))
        if "options" in quest:
            standing.update({each["id"]: each for each in quest["options"]}[choice]["reputation"])
    check_ready(by_id[target])
    for kind, totals in (("item", items), ("reputation", standing)):
        assert {words[1]: int(words[2]) for words in lines if words[0] == kind} == dict(totals)


def test_long_story():
    quests, target = long_story(), quest_id(MAX_QUESTS - 1)
    server = start(quests)
    tester = Tester("홍길동")
    assert len(tester.expect("QUESTS", "OK")) == MAX_QUESTS
    tester.expect(f"JUMP {target}", "ASK")
    tester.expect("ANSWER 2", "ASK")
    check_sheet(quests, tester.expect("ANSWER any", "OK preview"), target)
    tester.expect("CONFIRM", "OK")
    sheet = tester.expect("SHOW", "OK")
    check_sheet(quests, sheet, target)

    for _ in range(99):
        tester.expect(f"JUMP {target}", "OK preview: after 0 quests")
        tester.expect("CONFIRM", "OK")
    tester.expect("CHECKPOINTS", "OK 100 checkpoints")

    def prepare_another(number):
        other, goal = Tester(f"hero{number}"), quest_id(1000 + 900 * number)
        other.expect(f"JUMP {goal}", "ASK")
        other.expect("ANSWER any", "OK preview")
        other.expect("CONFIRM", "OK")
        check_sheet(quests, other.expect("SHOW", "OK"), goal)

    with ThreadPoolExecutor(20) as pool:
        list(pool.map(prepare_another, range(20)))

    # What was confirmed survives a kill.
    server.kill()
    server.wait()
    server = start(quests)
    tester = Tester("홍길동")
    tester.expect("RESTORE 100", "OK")
    restored = tester.expect("SHOW", "OK")
    assert restored.pop(restored.index(["checkpoint", "100"])) and restored == sheet[1:]
    server.terminate()
    assert server.wait() == 0

    # A patch changes a reward under the character.
    played = next(words[1] for words in sheet if words[0] == "done").partition(":")[0]
    next(quest for quest in quests if quest["id"] == played)["gives"] = {"산삼": 1}
    server = start(quests)
    tester = Tester("홍길동")
    for command in ("SHOW", f"JUMP {target}", "RESTORE 2"):
        tester.expect(command, "ERR outdated")
    tester.expect("RESTORE 1", "OK")
    tester.expect("DELETE 홍길동", "OK")
    server.terminate()
    assert server.wait() == 0

    assert launch(quests + [{"id": "one-too-many"}]).wait() == 2


def test_long_detour():
    """Half of the story only pays for the first option, and comes before a stated choice's half."""
    count = MAX_QUESTS // 2 - 1
    jobs = [{"id": f"job{i}", "after": [f"job{i - 1}"] if i else [], "gives": {"coin": 1}}
            for i in range(count)]
    errands = [{"id": f"errand{i}"} for i in range(count)]
    report = {"id": "report", "after": [errand["id"] for errand in errands]}
    options = [{"id": "bribe", "after": [jobs[-1]["id"]], "spends": {"coin": count}}, {"id": "fight"}]
    for listed in (options, options[::-1]):
        server = start(jobs + errands + [report, {"id": "gate", "options": listed}])
        tester = Tester("traveler")
        preview = tester.expect("JUMP gate report", "OK preview")
        assert [words[1] for words in preview] == report["after"] + ["report"]
        tester.expect("JUMP gate:bribe report", f"OK preview: after {MAX_QUESTS - 1:,} quests")
        server.terminate()
        assert server.wait() == 0


def test_mistaken_definitions():
    """Each of these would lose an exclusion or a cost, if the server read past it."""
    for fields in ('"exclude": ["a"]', '"options": [{"id": "x", "spend": {"coin": 1}}]',
                   '"excludes": ["a"], "excludes": []', '"spends": {"coin": 5, "coin": 1}',
                   '"excludes": null', '"excludes": ["A"]'):
        server = launch_on_text('{"quests": [{"id": "a"}, {"id": "b", %s}]}' % fields)
        assert server.stdout.readline() == b"" and server.wait() == 2, fields


def test_full_memory():
    """Waiting never frees the memory that checkpoints take, so the tester has to be told."""
    quests = [{"id": quest_id(i), "after": [quest_id(i - 1)] if i else []} for i in range(300)]
    server = start(quests, "--data", "crowded", STET_MEMORY="96M")
    for number in range(10_000):
        if number % 100 == 0:
            tester = Tester(f"hero{number}")
        tester.expect(f"JUMP {quests[-1]['id']}", "OK preview")
        tester.expect("CONFIRM", ("OK", "ERR full: the server's memory"))
        if tester.status.startswith("ERR"):
            break
    assert tester.status.startswith("ERR")
    tester.expect("DELETE hero0", "OK")
    tester.expect("CONFIRM", "OK")
    server.terminate()
    assert server.wait() == 0


def hopeless():
    """Returns quests, and a condition that they can't meet. Even rewards never add up to an odd
    reputation, but only trying them all would show that."""
    rng = random.Random(2)
    rewards = [2 * rng.randrange(10**9) for _ in range(60)]
    exactly = {"court": sum(rewards) // 2 | 1}
    quests = [{"id": f"q{i}", "reputation": {"court": n}} for i, n in enumerate(rewards)]
    return quests, {"min_reputation": exactly, "max_reputation": exactly}


def cpu_seconds(quests, status, effort):
    """What it costs to start the server and JUMP to `end`."""
    before = resource.getrusage(resource.RUSAGE_CHILDREN).ru_utime
    server = start(quests, "--data", "timed", "--effort", str(effort))
    Tester("patient").expect("JUMP end", status)
    server.kill()
    server.wait()
    return resource.getrusage(resource.RUSAGE_CHILDREN).ru_utime - before


def test_unrelated_side_quests():
    """Quests that need the same reputation, but are no help, mustn't hold up a jump."""
    favors = [{"id": f"favor{i}", "reputation": {"court": 1, "rebels": -1}} for i in range(3000)]
    raids = [{"id": f"raid{i}", "min_reputation": {"rebels": i % 100}} for i in range(15_000)]
    end = {"id": "end", "after": ["raid0"], "min_reputation": {"court": 2000}}
    alone, crowded = (cpu_seconds(favors + others + [end], "OK preview: after 2,001", 200_000_000)
                      for others in (raids[:1], raids))
    assert crowded < 10 * alone, (crowded, alone)


def crowds(count):
    """Each makes one of a story's lists very long: some quests, and the fields that need them."""
    names = [f"side{i}" for i in range(count)]

    def sides(**fields):
        return [{"id": name, **fields} for name in names]

    yield "prerequisites", sides(), {"after": names}
    yield "ways in", sides(), {"after_any": names}
    yield "exclusions", sides(), {"excludes": names}
    yield "forks", sides(options=[{"id": "a"}, {"id": "b"}]), {"after": names}
    yield "items", [{"id": name, "gives": {name: 1}} for name in names], {
        "spends": dict.fromkeys(names, 1)}
    yield "jobs", sides(gives={"coin": 1}), {"holds": {"coin": count // 10}}
    yield "bystanders", sides(max_reputation={"court": 0}), {}
    gifts = [{"id": f"gift{i}", "spends": {"coin": 1}, "gives": {"fame": 1}} for i in range(400)]
    yield "shops", sides(spends={"coin": 50}) + gifts + [{"id": "purse", "gives": {"coin": 500}}], {
        "holds": {"fame": 300}}


def test_effort_bounds_time():
    """However a story is shaped, giving up takes about as long as it does in a small one."""
    quests, condition = hopeless()
    effort = 40_000_000
    usual = cpu_seconds(quests + [{"id": "end", **condition}], "ERR gave_up", effort)
    for shape, crowd, fields in crowds(15_000):
        on_the_way = {"id": "hub", "options": [{"id": "a"}, {"id": "b"}], **fields, **condition}
        for last in ([{"id": "end", **fields, **condition}],
                     [on_the_way, {"id": "end", "after": ["hub"]}]):
            seconds = cpu_seconds(quests + crowd + last, "ERR gave_up", effort)
            assert seconds < 10 * usual, (shape, last[0]["id"], seconds, usual)


def test_fork_with_many_rivals():
    """Each rival of a side gets a search, and most of the story comes after either side."""
    idle = [{"id": f"idle{i}"} for i in range(2000)]
    story = [{"id": f"s{i}", "after_any": ["guard", "rebels"]} for i in range(10_000)]
    story += idle + [{"id": "rebels"}, {"id": "end", "after": [quest["id"] for quest in story]}]
    quests, condition = hopeless()
    usual = cpu_seconds(quests + [{"id": "end", **condition}], "ERR gave_up", 200_000_000)
    guard = {"id": "guard", "excludes": ["rebels"] + [quest["id"] for quest in idle]}
    seconds = cpu_seconds([guard] + story, "ASK", 200_000_000)
    assert seconds < 10 * usual, (seconds, usual)


def test_hopeless_search():
    quests, condition = hopeless()
    start(quests + [{"id": "end", **condition}])
    tester, other = Tester("patient"), Tester("patient")
    with ThreadPoolExecutor(1) as pool:
        search = pool.submit(tester.expect, "JUMP end", "ERR gave_up")
        time.sleep(0.05)
        other.expect("SHOW", "OK patient has done nothing yet")
        assert not search.done(), "another tester had to wait for the search"
        search.result()
    tester.expect("SHOW", "OK patient has done nothing yet")


try:
    test_long_story()
    test_long_detour()
    test_mistaken_definitions()
    test_full_memory()
    test_effort_bounds_time()
    test_unrelated_side_quests()
    test_fork_with_many_rivals()
    test_hopeless_search()
finally:
    for server in servers:
        server.kill()
        server.wait()
