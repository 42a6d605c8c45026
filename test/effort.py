#!/usr/bin/env python3
"""Times the built server's searches, each against another on the same machine."""
import random, resource, time
from concurrent.futures import ThreadPoolExecutor

from console import Tester, kill, run_all, start


def hopeless():
    """Returns quests, and a condition that they can't meet. Even rewards never add up to an odd
    reputation, but only trying them all would show that."""
    rng = random.Random(2)
    rewards = [2 * rng.randrange(10**9) for _ in range(60)]
    exactly = {"court": sum(rewards) // 2 | 1}
    quests = [{"id": f"q{i}", "reputation": {"court": n}} for i, n in enumerate(rewards)]
    return quests, {"min_reputation": exactly, "max_reputation": exactly}


def cpu_seconds(quests, status, effort, choices=(), verb="JUMP", character="patient"):
    """What it costs to start the server and ask for `end`."""
    before = resource.getrusage(resource.RUSAGE_CHILDREN).ru_utime
    server = start(quests, "--data", "timed", "--effort", str(effort))
    Tester(character).expect(" ".join([verb, "end", *choices]), status)
    kill(server)
    return resource.getrusage(resource.RUSAGE_CHILDREN).ru_utime - before


def test_unrelated_side_quests():
    """Quests that need the same reputation, but are no help, mustn't hold up a jump."""
    favors = [{"id": f"favor{i}", "reputation": {"court": 1, "rebels": -1}} for i in range(3000)]
    raids = [{"id": f"raid{i}", "min_reputation": {"rebels": i % 100}} for i in range(15_000)]
    end = {"id": "end", "after": ["raid0"], "min_reputation": {"court": 2000}}
    alone, crowded = (cpu_seconds(favors + others + [end], "OK preview: after 2,001", 200_000_000)
                      for others in (raids[:1], raids))
    assert crowded < 10 * alone, (crowded, alone)


def crowds(count):
    """Each makes one of a story's lists very long: some quests, and the fields that need them."""
    names = [f"side{i}" for i in range(count)]

    def sides(**fields):
        return [{"id": name, **fields} for name in names]

    yield "prerequisites", sides(), {"after": names}
    yield "ways in", sides(), {"after_any": names}
    yield "exclusions", sides(), {"excludes": names}
    yield "forks", sides(options=[{"id": "a"}, {"id": "b"}]), {"after": names}
    yield "items", [{"id": name, "gives": {name: 1}} for name in names], {
        "spends": dict.fromkeys(names, 1)}
    yield "jobs", sides(gives={"coin": 1}), {"holds": {"coin": count // 10}}
    yield "bystanders", sides(max_reputation={"court": 0}), {}
    gifts = [{"id": f"gift{i}", "spends": {"coin": 1}, "gives": {"fame": 1}} for i in range(400)]
    yield "shops", sides(spends={"coin": 50}) + gifts + [{"id": "purse", "gives": {"coin": 500}}], {
        "holds": {"fame": 300}}


def test_effort_bounds_time():
    """However a story is shaped, giving up takes about as long as it does in a small one."""
    quests, condition = hopeless()
    effort = 40_000_000
    usual = cpu_seconds(quests + [{"id": "end", **condition}], "ERR gave_up", effort)
    for shape, crowd, fields in crowds(15_000):
        on_the_way = {"id": "hub", "options": [{"id": "a"}, {"id": "b"}], **fields, **condition}
        for last in ([{"id": "end", **fields, **condition}],
                     [on_the_way, {"id": "end", "after": ["hub"]}]):
            seconds = cpu_seconds(quests + crowd + last, "ERR gave_up", effort)
            assert seconds < 10 * usual, (shape, last[0]["id"], seconds, usual)


def test_fork_with_many_rivals():
    """Each rival of a side gets a search, and most of the story comes after either side."""
    idle = [{"id": f"idle{i}"} for i in range(2000)]
    story = [{"id": f"s{i}", "after_any": ["guard", "rebels"]} for i in range(10_000)]
    story += idle + [{"id": "rebels"}, {"id": "end", "after": [quest["id"] for quest in story]}]
    quests, condition = hopeless()
    usual = cpu_seconds(quests + [{"id": "end", **condition}], "ERR gave_up", 200_000_000)
    guard = {"id": "guard", "excludes": ["rebels"] + [quest["id"] for quest in idle]}
    seconds = cpu_seconds([guard] + story, "ASK", 200_000_000)
    assert seconds < 10 * usual, (seconds, usual)


def test_effort_bounds_a_clash():
    """Each search of these 1,000 choices gives up, unless it has one of the clashes."""
    quests, condition = hopeless()
    quests.append({"id": "end", **condition})
    usual = cpu_seconds(quests, "ERR gave_up", 200_000_000)
    choices = [f"side{i}" for i in range(1000)]
    rivals = {"side10": ["side990"], "side300": ["side600"]}
    sides = [{"id": name, "excludes": rivals.get(name, [])} for name in choices]
    seconds = cpu_seconds(quests + sides, "ASK", 200_000_000, choices)
    assert seconds < 10 * usual, (seconds, usual)

    # Here every choice but one is in the clash, so none of the searches can be skipped.
    shops = [{"id": name, "spends": {"coin": 1}} for name in choices]
    purse = {"id": "purse", "gives": {"coin": len(choices) - 2}}
    seconds = cpu_seconds(quests + shops + [purse], "ASK", 200_000_000, choices)
    assert seconds < 10 * usual, (seconds, usual)


def test_effort_bounds_a_rebuild():
    """The character took b at 5,000 forks. After a patch, it's hopeless to tell whether any of them
    can be kept, whether any swap can be avoided, or whether there's a way at all."""
    days = [{"id": f"day{i}", "after": [f"day{i - 1}"] if i else [],
             "options": [{"id": "b"}, {"id": "a"}]} for i in range(5000)]
    end = {"id": "end", "after": [days[-1]["id"]]}
    server = start(days + [end], "--data", "timed")
    tester = Tester("veteran")
    tester.expect("JUMP end", "ASK")
    assert {words[1][-2:] for words in tester.expect("ANSWER any", "OK")} == {":b"}
    tester.expect("CONFIRM", "OK")
    kill(server)

    quests, condition = hopeless()
    quests.append({"id": "exam", **condition})
    effort = 20_000_000
    stuck = quests + days + [{**end, **condition}]
    usual = cpu_seconds(stuck, "ERR gave_up", effort)
    seconds = cpu_seconds(stuck, "ERR gave_up", effort, verb="REBUILD", character="veteran")
    assert seconds < 10 * usual, (seconds, usual)

    tolls = [{"id": f"toll{i}", "after_any": [f"day{i}:a", "exam"]} for i in range(len(days))]
    tolled = quests + days + tolls + [{"id": "end", "after": [toll["id"] for toll in tolls]}]
    seconds = cpu_seconds(tolled, "ASK", effort, verb="REBUILD", character="veteran")
    assert seconds < 10 * usual, (seconds, usual)


def test_hopeless_search():
    quests, condition = hopeless()
    start(quests + [{"id": "end", **condition}])
    tester, other = Tester("patient"), Tester("patient")
    with ThreadPoolExecutor(1) as pool:
        search = pool.submit(tester.expect, "JUMP end", "ERR gave_up")
        time.sleep(0.05)
        other.expect("SHOW", "OK patient has done nothing yet")
        assert not search.done(), "another tester had to wait for the search"
        search.result()
    tester.expect("SHOW", "OK patient has done nothing yet")


run_all(test_unrelated_side_quests, test_effort_bounds_time, test_fork_with_many_rivals,
        test_effort_bounds_a_clash, test_effort_bounds_a_rebuild, test_hopeless_search)
