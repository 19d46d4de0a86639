#!/usr/bin/env python3
"""Runs the built server on the worst flight that we expect, and then on floods of reports that are
meant to stall it."""
import random, sys

sys.dont_write_bytecode = True
from harness import TODAY, file_bag, join_all, look, run, signed_in_agent

TRAVELERS = 100


def check_flight():
    """100 travelers each lost a black bag and took one just like it. That's 9,900 possible matches,
    and the desk still has to find the one loop that the descriptions spell out."""
    travelers = join_all(count=TRAVELERS)
    for n, traveler in enumerate(travelers):
        filing = {"flight": "BA117", "landed": TODAY, "lost": look(n), "held": look((n + 1) % TRAVELERS)}
        _, held_id = traveler.call("reports/file", filing=filing)

    agent = signed_in_agent()
    [mix_up] = agent.timed_call("desk/overview")["mix_ups"]
    assert mix_up["is_loop"] and len(mix_up["legs"]) == TRAVELERS
    suggested = agent.timed_call("review/report", id=held_id)["suggested"]
    assert len(suggested) == TRAVELERS - 1 and suggested[0]["lost"]["traveler"] == "Traveler 0"
    assert agent.timed_call("ledger/page", query={})["total"] == 2 * TRAVELERS
    assert len(travelers[0].timed_call("mix_ups/mine")) == 1


def check_flood(reports_of, is_disabled=False):
    """However the crowd's reports fit together, every screen answers, and a real swap is found."""
    ann, bo, *crowd = join_all(name="🧳" * 96)
    for n, traveler in enumerate(crowd):
        for side, color in reports_of(n):
            crowd_id = file_bag(traveler, side, color)

    held_id = file_bag(ann, "held", "red", "LH40")
    file_bag(bo, "lost", "red", "LH40")
    file_bag(bo, "held", "blue", "LH40")
    file_bag(ann, "lost", "blue", "LH40")

    agent = signed_in_agent()
    if is_disabled:
        # The admin, Ann and Bo joined first. One of the crowd is left, to open their own screens.
        for person in agent.call("people/list")[3:-1]:
            agent.call("people/set_disabled", id=person["id"], is_disabled=True)

    assert held_id in [queued["id"] for queued in agent.timed_call("desk/overview")["to_compare"]]
    review = agent.timed_call("review/report", id=held_id)
    assert len(review["suggested"]) == 1 and review["mix_up"]["is_loop"]
    assert [mix_up["is_loop"] for mix_up in ann.timed_call("mix_ups/mine")] == [True]
    agent.timed_call("review/report", id=crowd_id)
    agent.timed_call("ledger/page", query={})
    crowd[-1].timed_call("my_bags/list")
    crowd[-1].timed_call("mix_ups/mine")


# Each flood gives the side and color of every report that the crowd's nth account files.
COLORS = "black gray white brown red orange yellow green blue purple pink patterned".split()


def all_alike(_):
    return [("lost", "black"), ("held", "black")] * 5


def all_lost(_):
    return [("lost", "black")] * 10


def chains_that_never_close(layers, bags=5):
    return lambda n: [("lost", COLORS[n % layers]), ("held", COLORS[n % layers + 1])] * bags


def drawn(seed):
    rng = random.Random(seed)
    colors = COLORS[: rng.randint(2, len(COLORS))]
    return lambda _: [(rng.choice(["lost", "held"]), rng.choice(colors)) for _ in range(10)]


FLOODS = [
    all_alike,
    all_lost,
    chains_that_never_close(4),
    chains_that_never_close(11),
    chains_that_never_close(3, bags=3),  # This has just few enough matches for all to be drawn.
    drawn(1),
    drawn(2),
]

run(check_flight)
for flood in FLOODS:
    run(lambda: check_flood(flood))
run(lambda: check_flood(all_alike, is_disabled=True))
