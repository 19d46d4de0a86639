#!/usr/bin/env python3
"""Runs the built server with far more bags at the desk than we expect, since there's no limit."""
import re, sys

sys.dont_write_bytecode = True
from harness import TODAY, file_bag, join_all, log_bag, run, signed_in_agent


def pairing_of(comparison):
    return {side: {part: comparison[side][part] for part in ["id", "bag", "revision"]} for side in ["held", "lost"]}


def check_desk():
    """The desk has 5,000 bags with the longest details and shelves. 2,000 look alike, and 98
    travelers claim those, for whom the rest are near misses. One is handed in, and collected."""
    ann, bo, *crowd = join_all()
    agent = signed_in_agent()
    for n in range(5000):
        bag = {"flight": "BA117" if n < 2000 else f"LH{n}", "landed": TODAY, "color": "black", "size": "medium"}
        logged_id = log_bag(agent, bag, detail="🧳" * 500, shelf="🧳" * 40)
    for traveler in crowd:
        crowd_id = file_bag(traveler, "lost", "black")

    held_id, lost_id = file_bag(ann, "held", "red"), file_bag(bo, "lost", "red")
    pairing = pairing_of(agent.call("review/report", id=held_id)["suggested"][0])
    agent.timed_call("desk_bags/hand_in", seen={"id": held_id, "bag": pairing["held"]["bag"]}, shelf="A3")
    agent.timed_call("decisions/approve", seen=pairing)
    assert len(agent.timed_call("desk/overview")["at_desk"]) == 5001
    assert agent.timed_call("review/report", id=logged_id)["unshown_near_miss_count"] == 93
    review = agent.timed_call("review/report", id=crowd_id)
    assert (review["unshown_count"], review["unshown_near_miss_count"]) == (1900, 2995)
    agent.timed_call("decisions/correct_and_approve", seen=pairing_of(review["near_misses"][0]["comparison"]))
    agent.timed_call("ledger/page", query={})
    crowd[-1].timed_call("my_bags/list")
    crowd[-1].timed_call("mix_ups/mine")

    bo.timed_call("collection/new_code", id=lost_id)
    code = bo.call("my_bags/one", id=lost_id)["pickup"]["code"]
    assert agent.timed_call("collection/give_out", id=held_id, code=code) == "given_out"
    with open("server.log") as log:
        assert not re.search(rf"\b{code}\b", log.read()), "a code was logged or mailed"


def check_near_misses():
    """One bag has 1,000 near misses with full descriptions, and the last to be filed is its owner's."""
    agent = signed_in_agent()
    bag = {"flight": "BA117", "landed": TODAY, "color": "blue", "size": "medium"}
    held_id = log_bag(agent, bag)
    travelers = join_all()
    for n in range(1000):
        traveler = travelers[n // 10]
        lost_id = file_bag(traveler, "lost", "black")
        for text in ["Two pandas" if n == 999 else "A scratch"] + ["Dent " * 100] * 8:
            traveler.call("descriptions/add", id=lost_id, text=text)

    review = agent.timed_call("review/report", id=held_id)
    closest = review["near_misses"][0]["comparison"]
    assert closest["lost"]["id"] == lost_id and review["unshown_near_miss_count"] == 995
    agent.timed_call("decisions/correct_and_approve", seen=pairing_of(closest))
    assert agent.timed_call("review/report", id=held_id)["near_misses"] == []


run(check_desk)
run(check_near_misses)
