#!/usr/bin/env python3
"""Runs the built server on floods of the longest descriptions that the limits allow."""
import concurrent.futures, datetime, sys

sys.dont_write_bytecode = True
from harness import TODAY, join_all, log_bag, run, signed_in_agent


def bag(days_ago=0, color="black"):
    landed = datetime.date.fromisoformat(TODAY) - datetime.timedelta(days_ago)
    return {"flight": "BA117", "landed": landed.isoformat(), "color": color, "size": "medium"}


def file_report(traveler, side, entries, days_ago=0):
    filing = bag(days_ago)
    filing[side] = {"color": filing.pop("color"), "size": filing.pop("size"), "description": entries[0]}
    [id] = traveler.call("reports/file", filing=filing)
    for text in entries[1:]:
        traveler.call("descriptions/add", id=id, text=text)
    return id


def for_each(travelers, work):
    with concurrent.futures.ThreadPoolExecutor(8) as pool:
        return list(pool.map(work, range(len(travelers)), travelers))


def text_of(statement):
    return ["".join(plain + shared for plain, shared in entry) for entry in statement["entries"]]


def check_full_days(entries, days):
    """Each day has 28 accounts with 5 lost and 5 held bags, all alike, which is just few enough to draw."""
    filed = for_each(
        join_all(count=28 * days),
        lambda n, traveler: [file_report(traveler, side, entries, n // 28) for side in ["lost", "held"] * 5],
    )
    agent = signed_in_agent()
    red_id = log_bag(agent, bag(color="red"))
    overview = agent.timed_call("desk/overview")
    assert len(overview["to_compare"]) == 140 * days and overview["mix_ups"] and not overview["crowded_days"]
    agent.timed_call("review/report", id=red_id)
    agent.timed_call("ledger/page", query={})
    for id in filed[0][:2]:
        review = agent.timed_call("review/report", id=id)
        assert len(review["suggested"]) == 100 and text_of(review["subject"]) == entries


def check_claims(entries):
    """10 accounts each claim one bag 10 times, and the agent can read each claim whole."""
    agent = signed_in_agent()
    held_id = log_bag(agent, bag())
    for_each(join_all(count=10), lambda _, traveler: [file_report(traveler, "lost", entries) for _ in range(10)])
    suggested = agent.timed_call("review/report", id=held_id)["suggested"]
    assert [text_of(comparison["lost"]) for comparison in suggested] == [entries] * 100


CHINESE = [" ".join(chr(0x4E00 + 250 * entry + n) for n in range(250)) for entry in range(10)]

# Just as many words as are counted, each as many bytes as it can be.
LONG_WORDS = [" ".join(chr(0x20000 + 20 * entry + n) * 24 for n in range(20)) for entry in range(10)]

run(lambda: check_claims([" ".join("a" * 250)] * 10))
run(lambda: check_full_days(CHINESE, days=10))
run(lambda: check_full_days(LONG_WORDS, days=10))
