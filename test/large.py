#!/usr/bin/env python3
"""Gives large suites to the built program, and replays printed orders in new processes."""
import os
import random
import re
import subprocess
from collections import namedtuple

Result = namedtuple("Result", "command returncode stdout cpu_seconds")

# A budget is some seconds of CPU time, plus the time of so many runs of the whole suite. A search
# that's linear costs under ten runs, and a quadratic one hundreds. Shrinking long orders takes more.
Budget = namedtuple("Budget", "seconds runs")
SEARCH_BUDGET = Budget(seconds=2, runs=30)
SHRINKING_BUDGET = Budget(seconds=5, runs=100)

TRIAL = re.compile(r"^  (?:order|control): +(.*)\n +-> (.*)$", re.MULTILINE)
COUNTER = "global count;func bump;load r0, count;add r0, r0, 1;store count, r0;end;"
HABIT_WORDS = COUNTER + "global cache;global mode;global saved;global scratch;global last_result;"
ONE_PAIR = "global g;test a;store g, 1;end;test b;load r0, g;expect r0 == 0;end;"


def write_suite(suite):
    """Writes large.suite. In the text that's given, ; stands for a line break."""
    with open("large.suite", "w") as file:
        file.write(suite.replace(";", "\n"))


def write_order(names):
    with open("large.order", "w") as file:
        file.write("\n".join(names))


def pollution(command, *arguments):
    """Runs a command on large.suite, and times it."""
    start = os.times().children_user
    done = subprocess.run(
        [os.environ["PROGRAM"], command, "large.suite", *arguments], capture_output=True, text=True)
    assert done.stderr == "", done.stderr
    return Result(command, done.returncode, done.stdout, os.times().children_user - start)


def expect_quick(budget, results, whole_run):
    """Expects the results together to be within a budget, given a run of the whole suite."""
    seconds = sum(result.cpu_seconds for result in results)
    commands = " and ".join(result.command for result in results)
    assert seconds < budget.seconds + budget.runs * whole_run.cpu_seconds, (
        f"{commands} took {seconds:.1f} s, and run {whole_run.cpu_seconds:.1f} s")


def search(suite, confirmed):
    """Writes the suite, and returns find's result once it has been checked."""
    write_suite(suite)
    found = pollution("find")
    assert found.returncode == (1 if confirmed else 0), found.returncode
    trials = TRIAL.findall(found.stdout)
    assert len(trials) == 2 * confirmed, found.stdout[-200:]
    for order, outcome in trials[:4] + trials[-4:]:
        replayed = pollution("run", *order.split()).stdout.splitlines()[-1]
        assert replayed == outcome, (order, outcome, replayed)

    return found


def search_quickly(suite, confirmed):
    found = search(suite, confirmed)
    expect_quick(SEARCH_BUDGET, [found], pollution("run"))


def many_tests_need_few_orders():
    """Each test has a global of its own, but one in a hundred writes to its neighbor's."""
    found = search("".join(
        f"global g{n};test t{n};load r0, g{n};expect r0 == 0;store g{n + (n % 100 == 0)}, 1;end;"
        for n in range(100_000)), confirmed=1000)
    assert "100,000 tests, 1,000 suggested orders tried" in found.stdout


def a_shared_counter_does_not_hide_a_chain():
    bodies = {100: "store a, 1", 2000: "load r1, a;store b, r1", 4000: "load r1, b;expect r1 == 0"}
    found = search(COUNTER + "global a;global b;" + "".join(
        f"test t{n};call bump;{bodies.get(n, '')};end;" for n in range(5000)), confirmed=1)
    assert "order:    t100 t2000 t4000\n" in found.stdout


def a_pool_runs_out():
    """Of 300 tests, the last 236 fail going forward, and the first 236 going backward."""
    found = search(COUNTER + "".join(
        f"test t{n};call bump;expect r0 <= 64;end;" for n in range(300)), confirmed=472)
    assert {len(order.split()) for order, _ in TRIAL.findall(found.stdout)} == {64, 65}


def one_word_of_many_is_named():
    found = search("""global table;setup;alloc r0, 150000;store table, r0;end
        test fill;load r0, table;next:;store r0[r1], 1;add r1, r1, 1;if r1 < 150000 goto next;end
        test sum;load r0, table;next:;load r2, r0[r1];add r3, r3, r2;add r1, r1, 1
        if r1 < 150000 goto next;expect r3 <= 77777;end""", confirmed=1)
    assert "variable: table[77777], changed from 0 to 1" in found.stdout


def a_shared_counter_is_cheap():
    search_quickly(COUNTER + ONE_PAIR
        + "".join(f"test t{n};call bump;end;" for n in range(30_000)), confirmed=1)


def many_victims_of_a_chain_are_cheap():
    search_quickly("global a;global b;test a;store a, 1;end;test b;load r0, a;store b, r0;end;"
        + "".join(f"test t{n};load r0, b;expect r0 == 0;end;" for n in range(100_000)),
        confirmed=100_000)


def random_habits(rng, n):
    habits = [
        "call bump",
        "load r0, cache;if r0 != 0 goto hit;alloc r0, 1;store r0[0], 5;store cache, r0;hit:;"
        "load r0, r0[0]",
        "load r0, mode;store mode, {mode}",
        "load r0, saved;store saved, {n};store saved, r0",
        "store scratch, {n};load r0, scratch",
        "alloc r0, 1;store r0[0], {n};store last_result, r0",
    ]
    return ";".join(habit.format(n=n, mode=n % 3) for habit in habits if rng.random() < 0.5)


def a_mix_of_harmless_habits_is_cheap():
    """Each test has some of the habits, and one in a hundred also pollutes its neighbor."""
    rng = random.Random(1)
    search_quickly(HABIT_WORDS + "".join(
        f"global g{n};test t{n};{random_habits(rng, n)};"
        f"load r0, g{n};expect r0 == 0;store g{n + (n % 100 == 0)}, 1;end;"
        for n in range(50_000)), confirmed=500)


def many_victims_inside_a_chain_are_cheap():
    search_quickly("global a;global b;test a;store a, 1;end;"
        + "".join(f"test t{n};load r0, b;expect r0 == 0;end;" for n in range(50_000))
        + "test b;load r0, a;store b, r0;end", confirmed=50_000)


def a_counter_with_just_enough_room_is_cheap():
    """Each test fails if it's run again after the suite, so each has to be tried last."""
    search_quickly(COUNTER + ONE_PAIR + "".join(
        f"test t{n};call bump;expect r0 <= 30000;end;" for n in range(30_000)), confirmed=1)


def many_tests_that_would_break_themselves_are_cheap():
    """Each writer has to be tried last, and both kinds of test have some of the habits."""
    rng = random.Random(1)
    search_quickly(HABIT_WORDS + ONE_PAIR + "".join(
        f"global draft{n};global sent{n};"
        f"test writes{n};{random_habits(rng, n)};"
        f"load r0, sent{n};expect r0 == 0;store draft{n}, 1;end;"
        f"test sends{n};{random_habits(rng, n)};load r0, draft{n};store sent{n}, r0;end;"
        for n in range(15_000)), confirmed=1)


def scratch_blocks_of_many_sizes_are_cheap():
    get = "func get;load r0, cache;if r0 != 0 goto hit;alloc r0, 1;store cache, r0;hit:;end;"
    for ending in ["free r1", ""]:
        search_quickly("global cache;" + get + "".join(
            f"test t{n};alloc r1, {1 + n % 1000};call get;{ending};end;" for n in range(100_000)),
            confirmed=0)


def explain_quickly(words, bodies, victim):
    """Explains a shuffled order of 100,000 tests and a victim, which all share a counter.

    `bodies` is what else the tests at some places do. Returns the places of the cure's tests.
    """
    order = [f"t{n}" for n in range(100_000)]
    tests = [f"test t{n};call bump;{bodies.get(n, '')};end;" for n in range(100_000)]
    random.Random(1).shuffle(tests)
    write_suite(f"{COUNTER}{words}test victim;call bump;{victim};end;{''.join(tests)}")
    write_order(order + ["victim"])
    explained = pollution("explain", "victim", "--order", "large.order")
    expect_quick(SHRINKING_BUDGET, [explained], pollution("run", "--order", "large.order"))
    assert explained.returncode == 1 and " count, " not in explained.stdout

    cure = set(explained.stdout.split("cure: leave out ")[1].split())
    write_order([test for test in order if test not in cure] + ["victim"])
    cured = pollution("run", "--order", "large.order")
    assert cured.stdout.endswith("\nvictim passes\n")
    return sorted(int(test[1:]) for test in cure)


def thirty_polluters_are_explained_quickly():
    places = sorted(random.Random(1).sample(range(1000, 99_000), 30))
    flags = "global mode;" + "".join(f"global g{n};" for n in places)
    expects_no_flag = ";".join(f"load r0, g{n};expect r0 == 0" for n in places)
    assert explain_quickly(flags, {n: f"store g{n}, 1" for n in places}, expects_no_flag) == places

    chains = {0: "store mode, 1", **{n: f"load r0, mode;store g{n}, r0" for n in places}}
    assert explain_quickly(flags, chains, expects_no_flag) == places

    # The victim needs a login, which they undo. Or it comes last, and they break it beforehand.
    words, login = "global session;global key = 1;", "load r0, key;store session, r0"
    expects_session = "load r0, session;expect r0 == 1"
    undone = {0: login, **{n: "store session, 0" for n in places}}
    assert explain_quickly(words, undone, expects_session) == places
    broken = {99_999: login, **{n: "store key, 0" for n in places}}
    assert explain_quickly(words, broken, expects_session) == places


def a_counter_that_wraps_gives_short_orders_quickly():
    log = "global slot;func log;load r0, slot;add r0, r0, 1;rem r0, r0, 10;store slot, r0;end;"
    for size, habit in [(19_999, ""), (39_999, "call bump"), (99_989, ""), (99_989, "call bump")]:
        found = search(COUNTER + log + "".join(
            f"test t{n};call log;{habit};end;" for n in range(size))
            + f"test v;{habit};load r0, slot;expect r0 < 9;end", confirmed=1)
        results = [found, pollution("explain", "v")]
        for result in results:
            assert {len(order.split()) for order, _ in TRIAL.findall(result.stdout)} == {9, 10}

        expect_quick(SHRINKING_BUDGET, results, pollution("run"))


def group_quickly(polluters, victims):
    """Searches 100,000 tests that share a counter, and returns the headings of the reports.

    The arguments are what else the first tests and the last ones do.
    """
    bodies = polluters + [""] * (100_000 - len(polluters) - len(victims)) + victims
    tests = "".join(f"test t{n};call bump;{body};end;" for n, body in enumerate(bodies))
    write_suite(f"{COUNTER}global g;{tests}")
    found = pollution("find", "--grouped")
    expect_quick(SEARCH_BUDGET, [found], pollution("run"))
    assert found.returncode == 1
    for trial in re.split("  order:|  control:", found.stdout.split("\n\n")[0])[1:]:
        order, *outcomes = trial.strip().split("\n            -> ")
        write_order(order.split())
        replayed = pollution("run", "--order", "large.order").stdout.splitlines()
        assert replayed[-len(outcomes):] == outcomes

    return re.findall("^confirmed: (.*)$", found.stdout, re.MULTILINE)


def many_victims_are_merged_quickly():
    polluters = [f"store g, {n + 1}" for n in range(30)]
    victim, tidy = "load r0, g;expect r0 == 0", "load r0, g;store g, 0;expect r0 == 0"
    headings = group_quickly(polluters, [victim] * 300)
    assert headings == [f"t{n} pollutes 300 tests" for n in range(30)]

    headings = group_quickly(polluters, [tidy] + [victim] * 299)
    assert headings[:30] == [f"t{n} pollutes 299 tests" for n in range(30)]
    assert headings[30:] == [f"t{n} pollutes t99700" for n in range(30)]

    headings = group_quickly(polluters[:1], [tidy, victim] * 49_999)
    assert headings[0] == "t0 pollutes 49,999 tests" and len(headings) == 50_000


many_tests_need_few_orders()
a_shared_counter_does_not_hide_a_chain()
a_pool_runs_out()
one_word_of_many_is_named()
many_victims_of_a_chain_are_cheap()
a_shared_counter_is_cheap()
a_mix_of_harmless_habits_is_cheap()
many_victims_inside_a_chain_are_cheap()
a_counter_with_just_enough_room_is_cheap()
many_tests_that_would_break_themselves_are_cheap()
scratch_blocks_of_many_sizes_are_cheap()
thirty_polluters_are_explained_quickly()
a_counter_that_wraps_gives_short_orders_quickly()
many_victims_are_merged_quickly()
