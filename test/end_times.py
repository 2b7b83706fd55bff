#!/usr/bin/env python3
"""Runs plans on both sides of the limit on end times, at its real size."""
import program

SECONDS = 60


def service(name, times, failures=(), count=1):
    buckets = [f"{ms}ms: {count}" for ms in times] + [f"{ms}ms: {count} failed" for ms in failures]
    return f"service {name} {{ {', '.join(buckets)} }}\n"


def doubling(steps, count=1):
    """Returns some services, and a sequence of them that can end at 2^steps times."""
    services = "".join(service(f"s{n}", [1, 2**n + 1], count=count) for n in range(steps))
    return services, f"sequence {{ {' '.join(f's{n}' for n in range(steps))} }}"


def expect_refusal(services, request):
    done = program.run(f"{services} request {request}", "--json", seconds=SECONDS)
    assert (done.returncode, done.stdout) == (1, ""), request
    assert "1,000,000 different times. A deadline would help" in done.stderr, done.stderr


def report(services, request, *options):
    return program.json_report(f"{services} request {request}", *options, seconds=SECONDS)


# A refusal takes little memory, however long the odds are, and however many sums one step makes.
expect_refusal(*doubling(30))
expect_refusal(*doubling(30, count=10**4000))
expect_refusal(service("a", [n * n for n in range(1, 50_000)]), "sequence { a a }")
expect_refusal(service("a", [10, 20, 100, 1000]), "sequence { 40000 x a }")
expect_refusal(service("a", [10, 250]), "sequence { 1000000 x a }")
program.expect_peak_below(300)

# Nor do the sums that come after a deadline take any, since those don't count toward the limit.
late = service("a", [1] + [10**9 + n**3 % 10**8 for n in range(3000)])
assert report(late, "deadline 1500000s sequence { a a }")["baseline"]["answered"] == f"6001/{3001**2}"
program.expect_peak_below(300)

# Each of these members is within the limit, and they aren't all held at once.
digits = service("a", range(2, 2001, 2)) + service("b", range(2000, 2_000_001, 2000))
expect_refusal(digits + service("c", [1]), f"parallel {{ {'sequence { a b } sequence { a b c } ' * 20}}}")
program.expect_peak_below(400)

# These two end at exactly a million times, of which the last is 1,001,000 ms.
pair = service("a", range(1, 1001)) + service("b", range(1000, 1_000_001, 1000))
assert report(pair, "sequence { a b }")["baseline"]["answered"] == "1/1"

# A failure's time is one more, unless an answer can come then too.
expect_refusal(pair + service("c", [1], [1]), "sequence { c a b }")
assert report(pair + service("c", [1], [2000]), "sequence { c a b }")["baseline"]["answered"] == "1/2"

# A request can end at every millisecond of a 1000 s deadline, but not of a longer one.
full = service("a", range(1, 1001)) + service("b", range(1, 2_000_000, 1000), [1])
assert report(full, "deadline 1000s sequence { b a }")["advice"] == "not_asked"
expect_refusal(full, "deadline 1000001ms sequence { b a }")

# Any delay but 0 ms doubles these end times. For p100, the search has no need to go past 0 ms.
even = service("a", range(2, 2001, 2)) + service("b", range(2000, 1_020_001, 2000))
expect_refusal(even, "backup auto sequence { a b }")
assert report(even, "backup auto sequence { a b }", "--percentile", "100")["advice"] == "no_backup"

# Two tries of this can end at every millisecond but the 1,000th, when only the first can fail.
flaky = service("a", range(1, 1000), range(1000, 2_000_000, 1000))
assert report(flaky, "deadline 1000001ms retry 1 a")["advice"] == "not_asked"
expect_refusal(flaky, "deadline 1000002ms retry 1 a")
expect_refusal(service("a", [1], [3**n for n in range(20)]), "retry 20 after 1s doubling a")
