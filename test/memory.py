#!/usr/bin/env python3
# Looks at the memory of the built program, $PROGRAM, while it waits for a move: how much it has
# ever used, and how its table lies on cache lines.
import contextlib
import os
import re
import struct
import subprocess
import sys

MIB = 1 << 20
TABLE_BYTES = 8 * MIB
CACHE_LINE = 64
QUEUE_SIZE = 8


def skip(reason):
    with open(os.environ["SKIP_FILE"], "w") as file:
        file.write(reason)
    sys.exit(0)


def check(is_true, problem):
    if not is_true:
        sys.exit(problem)


@contextlib.contextmanager
def dealt(*args, typed="", until="Type a move"):
    """Gives the program's folder in /proc and what it printed. It quits at the end of its input."""
    command = [os.environ["PROGRAM"], *args]
    with subprocess.Popen(command, stdin=subprocess.PIPE, stdout=subprocess.PIPE) as program:
        program.stdin.write(typed.encode())
        program.stdin.flush()
        printed = b""
        while until.encode() not in printed:
            line = program.stdout.readline()
            check(line, f"{args} ended before it printed {until!r}")
            printed += line
        yield f"/proc/{program.pid}", printed.decode()


def peak_of(proc):
    with open(f"{proc}/status") as status:
        return 1024 * int(re.search(r"VmHWM:\s*(\d+) kB", status.read())[1])


def peak_in_dealing(budget):
    with dealt("227", "--budget", str(budget)) as (proc, printed):
        check(f"ran out ({budget:,} positions" in printed, f"the budget wasn't used: {printed}")
        return peak_of(proc)


def peak_in_a_hint(budget):
    typed = "7b 9b 5b\nhint\n"
    args = ("28", "--seats", "4", "--budget", str(budget))
    with dealt(*args, typed=typed, until="The search ran out of budget") as (proc, _):
        return peak_of(proc)


def check_memory_is_flat(peak_bytes, short_budget):
    # A million positions already touch every page of the table. Runs can differ by one huge page.
    short, long = peak_bytes(short_budget), peak_bytes(40_000_000)
    check(long <= short + 3 * MIB, f"the peak grew from {short:,} to {long:,} bytes")
    check(long <= 2 * TABLE_BYTES, f"the peak was {long:,} bytes")


def used_pieces(proc):
    """Gives what isn't all zeros, a MiB at a time, of each mapping that could hold the table."""
    with open(f"{proc}/maps") as maps, open(f"{proc}/mem", "rb") as memory:
        for line in maps:
            span, rights = line.split()[:2]
            start, end = (int(address, 16) for address in span.split("-"))
            if rights.startswith("rw") and end - start >= TABLE_BYTES:
                for at in range(start, end, MIB):
                    memory.seek(at)
                    piece = memory.read(min(MIB, end - at))
                    if piece != bytes(len(piece)):
                        yield piece


def entries_in(line, most_work):
    """Counts the entries if this line is a whole bucket that isn't full, and is otherwise 0."""
    highs, lows = line[:8], line[8:]
    count = sum(high != 0 for high in highs)
    is_bucket = (
        count < 8
        # A line of tags can have the same shape, but has only a byte or two in place of a key.
        and highs[0] >= 1 << 16
        and not any(highs[count:] + lows[count:])
        and all(1 <= low & 0xFFFFFF <= most_work for low in lows[:count])
    )
    return count if is_bucket else 0


def check_buckets_fill_cache_lines():
    # Each position that's examined is on the winning line or is a dead end, and this deal has too
    # few to fill a bucket. A piece starts on a page, so it's cut here into cache lines.
    with dealt("6") as (proc, printed):
        examined = int(re.search(r"won \(([\d,]+) positions", printed)[1].replace(",", ""))
        found = sum(
            entries_in(line, examined)
            for piece in used_pieces(proc)
            for line in struct.iter_unpack(f"{CACHE_LINE // 4}I", piece)
            if line[0]
        )

    solution = subprocess.check_output([os.environ["PROGRAM"], "6", "--solution"])
    dead_ends = examined - solution.count(b" to the ")
    check(dead_ends >= 1000, f"{dead_ends} dead ends are too few to tell")
    check(
        dead_ends - QUEUE_SIZE <= found <= dead_ends,
        f"{found} of {dead_ends} dead ends are in buckets that fill one cache line",
    )


if not os.path.exists("/proc/self/status"):
    skip("it needs Linux's /proc")
check_memory_is_flat(peak_in_dealing, 1_000_000)
check_memory_is_flat(peak_in_a_hint, 2_000_000)  # Deal 28 itself needs nearly that.
check_buckets_fill_cache_lines()
