"""Runs the built program, $PROGRAM, and measures the memory that it holds."""
import hashlib
import os
import signal
import subprocess
import sys
import time
from collections import namedtuple

MAX_BYTES = 3_000_000_000
MAX_PLAN_BYTES = 1 << 20

# What the program printed is left in the file `out`, since it can be very long.
Run = namedtuple("Run", "exit_code printed_bytes errors peak_bytes seconds cpu_seconds")


def resident_bytes(pid):
    try:
        with open(f"/proc/{pid}/statm") as sizes:
            return int(sizes.read().split()[1]) * os.sysconf("SC_PAGE_SIZE")
    except OSError:
        return 0  # Without /proc, the peak is only known once the run has ended.


def run(plan, options=(), cores=4, max_seconds=float("inf")):
    """Stops the program if it goes over a limit, so that a failing test spares the machine."""
    assert len(plan.encode()) <= MAX_PLAN_BYTES
    with open("plan", "wb") as file:
        file.write(plan.encode())

    started = time.monotonic()
    with open("out", "wb") as out, open("err", "wb") as err:
        child = subprocess.Popen(
            [os.environ["PROGRAM"], "plan", *options],
            stdout=out,
            stderr=err,
            env={**os.environ, "STET_CORES": str(cores)},
        )

    while True:
        ended, status, usage = os.wait4(child.pid, os.WNOHANG)
        if ended:
            break
        if resident_bytes(child.pid) > MAX_BYTES or time.monotonic() - started > max_seconds:
            os.kill(child.pid, signal.SIGKILL)
        time.sleep(0.01)

    child.returncode = os.waitstatus_to_exitcode(status)
    with open("err", encoding="utf-8") as err:
        errors = err.read()
    peak_bytes = usage.ru_maxrss * (1 if sys.platform == "darwin" else 1024)
    seconds = time.monotonic() - started
    return Run(child.returncode, os.path.getsize("out"), errors, peak_bytes, seconds, usage.ru_utime)


def printed():
    """The last run's output."""
    with open("out", encoding="utf-8") as out:
        return out.read()


def add_printed(digest):
    """Adds the last run's output a piece at a time, since it may be a gigabyte."""
    with open("out", "rb") as out:
        while piece := out.read(1 << 20):
            digest.update(piece)


def is_refusal(result):
    return (
        result.exit_code == 4
        and result.printed_bytes == 0
        and result.errors.startswith("payday: this plan is too big to work out exactly")
    )


failures = []


def expect(title, result, is_right):
    """Every run has to stay within the limit, whatever else is expected of it."""
    has_passed = is_right and result.peak_bytes <= MAX_BYTES
    print(
        f"{'ok' if has_passed else 'FAILED'}: {title}: exit code {result.exit_code},"
        f" {result.peak_bytes / 1e9:.2f} GB, {result.seconds:.1f} s",
        flush=True,
    )
    if not has_passed:
        failures.append(title)


def expect_refusal(title, plan, options=(), cores=4):
    result = run(plan, options, cores)
    expect(title, result, is_refusal(result))


def expect_report(title, plan, checksum, options=(), cores=4, max_seconds=float("inf")):
    """`checksum` is how the SHA-256 of the right report begins."""
    result = run(plan, options, cores, max_seconds)
    digest = hashlib.sha256()
    add_printed(digest)
    expect(title, result, result.exit_code == 0 and digest.hexdigest().startswith(checksum))


def expect_reports(title, plans, checksum, options=(), max_seconds=float("inf")):
    """`checksum` is of all the reports, and `max_seconds` is for each. Returns the runs."""
    digest, results = hashlib.sha256(), []
    for number, plan in enumerate(plans):
        result = run(plan, options, max_seconds=max_seconds)
        is_in_time = result.exit_code == 0 and result.seconds < max_seconds
        expect(f"{title}, number {number}", result, is_in_time)
        add_printed(digest)
        results.append(result)
    expect(f"{title}, by their checksum", results[-1], digest.hexdigest().startswith(checksum))
    return results


def finish():
    sys.exit(1 if failures else 0)
