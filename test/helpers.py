"""What the scripts share, to stream through the built program, $PROGRAM, and to measure it."""
import os
import resource
import subprocess
import threading

ALLOWED_GROWTH_KB = 1024  # Under a byte for each row of the streams that have short lines.


def cpu_seconds():
    """The processor time of all the programs that have been run and waited for."""
    usage = resource.getrusage(resource.RUSAGE_CHILDREN)
    return usage.ru_utime + usage.ru_stime


def peak_kilobytes(grid):
    """It needs Linux's /proc, and the program has to be running still."""
    with open(f"/proc/{grid.pid}/status") as status:
        return next(int(line.split()[1]) for line in status if line.startswith("VmHWM"))


def expect_fixed_memory(peaks):
    assert peaks[-1] - peaks[0] < ALLOWED_GROWTH_KB, f"memory grew: {peaks} KB"


def start(*arguments):
    pipe = subprocess.PIPE
    command = [os.environ["PROGRAM"], *arguments]
    return subprocess.Popen(command, stdin=pipe, stdout=pipe, stderr=pipe)


def feed(grid, batches, then_close=True):
    """Writes batches of samples from another thread, which it returns."""
    def write():
        grid.stdin.writelines(batches)
        grid.stdin.flush()
        if then_close:
            grid.stdin.close()

    feeder = threading.Thread(target=write, daemon=True)
    feeder.start()
    return feeder


def expect_batches(grid, batches):
    """Compares the next results with each batch, and returns the peak memory after each.

    So that the program is still running, keep its input open, or leave more than a pipe holds.
    """
    peaks = []
    for number, results in enumerate(batches):
        assert grid.stdout.read(len(results)) == results, f"batch {number} is wrong"
        peaks.append(peak_kilobytes(grid))
    return peaks


def expect_end(grid, results):
    """Checks that just these results are left and that the run succeeds, and returns its report."""
    assert grid.stdout.read() == results, "the last results are wrong"
    report = grid.stderr.read().decode()
    assert grid.wait() == 0, report
    return report
