"""How the scripts start the built program."""
import collections
import contextlib
import os
from subprocess import DEVNULL, PIPE, Popen

# A run takes under a second. One that took quadratic time would need many minutes.
TIME_LIMIT_SECONDS = 30

Outcome = collections.namedtuple("Outcome", "exit_code output message")


@contextlib.contextmanager
def started(*args, cores=None, stdin=DEVNULL, stdout=PIPE, pass_fds=()):
    """Yields the running program, and kills it afterward if it hasn't ended."""
    command = [os.environ["PROGRAM"], *map(str, args)]
    env = {**os.environ, "STET_CORES": str(cores)} if cores else None
    process = Popen(command, stdin=stdin, stdout=stdout, stderr=PIPE, pass_fds=pass_fds, env=env)
    with process:
        try:
            yield process
        finally:
            process.kill()


def finish(process, piped=None):
    output, message = process.communicate(piped, timeout=TIME_LIMIT_SECONDS)
    return Outcome(process.returncode, (output or b"").decode(), message.decode())


def run(*args, piped=None, **setup):
    """Runs the program to its end. `piped` has any bytes to send it through a pipe."""
    if piped is not None:
        setup["stdin"] = PIPE

    with started(*args, **setup) as process:
        return finish(process, piped)


def output_of(*args, **setup):
    """Returns the output of a run that has to succeed."""
    code, output, message = run(*args, **setup)
    assert (code, message) == (0, ""), f"{args} exited with {code}: {message}"
    return output
