"""Saves the three files and runs the built program on them, for the scripts in this folder."""
import os
import subprocess


def save(**files):
    """Saves each list of lines under its keyword, as in save(marks=["Acme"])."""
    for path, lines in files.items():
        with open(path, "w", encoding="utf-8") as file:
            file.write("\n".join(lines))


def run(*arguments, piped=None, program=None, timeout=None):
    """Runs the program with the saved marks and table, and with `piped` as its standard input."""
    command = [program or os.environ["PROGRAM"], "--marks", "marks", "--table", "table", *arguments]
    stdin = None if piped is None else piped.encode()
    done = subprocess.run(command, input=stdin, capture_output=True, timeout=timeout)
    done.stdout, done.stderr = done.stdout.decode(), done.stderr.decode()
    return done


def report_of(*arguments, **options):
    """Returns the report of a run that has to check every name."""
    done = run(*arguments, **options)
    assert done.returncode == 0, (done.returncode, done.stderr[:1000])
    return done.stdout
