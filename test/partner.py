"""What the scripts share: a conversation with the built program, $PROGRAM, and reading its answers."""
import os
import pathlib
import re
import subprocess

NOTEBOOK = pathlib.Path("notebook.json")


def transcript(*lines, is_fresh=True):
    """Returns all that is printed. A fresh conversation has an empty notebook."""
    if is_fresh:
        NOTEBOOK.unlink(missing_ok=True)
    typed = "".join(f"{line}\n" for line in lines)
    command = [os.environ["PROGRAM"], "--notebook", NOTEBOOK]
    return subprocess.run(command, input=typed, text=True, capture_output=True, check=True).stdout


def converse(*lines, is_fresh=True):
    """Returns what is printed for each line."""
    printed = transcript(*lines, is_fresh=is_fresh)
    return [response.rstrip() for response in re.split(r"^[>?] .*\n", printed, flags=re.M)[1:]]


def answers_in(printed):
    return re.findall(r"^ +\d+\. +(.*?) +\((?:exact|loose)", printed, flags=re.M)


def vowels_in(printed):
    return re.search(r"^ +vowels +(.*)", printed, flags=re.M)[1].split()


def asked_in(printed):
    return re.findall(r"^(?:I don't know|Which) \"(.*?)\"", printed, flags=re.M)


def offered(*lines, asked=(), is_fresh=True, mores=10):
    """Returns the words in the answers to the last line, and in those of some /more's.

    The partner has to ask about just the words in `asked`.
    """
    responses = converse(*lines, *["/more"] * mores, is_fresh=is_fresh)
    assert asked_in("\n".join(responses)) == list(asked), responses
    lists = responses[-1 - mores:]
    assert len(answers_in(lists[0])) == 5, (lines, lists[0])
    return set(re.findall(r"[\w']+", " ".join(answers_in("\n".join(lists))).lower()))


def expect_never(words, *lines, **options):
    """Expects none of the words to be offered. It takes the options of `offered`."""
    repeated = offered(*lines, **options) & set(words.split())
    assert not repeated, f"{lines} got {sorted(repeated)}"
