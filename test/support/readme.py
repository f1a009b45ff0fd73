"""Reads README.md's instructions, so that the tests do just what a reader would."""
import os
import re
import textwrap

with open(os.path.join(os.path.dirname(__file__), "..", "..", "README.md")) as file:
    TEXT = file.read()


def starts():
    """Returns the variables that each command to start the server sets, in the order given."""
    settings = re.findall(r"^    (.*)tmp/main", TEXT, re.MULTILINE)
    return [dict(word.split("=") for word in words.split()) for words in settings]


def code_after(words):
    """Returns the first block of code that follows these words, without its indent."""
    block = re.search(r"\n\n((?:    .*\n|\n)+)", TEXT[TEXT.index(words):])[1]
    return textwrap.dedent(block).strip() + "\n"


def memory_settings():
    """Returns each value that it gives for STET_MEMORY."""
    return re.findall(r"STET_MEMORY=(\w+)", TEXT)
