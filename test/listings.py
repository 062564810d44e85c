"""Reads what the program lists, for the scripts beside this file."""


def words_by_line(text):
    return [line.split() for line in text.splitlines()]


def table(text):
    """Returns the words of each line under the heading."""
    return words_by_line(text)[1:]
