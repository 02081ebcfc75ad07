"""Keeps a script's checks apart, so that none can rely on files that another left."""

import contextlib
import os
import tempfile


@contextlib.contextmanager
def empty_folder():
    """Works in a new folder, and then removes it."""
    outer = os.getcwd()
    with tempfile.TemporaryDirectory(dir=outer) as folder:
        os.chdir(folder)
        try:
            yield
        finally:
            os.chdir(outer)


def check(function):
    """Runs a function where it's defined, in an empty folder. If it fails, the traceback names it."""
    with empty_folder():
        function()
