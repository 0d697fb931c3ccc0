#!/usr/bin/env python3
"""Checks that a large request doesn't keep the built server busy."""
import sys
import time
import urllib.error

from support.observatory import running_server

# An ordinary request takes a few hundredths of this.
SECONDS_ALLOWED = 2

with running_server() as server:
    start = time.monotonic()
    try:
        server.call("logbook/list", query={"search": " ".join(f"w{n}" for n in range(130_000))})
    except (urllib.error.HTTPError, ConnectionError):
        pass
    if (seconds := time.monotonic() - start) > SECONDS_ALLOWED:
        sys.exit(f"a search of an empty log took {seconds:.1f} s")
