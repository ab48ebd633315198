#!/usr/bin/env python3
"""Runs the tour in README.md, and compares each reply with the one that's shown there."""
import os
import pathlib
import re
import shutil
import subprocess

README = pathlib.Path(__file__).resolve().parent.parent / "README.md"
TOKENS = {"CHIEF_TOKENS": "ann:ann-0123456789abcdef", "STAFF_TOKENS": "bo:bo-0123456789abcdef"}


def on_any_day(replies):
    """Leaves out the layout, and the dates, periods and revisions, which differ from run to run."""
    replies = re.sub(r"\d{4}-\d\d(-\d\d(T[\d:.]+Z)?)?|[0-9a-f]{32}", "?", replies)
    return re.sub(r"\n *", "", replies)


def main():
    if not shutil.which("curl"):
        pathlib.Path(os.environ["SKIP_FILE"]).write_text("the tour needs curl")
        return

    tour = README.read_text().split("## A tour")[1].split("\n## ")[0]
    code = [line[4:] for line in tour.splitlines() if line.startswith("    ")]
    shown = "\n".join(line[2:] for line in code if line.startswith("# "))
    commands = "\n".join(code).replace(":8080", f":{os.environ['PORT']}")

    server = subprocess.Popen(
        [os.environ["PROGRAM"]], env=os.environ | TOKENS, stdout=subprocess.PIPE,
        stderr=subprocess.DEVNULL)
    try:
        assert server.stdout.readline(), "the server didn't start"
        replies = subprocess.check_output(["bash", "-ec", commands], text=True, timeout=120)
    finally:
        server.kill()
        server.wait()

    assert shown and on_any_day(replies) == on_any_day(shown), replies


main()
