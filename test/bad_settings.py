#!/usr/bin/env python3
"""The built program won't start with a bad setting, and says which it is."""
import os, subprocess
from harness import TOKEN


def expect_refusal(setting, **given):
    others = {name: value for name, value in os.environ.items() if name != "ADMIN_TOKEN"}
    ended = subprocess.run(
        [os.environ["PROGRAM"]], env={**others, **given}, capture_output=True, text=True, timeout=60
    )
    assert ended.returncode == 2 and setting in ended.stderr, ended


expect_refusal("ADMIN_TOKEN")
expect_refusal("ADMIN_TOKEN", ADMIN_TOKEN="x" * 15)
expect_refusal("TIME_ZONE", ADMIN_TOKEN=TOKEN, TIME_ZONE="Mars/Olympus")
