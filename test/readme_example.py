#!/usr/bin/env python3
"""README.md's example runs as it's shown, and gets the replies that it shows."""
import json, os, pathlib, re, subprocess
from harness import TOKEN, with_server

README = (pathlib.Path(__file__).resolve().parent.parent / "README.md").read_text()


def blocks(language):
    return "".join(re.findall(f"```{language}\n(.*?)```", README, re.S))


def replies_in(text):
    replies = []
    while text := text.strip():
        reply, end = json.JSONDecoder().raw_decode(text)
        replies.append(reply)
        text = text[end:]
    return replies


def check():
    settings = {**os.environ, "ADMIN_TOKEN": TOKEN}
    printed = subprocess.check_output(["sh", "-ec", blocks("sh")], env=settings, text=True)
    shown = replies_in(blocks("json"))
    assert shown and replies_in(printed) == shown, printed


with_server(check)
