#!/usr/bin/env python3
"""Runs README.md's own commands for a pour, and expects each field that it quotes from a reply."""
import json
import os
import re
import subprocess
import tempfile

from support.readme import COMMANDS, section

PORT = os.environ["PORT"]
[START] = COMMANDS.findall(section("Starting the service"))
INTRODUCTION, *STEPS = section("A pour from its plan to its close").split("\n**")
[CALLERS] = COMMANDS.findall(INTRODUCTION)
assert len(STEPS) == 6

with tempfile.TemporaryDirectory() as folder:
    def start(commands):
        return subprocess.Popen(["sh", "-c", commands.replace("8080", PORT)], cwd=folder,
                                stdout=subprocess.PIPE, text=True)

    os.mkdir(os.path.join(folder, "tmp"))
    os.symlink(os.environ["PROGRAM"], os.path.join(folder, "tmp", "main"))
    service = start("exec env" + START)
    try:
        ready = service.stdout.readline()
        assert ready.startswith("ready") and PORT in ready, ready
        for step in STEPS:
            [command] = COMMANDS.findall(step)
            reply = json.loads(start(CALLERS + command).communicate()[0])
            quoted = json.loads("{" + ",".join(re.findall(r'`("\w+":[^`]+)`', step)) + "}")
            assert quoted and quoted.items() <= reply.items(), (command, reply)
    finally:
        service.kill()
        service.wait()
