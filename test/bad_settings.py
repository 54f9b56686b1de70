#!/usr/bin/env python3
"""Checks that the built collector refuses a bad setting before it makes a data folder."""
import os
import pathlib
import subprocess

ADDRESS = f"127.0.0.1:{os.environ['PORT']}"

for codes, hang_after in [("01 start\nA0 success\n", "0s"), ("01 start\n", "5s")]:
    pathlib.Path("codes").write_text(codes)
    command = [os.environ["PROGRAM"], "--adapters", ADDRESS, "--listen", ADDRESS, "--codes", "codes"]
    refused = subprocess.run([*command, "--hang-after", hang_after], timeout=60)
    assert refused.returncode == 2, refused
    assert not os.path.exists("data")
