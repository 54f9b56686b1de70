#!/usr/bin/env python3
"""Checks that the built collector refuses a bad setting before it makes a data folder."""
import os
import subprocess

from support.rig import CODES, prepare_command

for codes, hang_after in [(CODES, "0s"), (CODES.replace("success", "stage"), "5s")]:
    refused = subprocess.run([*prepare_command(codes), "--hang-after", hang_after], timeout=60)
    assert refused.returncode == 2, refused
    assert not os.path.exists("data")
