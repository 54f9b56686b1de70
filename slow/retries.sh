#!/bin/sh
# Times reports on 20,000 failures, which take about a minute to send. Like the scripts in test/, it
# runs in an empty folder, with the built program's path in PROGRAM and a free port in PORT.
exec python3 "$(dirname "$0")/../test/retries.py" --large
