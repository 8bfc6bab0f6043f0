#!/usr/bin/env python3
"""Reruns a line that has as many recordings as a tester may keep."""
import os
import shutil
import subprocess
import sys

from client import call, must, result_of, running_server, sign_up, timing, upload
from sounds import BLOCK_SAMPLES, SILENCE

MAX_RECORDINGS = 100_000
ONE_BLOCK = SILENCE * BLOCK_SAMPLES

if not shutil.which("psql"):
    with open(os.environ["SKIP_FILE"], "w") as reason:
        reason.write("psql isn't installed")
    sys.exit()


def sql(statement):
    command = ["psql", os.environ["DATABASE_URL"], "-XAtq", "-c", statement]
    return subprocess.run(command, check=True, stdout=subprocess.PIPE, text=True).stdout.strip()


def copy_the_recording(times):
    columns = "tester_id, line_id, name, duration_ms, expected, thresholds, status, heard, digits"
    sql(f"""
        with copies as (
          insert into recording ({columns})
          select {columns} from recording, generate_series(1, {times}) returning id)
        insert into audio_file select tester_id, copies.id, size_bytes, content from copies, audio_file;
        analyze recording, audio_file""")


with running_server():
    line = sign_up("ann")
    result_of(must(201, upload(line, ONE_BLOCK, "")))
    copy_the_recording(MAX_RECORDINGS - 2)
    result_of(must(201, upload(line, ONE_BLOCK, "")))
    assert must(409, upload(line, ONE_BLOCK, ""))["code"] == "over_quota"

    # The second rerun finds a few recordings done, and most still waiting.
    for _ in range(2):
        with timing("accepting the rerun"):
            assert must(202, call("POST", f"{line}/rerun", {})) == {"recordings": MAX_RECORDINGS}

    # Each recording that's waiting has exactly one job, and no other has any.
    assert sql("""
        select array(select id from recording where status = 'waiting' order by 1)
          = array(select (value::jsonb ->> 'recording_id')::bigint from st_jobs order by 1)""") == "t"

    # Another tester doesn't wait behind them.
    assert result_of(must(201, upload(sign_up("bob"), ONE_BLOCK, "")))["status"] == "done"
    assert sql("select count(*) > 0 from recording where status = 'waiting'") == "t"
