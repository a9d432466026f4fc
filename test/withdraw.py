#!/usr/bin/env python3
# Withdraws a long queue from under a running worker. Both print every report, in order.
import json
import select
import subprocess
import time

import little_wiki as wiki

requests = [wiki.rename(f"Wrong {n % 20_000}", f"A{n}", "B", bot="Typo") for n in range(100_000)]
wiki.submit(requests)
arguments = [wiki.program, "run", "queue", "--gather", "10m", "--until-idle"]
with subprocess.Popen(arguments, env=wiki.environment, stdout=subprocess.PIPE) as worker:
    try:
        # Once it has printed one of these, it's known to be following the journal.
        while not select.select([worker.stdout], [], [], 1)[0]:
            assert worker.poll() is None
            wiki.submit([wiki.rename("Probe", "A", "B", bot="Probe")])
            wiki.command("withdraw", "queue", "Probe", "main")
        start = time.monotonic()
        withdrawn = wiki.command("withdraw", "queue", "Typo", "main")
        printed = [json.loads(line) for line in worker.communicate(timeout=240)[0].splitlines()]
    finally:
        worker.kill()
print(f"withdrawing 100,000 requests: {time.monotonic() - start:.1f} s")
assert [report["id"] for report in withdrawn] == [request["id"] for request in requests]
assert worker.returncode == 0 and [report for report in printed if report["bot"] == "Typo"] == withdrawn
assert wiki.command("report", "queue")[-len(withdrawn):] == withdrawn
