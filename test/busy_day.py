#!/usr/bin/env python3
# Four bots submit, a person edits and the worker runs, all at the same time. The worker is restarted partway through.
import concurrent.futures
import signal
import subprocess
import time

import little_wiki as wiki

pages = [f"Page {number}" for number in range(5)]
links = " ".join(f"[[Old {bot}-{turn}]]" for bot in range(4) for turn in range(10))
quoted = "\r\n<pre>[[Old 0-0]]</pre>\n s = [[Old 1-1]]\t\né"
for page in pages:
    wiki.write(page, links + quoted)
wiki.serve()


def bot(number):
    for turn in range(10):
        wiki.submit(wiki.rename(page, f"Old {number}-{turn}", f"New {number}-{turn}", f"Bot {number}") for page in pages)
        time.sleep(0.3)


def person():
    for line in range(300):
        with wiki.lock:
            for page in pages:
                wiki.write(page, f"{wiki.text_of(page)}\nline {line}")
        time.sleep(0.01)


def operator():
    for _ in range(2):
        arguments = [wiki.program, "run", "queue", *wiki.quickly]
        with subprocess.Popen(arguments, env=wiki.environment, stdout=subprocess.DEVNULL) as worker:
            time.sleep(1.5)
            worker.terminate()
        assert worker.returncode == -signal.SIGTERM, worker.returncode


with concurrent.futures.ThreadPoolExecutor(6) as pool:
    for work in [pool.submit(person), pool.submit(operator), *[pool.submit(bot, number) for number in range(4)]]:
        work.result()
wiki.work_on([])

expected = links.replace("Old", "New") + quoted + "".join(f"\nline {line}" for line in range(300))
assert all(wiki.text_of(page) == expected for page in pages)
assert [report["outcome"] for report in wiki.command("report", "queue")] == ["applied"] * 200

wiki.write("Page 0", expected.replace("[[New 0-0]]", "[[Old 0-0]]"))
assert wiki.work_on([wiki.rename("Page 0", "Old 0-0", "New 0-0")]) == ["refused"]
