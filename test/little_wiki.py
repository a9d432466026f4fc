# A MediaWiki stand-in on the loopback address, and helpers for the scripts that run the built program against it.
import http.server
import json
import os
import subprocess
import threading
import urllib.parse

program = os.environ["PROGRAM"]
port = int(os.environ["PORT"])
environment = {**os.environ, "WIKI_URL": f"http://127.0.0.1:{port}/w/api.php", "WIKI_TOKEN": "placeholder-token"}

lock = threading.RLock()
titles = []  # A page's id is its position here.
histories = {}
last_revision = 0


def write(title, text, user="Pat", comment=""):
    global last_revision
    with lock:
        if title not in histories:
            titles.append(title)
        last_revision += 1
        slots = {"main": {"contentmodel": "wikitext", "content": text}}
        revision = {"revid": last_revision, "user": user, "comment": comment, "slots": slots}
        histories.setdefault(title, []).append(revision)
        return last_revision


def text_of(title):
    return histories[title][-1]["slots"]["main"]["content"]


def answer(fields):
    if fields.get("meta") == "tokens":
        return {"query": {"tokens": {"csrftoken": "t+\\"}}}
    if fields["action"] == "edit":
        title = titles[int(fields["pageid"])]
        if int(fields["baserevid"]) != histories[title][-1]["revid"]:
            return {"error": {"code": "editconflict"}}
        return {"edit": {"result": "Success", "newrevid": write(title, fields["text"], "Queue", fields["summary"])}}

    title = fields.get("titles") or titles[int(fields["pageids"])]
    if title not in histories:
        return {"query": {"pages": [{"missing": True}]}}
    end = int(fields.get("rvcontinue", len(histories[title])))
    start = max(end - int(fields.get("rvlimit", 1)), 0)
    page = {"pageid": titles.index(title), "revisions": histories[title][start:end][::-1]}
    return {"query": {"pages": [page]}, **({"continue": {"rvcontinue": str(start)}} if start else {})}


class Api(http.server.BaseHTTPRequestHandler):
    def do_GET(self, form=""):
        address = urllib.parse.urlsplit(self.path)
        assert address.path == "/w/api.php" and self.headers["Authorization"] == "Bearer placeholder-token"
        with lock:
            body = json.dumps(answer(dict(urllib.parse.parse_qsl(f"{address.query}&{form}")))).encode()
        self.send_response(200)
        self.send_header("Content-Length", str(len(body)))
        self.end_headers()
        self.wfile.write(body)

    def do_POST(self):
        self.do_GET(self.rfile.read(int(self.headers["Content-Length"])).decode())

    def log_message(self, *_):
        pass


def serve():
    server = http.server.ThreadingHTTPServer(("127.0.0.1", port), Api)
    threading.Thread(target=server.serve_forever, daemon=True).start()


def rename(page, old, new, bot="Links"):
    return {"id": old, "bot": bot, "rule": "main", "page": page, "action": "rename_link", "from": old, "to": new}


def set_value(page, parameter, value, **aim):
    change = {"action": "set_value", "template": "Item", "parameter": parameter, "value": value}
    return {"id": parameter, "bot": "Stats", "rule": "main", "page": page, **change, **aim}


def command(*arguments, input=""):
    result = subprocess.run(
        [program, *arguments], input=input, env=environment, text=True, stdout=subprocess.PIPE, check=True, timeout=240
    )
    return [json.loads(line) for line in result.stdout.splitlines()]


def submit(requests):
    command("submit", "queue", input="".join(json.dumps(request) + "\n" for request in requests))


quickly = ["--gather", "0s", "--saves-per-minute", "6000"]


def work_on(requests):
    submit(requests)
    return [report["outcome"] for report in command("run", "queue", "--until-idle", *quickly)]
