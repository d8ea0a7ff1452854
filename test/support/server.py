"""Runs the built server for a script, and sends it requests."""
import http.client
import json
import os
import subprocess
import time

MAX_OPERATIONS = 100
TOKENS = {name: f"token-of-{name}-for-tests" for name in ["imaging", "power", "director"]}


class Server:
    """Runs PROGRAM on PORT during a `with` block. `settings` are more environment variables."""

    def __init__(self, **settings):
        tokens = ",".join(f"{name}:{token}" for name, token in TOKENS.items())
        self._environment = {**os.environ, "TOKENS": tokens, **settings}
        self.revision = 0  # the latest that `edit` has made

    def __enter__(self):
        self._start()
        return self

    def __exit__(self, *_):
        self._kill()

    def crash_and_restart(self):
        self._kill()
        self._start()

    def _start(self):
        self._process = subprocess.Popen(
            [os.environ["PROGRAM"]], env=self._environment, stdout=subprocess.PIPE
        )
        assert self._process.stdout.readline().startswith(b"ready")

    def _kill(self):
        self._process.kill()
        self._process.wait()

    def call(self, who, path, body=None, status=200, label=None):
        """Returns the reply, which has to have this status. With a label, it prints the time."""
        began = time.monotonic()
        connection = http.client.HTTPConnection("127.0.0.1", int(os.environ["PORT"]), timeout=60)
        headers = {"authorization": f"Bearer {TOKENS[who]}", "content-type": "application/json"}
        connection.request("POST" if body else "GET", path, body and json.dumps(body), headers)
        response = connection.getresponse()
        text = response.read()
        connection.close()
        if label:
            print(f"{label}: {time.monotonic() - began:.2f} s", flush=True)
        assert response.status == status, (label, response.status, text[:300])
        return json.loads(text)

    def edit(self, operations, status=201, label=None, base=None):
        """Sends an edit as imaging, on the latest revision unless `base` gives another."""
        body = {"base": self.revision if base is None else base, "operations": operations}
        reply = self.call("imaging", "/edits", body, status, label)
        self.revision = reply.get("revision", self.revision)
        return reply

    def edit_in_batches(self, operations):
        for at in range(0, len(operations), MAX_OPERATIONS):
            self.edit(operations[at:at + MAX_OPERATIONS])
