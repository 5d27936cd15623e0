"""Opens pages in Chromium, for the scripts that need to see what a reader does."""
import base64
import contextlib
import json
import os
import pathlib
import shutil
import subprocess
import sys


class Tab:
    """Speaks the DevTools protocol, whose messages are JSON with a zero byte after each."""

    def __init__(self, process):
        self.process, self.unread, self.session = process, b"", {}
        target = self.call("Target.createTarget", url="about:blank")
        self.session = self.call("Target.attachToTarget", flatten=True, **target)
        self.call("Page.enable")

    def send(self, method, **params):
        message = {"id": 1, "method": method, "params": params, **self.session}
        self.process.stdin.write(json.dumps(message).encode() + b"\0")
        self.process.stdin.flush()

    def receive(self):
        while b"\0" not in self.unread:
            chunk = self.process.stdout.read1()
            assert chunk, "Chromium has stopped"
            self.unread += chunk
        message, self.unread = self.unread.split(b"\0", 1)
        return json.loads(message)

    def call(self, method, **params):
        self.send(method, **params)
        while "id" not in (reply := self.receive()):
            pass
        assert "result" in reply, reply
        return reply["result"]

    def open(self, path):
        self.call("Page.navigate", url=path.as_uri())
        loaded = f"location.href == {json.dumps(path.as_uri())} && document.readyState == 'complete'"
        while not self.evaluate(loaded):
            pass

    def evaluate(self, script):
        return self.call("Runtime.evaluate", expression=script, returnByValue=True)["result"]["value"]

    def print(self, inches):
        """Returns a PDF. All but the paper is as the browser has it by default."""
        return base64.b64decode(self.call("Page.printToPDF", paperWidth=inches[0], paperHeight=inches[1])["data"])


@contextlib.contextmanager
def chromium():
    if not shutil.which("chromium"):
        pathlib.Path(os.environ["SKIP_FILE"]).write_text("Chromium isn't installed")
        sys.exit()

    # It reads from descriptor 3 and writes to 4. Its sandbox won't start as root, and it only gets our pages.
    command = (
        "exec timeout 300 chromium --headless --no-sandbox --user-data-dir=profile --remote-debugging-pipe"
        " 3<&0 4>&1 </dev/null >/dev/null 2>&1"
    )
    with subprocess.Popen(command, shell=True, stdin=subprocess.PIPE, stdout=subprocess.PIPE) as process:
        tab = Tab(process)
        try:
            yield tab
        finally:
            tab.session = {}
            tab.call("Browser.close")
