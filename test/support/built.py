"""Starts the built server for a script, and calls it."""
import contextlib, json, os, re, subprocess, time, urllib.request
from pathlib import Path

PASSWORD = "a-long-password"


@contextlib.contextmanager
def server(folder):
    settings = dict(os.environ, DATA=f"{folder}/data", SMTP="log",
                    ADMIN_EMAIL="admin@example.com", ADMIN_PASSWORD=PASSWORD)
    with open(f"{folder}/log", "w") as log:
        process = subprocess.Popen([os.environ["PROGRAM"]], env=settings, stdout=log, stderr=log)
    try:
        find_in_log(folder, r"ready \d+")
        yield
    finally:
        process.kill()
        process.wait()


def find_in_log(folder, pattern):
    for _ in range(300):
        log = Path(folder, "log").read_text()
        if found := re.search(pattern, log):
            return found
        time.sleep(0.1)
    raise TimeoutError(f"{pattern} isn't in the log:\n{log}")


class Writer:
    cookie = ""

    def call(self, export, /, **arguments):
        request = urllib.request.Request(
            f"{os.environ['URL']}/_calls/{export}", json.dumps(arguments).encode(),
            {"content-type": "application/json", "cookie": self.cookie})
        with urllib.request.urlopen(request, timeout=30) as reply:
            if cookies := reply.headers.get_all("set-cookie"):
                self.cookie = "; ".join(cookie.split(";")[0] for cookie in cookies)
            return json.load(reply)
