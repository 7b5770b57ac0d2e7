"""Starts the built server for a script, and calls it as the page would."""
import contextlib, json, os, re, subprocess, time, urllib.request, uuid
from pathlib import Path

URL = os.environ["URL"].rstrip("/")
PASSWORD = "a-long-password"


class Client:
    def __init__(self):
        self.opener = urllib.request.build_opener(urllib.request.HTTPCookieProcessor())

    def call(self, path, **arguments):
        headers = {"content-type": "application/json", "origin": URL, "idempotency-key": str(uuid.uuid4())}
        request = urllib.request.Request(f"{URL}/_calls/{path}", json.dumps(arguments).encode(), headers)
        return json.load(self.opener.open(request, timeout=60))


def eventually(attempt):
    for _ in range(3000):
        try:
            if found := attempt():
                return found
        except OSError:
            pass
        time.sleep(0.02)
    raise TimeoutError("the server didn't get there in a minute")


def signed_in(name):
    client = Client()
    client.call("account/sign_in", email=f"{name}@example.com", password=PASSWORD)
    return client


def joined(name, log):
    """Signs someone up with the code that the server logs."""
    client, email = Client(), f"{name}@example.com"
    account = dict(name=name, email=email, password=PASSWORD)
    client.call("account/join", **account, code=None)
    mail = re.compile(f'to "{email}"' + r".*?mail: +(\w{4}-\w{4}-\w{4})", re.S)
    code = eventually(lambda: mail.search(log.read_text()))[1]
    client.call("account/join", **account, code=code)
    return client


@contextlib.contextmanager
def running_server(folder):
    """Runs it on the data in `folder`/data, and gives the path of its log."""
    log = Path(folder, "log")
    settings = dict(DATA=f"{folder}/data", ADMIN_EMAIL="admin@example.com", ADMIN_PASSWORD=PASSWORD, SMTP="log")
    server = subprocess.Popen([os.environ["PROGRAM"]], env=os.environ | settings, stdout=log.open("w"), stderr=subprocess.STDOUT)
    try:
        eventually(lambda: urllib.request.urlopen(f"{URL}/healthz"))
        yield log
    except BaseException:
        print(log.read_text()[-2000:])
        raise
    finally:
        server.terminate()
        server.wait()
