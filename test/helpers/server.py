"""Runs the built server, which `stet test --scripts` names in PROGRAM."""
import contextlib, os, pathlib, subprocess, tempfile, zipfile
from .client import PASSWORD, is_serving
from .waiting import wait_for


@contextlib.contextmanager
def serving(data):
    """Ida is its instructor."""
    settings = {"DATA": data, "ADMIN_EMAIL": "ida@example.com", "ADMIN_PASSWORD": PASSWORD}
    server = subprocess.Popen([os.environ["PROGRAM"]], env=os.environ | settings, stderr=subprocess.DEVNULL)
    try:
        wait_for("the server", is_serving)
        yield server
    finally:
        server.terminate()
        server.wait()


@contextlib.contextmanager
def unpacked(name):
    """Gives a data folder from one of the saved sites in test/, which upgrade.py describes."""
    with tempfile.TemporaryDirectory() as data:
        zipfile.ZipFile(pathlib.Path(__file__).parent.parent / name).extractall(data)
        yield data
