"""Runs the built command against a stand-in server.

The test runner gives each script the command as PROGRAM, and a free port as PORT.
"""
import json
import os
import subprocess
import threading

URL = f"http://127.0.0.1:{os.environ['PORT']}/addresses"


def start(server):
    """Serves at URL until the script ends."""
    listener = server.listen(int(os.environ["PORT"]))
    threading.Thread(target=listener.serve_forever, daemon=True).start()
    return server


def rollcall(*options, token=None):
    environment = os.environ | ({"ROLLCALL_TOKEN": token} if token else {})
    command = [os.environ["PROGRAM"], URL, *options]
    return subprocess.run(command, env=environment, capture_output=True, text=True)


def read_report(name):
    with open(name, encoding="utf-8") as file:
        return json.load(file)
