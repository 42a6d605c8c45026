"""Starts the built server and talks to it, for the scripts in this folder."""
import json, os, socket, subprocess, time

PORT = int(os.environ["PORT"])
TOKEN = "token-of-tester-mina"
servers = []


def launch(quests, *flags, **settings):
    return launch_on_text(json.dumps({"quests": quests}), *flags, **settings)


def launch_on_text(text, *flags, **settings):
    with open("quests.json", "w") as file:
        file.write(text)
    servers.append(subprocess.Popen(
        [os.environ["PROGRAM"], "--listen", f"127.0.0.1:{PORT}", "--quests", "quests.json", *flags],
        env={**os.environ, **settings, "TOKENS": f"mina:{TOKEN}"}, stdout=subprocess.PIPE))
    return servers[-1]


def start(quests, *flags, **settings):
    server = launch(quests, *flags, **settings)
    assert server.stdout.readline().startswith(b"listening")
    return server


def stop(server):
    """Asks the server to stop, which it has to do cleanly."""
    server.terminate()
    assert server.wait() == 0


def kill(server):
    server.kill()
    server.wait()


class Tester:
    def __init__(self, character):
        self.socket = socket.create_connection(("127.0.0.1", PORT), timeout=120)
        self.file = self.socket.makefile(encoding="utf-8")
        self.expect(f"LOGIN {TOKEN}", "OK")
        self.expect(f"CREATE {character}", ("OK", "ERR exists"))
        self.expect(f"SELECT {character}", "OK")

    def expect(self, command, status):
        """Returns the reply's lines of detail, split into words, and keeps its last as `status`."""
        began, details = time.time(), []
        self.socket.sendall(f"{command}\n".encode())
        while (line := self.file.readline()).startswith("  "):
            details.append(line.split())
        assert line.startswith(status), (command[:80], line)
        self.status = line
        if time.time() - began > 0.2:
            print(f"{command[:30]} took {time.time() - began:.1f} s")
        return details


def run_all(*tests):
    try:
        for test in tests:
            test()
    finally:
        for server in servers:
            kill(server)
