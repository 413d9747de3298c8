#!/usr/bin/env python3
"""Sends $PROGRAM's messages to each kind of place, which MERGED and the inputs mustn't share.

The simulated machine of the other tests has no redirections. This writes in the current folder.
"""
import fcntl
import itertools
import os
import socket
import subprocess
import termios
import tty
from pathlib import Path

# The stray byte in ours gives a warning. Merging with `weaker` gives a conflict too.
INPUTS = {
    "layout": b"endian little\nheader {\ncount of items: u8\n}\n"
    b"table items {\nkey id: u8\nprice: u8\n}\n",
    "original": b"\x01\x07\x0a",
    "ours": b"\x01\x07\x0cx",
    "weaker": b"\x01\x07\x08",
    "choices": b"# None yet.\n",
}
MERGED = b"\x01\x07\x0c"
WARNING = b"binmerge: warning: ours: ignoring 1 nonzero byte that the layout doesn't describe\n"
CONFLICT = b"items[7].price: both changed it from 10, ours to 12 and theirs to 8; kept ours\n"
STREAMS = {"stdout": (1, "standard output"), "stderr": (2, "standard error")}


def merge(out, theirs="weaker", choices="choices", **options):
    options = {"stdout": subprocess.PIPE, "stderr": subprocess.PIPE} | options
    files = ["layout", "original", "ours", theirs, "-o", out, "--choices", choices]
    return subprocess.run([os.environ["PROGRAM"], "merge", *files], timeout=60, **options)


# Each place gives a descriptor to write to, one to read that from, and its own names.
def file():
    for name in ["log", "hard", "soft"]:
        Path(name).unlink(missing_ok=True)
    writer = os.open("log", os.O_WRONLY | os.O_CREAT)
    os.link("log", "hard")
    os.symlink("log", "soft")
    return writer, os.open("log", os.O_RDONLY), ["log", os.path.abspath("log"), "hard", "soft"]


def pipe():
    reader, writer = os.pipe()
    return writer, reader, []


def named_pipe():
    Path("fifo").unlink(missing_ok=True)
    os.mkfifo("fifo")
    reader = os.open("fifo", os.O_RDONLY | os.O_NONBLOCK)
    return os.open("fifo", os.O_WRONLY), reader, ["fifo"]


def connection():
    writer, reader = socket.socketpair()
    return writer.detach(), reader.detach(), []


def terminal():
    reader, writer = os.openpty()
    tty.setraw(writer)
    return writer, reader, [os.ttyname(writer), "/dev/tty"]


def drain(writer, reader):
    """Returns all that has been written since the last call."""
    os.write(writer, b"END")
    data = b""
    while not data.endswith(b"END"):
        piece = os.read(reader, 4096)
        assert piece, data
        data += piece
    return data.removesuffix(b"END")


def in_terminal(descriptor, reopened=None):
    """Makes it the program's own terminal, and has the descriptor `reopened` go to /dev/tty."""
    def start():
        os.setsid()
        fcntl.ioctl(descriptor, termios.TIOCSCTTY, 0)
        if reopened:
            os.dup2(os.open("/dev/tty", os.O_WRONLY), reopened)
    return start


def check_place(place, stream, is_reopened=False):
    number, title = STREAMS[stream]
    writer, reader, names = place()
    start = in_terminal(writer, is_reopened and number) if place is terminal else None

    def messages(out, theirs):
        run = merge(out, theirs, **{stream: writer}, pass_fds=[writer], preexec_fn=start)
        setattr(run, stream, drain(writer, reader))
        return run.returncode, run.stdout, run.stderr

    Path("link").unlink(missing_ok=True)
    os.symlink(f"/dev/{stream}", "link")
    names += [f"/dev/{stream}", f"/dev/fd/{number}", f"/dev/fd/{writer}", "link"]
    for out, theirs in itertools.product(names, ["weaker", "original"]):
        found = messages(out, theirs)
        reason = f"binmerge: {out} is where {title} goes\n".encode()
        assert found == (2, b"", reason), (place.__name__, stream, out, found)

    for out in ["/dev/null", "merged"]:
        found = messages(out, "weaker")
        assert found == (1, CONFLICT, WARNING), (place.__name__, stream, out, found)
    assert Path("merged").read_bytes() == MERGED
    os.remove("merged")


for name, contents in INPUTS.items():
    Path(name).write_bytes(contents)

for stream in STREAMS:
    for place in [file, pipe, named_pipe, connection, terminal]:
        check_place(place, stream)
    check_place(terminal, stream, is_reopened=True)

# No message is added to an input, not even the reason for a refusal.
for name, streams, out in itertools.product(
    INPUTS, [["stdout"], ["stderr"], ["stdout", "stderr"]], ["merged", "/dev/null", "layout"]
):
    with open(name, "ab") as opened:
        run = merge(out, **dict.fromkeys(streams, opened))
    assert all(Path(each).read_bytes() == INPUTS[each] for each in INPUTS), (name, streams, out)
    assert run.returncode == 2 and not run.stdout and not Path("merged").exists(), run

# Messages don't change an input that's a device.
assert merge("merged", choices="/dev/null", stdout=subprocess.DEVNULL).returncode == 1

# A trial run can be silent too.
assert merge("/dev/null", stdout=subprocess.DEVNULL, stderr=subprocess.DEVNULL).returncode == 1

# A terminal that gets no messages can have the merged file.
writer, reader, names = terminal()
for out in names:
    run = merge(out, preexec_fn=in_terminal(writer))
    assert (run.returncode, drain(writer, reader)) == (1, MERGED), (out, run)
