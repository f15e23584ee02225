#!/usr/bin/env python3
# Has the built program mend a large catalog with --rebuild, over a real socket, and leave alone a
# folder that's restored under it. An argument sets the number of products, each of which has three
# variants.
import itertools
import os
import shutil
import signal
import subprocess
import sys
from pathlib import Path

from reader import apply_list, contents
from supplier import Supplier

supplier = Supplier(int(sys.argv[1]) if len(sys.argv) > 1 else 50_000)
supplier.serve(int(os.environ["PORT"]))
os.environ["SUPPLIER_URL"] = f"http://127.0.0.1:{os.environ['PORT']}"


def run(*options):
    return subprocess.run([os.environ["PROGRAM"], *options, "shop"]).returncode


def run_disturbed(reply, disturb, *options):
    """Calls `disturb` with the process, while that waits for its nth reply."""
    replies = itertools.count(1)
    with supplier.lock:
        process = subprocess.Popen([os.environ["PROGRAM"], *options, "shop"])
        supplier.after_reply = lambda: next(replies) == reply and disturb(process)
    return process.wait()


def files_in(folder):
    return {path.relative_to(folder): path.read_bytes() for path in Path(folder).rglob("*") if path.is_file()}


# The first snapshot is short, and then an invalid change blocks the feed.
supplier.keys = [key for key in supplier.keys if not key[1].endswith("-L")]
assert run() == 0
supplier.announce("archive", "category", "c0")
supplier.edit(1000)
assert run() == 1

# A rebuild that's refused leaves no trace.
state = Path("shop/state").read_bytes()
supplier.keys = [key for key in supplier.rows if key[0] != "variant"]
assert run("--rebuild") == 1 and Path("shop/state").read_bytes() == state

# A whole snapshot mends the catalog, and the feed can be followed again.
supplier.keys = list(supplier.rows)
assert run("--rebuild") == 0
supplier.edit(1000)
assert run() == 0

# A version that's far too high freezes a field. The rebuild that mends it is stopped by Ctrl-C.
shutil.copytree("shop", "backup")
supplier.feed.append({"op": "update", "kind": "category", "id": "c0", "version": 1 << 40, "fields": {"name": "?"}})
assert run() == 0
supplier.keys = list(supplier.rows)
assert run("--rebuild") == 1
options = "--rebuild", "--accept-older-snapshot"
assert run_disturbed(2, lambda process: process.send_signal(signal.SIGINT), *options) != 0
assert run() == 0

mirror = {}
for edition in range(1, 6):
    apply_list(edition, mirror)
assert mirror == {key: contents(row) for key, row in supplier.rows.items()}


def restore(_):
    shutil.rmtree("shop")
    shutil.copytree("backup", "shop")


assert run_disturbed(1, restore) == 3 and files_in("shop") == files_in("backup")
