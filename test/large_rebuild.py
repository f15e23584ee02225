#!/usr/bin/env python3
# Has the built program mend a large catalog with --rebuild, over a real socket. An argument sets
# the number of products, each of which has three variants.
import json
import os
import subprocess
import sys
from pathlib import Path

from supplier import Supplier

supplier = Supplier(int(sys.argv[1]) if len(sys.argv) > 1 else 50_000)
supplier.serve(int(os.environ["PORT"]))
os.environ["SUPPLIER_URL"] = f"http://127.0.0.1:{os.environ['PORT']}"


def run(*options):
    return subprocess.run([os.environ["PROGRAM"], *options, "shop"]).returncode


def apply_list(edition, mirror):
    for change in json.loads(Path(f"shop/changes/{edition}.json").read_text())["changes"]:
        key = change["kind"], change["id"]
        assert (key in mirror) == (change["change"] != "added"), change
        if change["change"] == "removed":
            del mirror[key]
        else:
            mirror[key] = change["parent"], change["fields"]


# The first snapshot is short, and then an invalid change blocks the feed.
supplier.keys = [key for key in supplier.keys if not key[1].endswith("-L")]
assert run() == 0
supplier.announce("archive", "category", "c0")
supplier.edit(1000)
assert run() == 1

# A rebuild that's refused leaves no trace.
state = Path("shop/state").read_bytes()
supplier.keys = [key for key in supplier.rows if key[0] != "variant"]
assert run("--rebuild") == 1 and Path("shop/state").read_bytes() == state

# A whole snapshot mends the catalog, and the feed can be followed again.
supplier.keys = list(supplier.rows)
assert run("--rebuild") == 0
supplier.edit(1000)
assert run() == 0

mirror = {}
for edition in [1, 2, 3]:
    apply_list(edition, mirror)
assert mirror == {key: (row["parent"], row["fields"]) for key, row in supplier.rows.items()}
