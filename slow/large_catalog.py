#!/usr/bin/env python3
# Has the built program follow a large catalog over a real socket, through edits, a kill, a
# rebuild, a reorganization, bad snapshots and choices of categories. An argument sets the number of
# products, each of which has three variants. It takes over a minute, so the gate doesn't run it.
# Run it in an empty folder, with the built program's path in PROGRAM and a free port in PORT.
import collections
import json
import os
import subprocess
import sys
import time
from pathlib import Path

sys.path.insert(0, str(Path(__file__).resolve().parent.parent / "test"))
from reader import apply_list, contents, read
from supplier import Supplier

KINDS = {"categories": "category", "products": "product", "variants": "variant"}

supplier = Supplier(int(sys.argv[1]) if len(sys.argv) > 1 else 50_000)
supplier.serve(int(os.environ["PORT"]))
command = [os.environ["PROGRAM"], "shop"]
os.environ["SUPPLIER_URL"] = f"http://127.0.0.1:{os.environ['PORT']}"
mirror = {}  # This is kept up to date from the lists of changes alone.


def true_catalog():
    return {key: contents(row) for key, row in supplier.rows.items()}


def run_and_check(edition, expected=None, options=()):
    started = time.monotonic()
    subprocess.run([command[0], *options, *command[1:]], check=True)
    print(f"It took {time.monotonic() - started:.1f} s.", flush=True)

    catalog = read("catalog")
    published = {(kind, row["id"]): contents(row) for name, kind in KINDS.items() for row in catalog[name]}
    assert catalog["edition"] == edition
    assert published == (expected or true_catalog())

    apply_list(edition, mirror)
    assert mirror == published


def after_each_of_next(count, action):
    replies = iter(range(count))
    supplier.after_reply = lambda: next(replies, None) is not None and action()


# The supplier edits between the snapshot's pages.
after_each_of_next(len(supplier.keys) // 1000, lambda: supplier.edit(20))
run_and_check(1)

# A run is killed while it waits for the feed.
supplier.edit(supplier.product_count)
with supplier.lock:
    process = subprocess.Popen(command)
    after_each_of_next(1, process.kill)
assert process.wait() == -9 and read("catalog")["edition"] == 1
run_and_check(2)

# The saved position expires.
supplier.edit(1000)
supplier.oldest_position = len(supplier.feed)
run_and_check(3)

# A category is replaced, and only the creation of the new one is late. Nothing changes meanwhile.
before = true_catalog()
creation = supplier.replace_category("c1", "new")
supplier.feed.remove(creation)
run_and_check(4, expected=before)
assert {"kind": "category", "id": "c1"} in read("changes/4")["held_back"]

supplier.feed.append(creation)
run_and_check(5)
assert [change["id"] for change in read("changes/5")["changes"] if change["change"] == "removed"] == ["c1"]


def way_up(key):
    while key[1] is not None:
        yield key
        key = "product" if key[0] == "variant" else "category", supplier.rows[key]["parent"]


def chosen_part(choice):
    """Each of these choices has an --only, so what's in no named category is out."""
    shown = set()
    for key in supplier.rows:
        way = list(way_up(key))
        if next((choice[id] for kind, id in way if kind == "category" and id in choice), None) == "--only":
            shown.update(way)
    return {key: contents(supplier.rows[key]) for key in shown}


def products_below(keys):
    return collections.Counter(above for key in keys if key[0] == "product" for above in way_up(key))


# The shop chooses some categories.
choice = {"c2": "--only", "c20": "--except", "c200": "--only", "c31": "--only"}
run_and_check(6, chosen_part(choice), [word for id, option in choice.items() for word in (option, id)])

# The supplier moves categories in and out of them. A mistaken choice only delays that edition.
supplier.edit(1000)
for id, parent in [("c4", "c21"), ("c22", "c5"), ("c31", "c60")]:
    supplier.rows["category", id]["parent"] = parent
    supplier.announce("move", "category", id, parent=parent)
assert subprocess.run([*command, "--only", "c1"]).returncode == 2
run_and_check(7, chosen_part(choice))

# Listing the categories needs no settings, and makes no folder.
listing = subprocess.run([command[0], "--categories", "shop"], env={}, stdout=subprocess.PIPE, check=True)
listed = {("category", line["id"]): line for line in map(json.loads, listing.stdout.splitlines())}
in_full, in_shop = products_below(supplier.rows), products_below(mirror)
assert {key: (line["products"], line["published"]) for key, line in listed.items()} == {
    key: (in_full[key], in_shop[key]) for key in supplier.rows if key[0] == "category"
}
assert subprocess.run([command[0], "--categories", "none"], env={}).returncode == 3
assert not os.path.exists("none")

# What was left out comes back as it is now.
run_and_check(8, options=["--everything"])

# The position expires during an outage. One snapshot is empty, and the next has no variants.
supplier.keys = list(supplier.rows)
whole = supplier.keys
products, variants = (sum(key[0] == kind for key in whole) for kind in ["product", "variant"])
without_variants = [key for key in whole if key[0] != "variant"]


def expire():
    supplier.announce("update", "category", "c0", fields={})
    supplier.oldest_position = len(supplier.feed)


expire()
for supplier.keys, lost_products in [([], products), (without_variants, 0)]:
    run = subprocess.run(command, stderr=subprocess.PIPE, text=True)
    assert run.returncode == 1 and not os.path.exists("shop/changes/9.json")
    assert f" {lost_products} of {products} products and {variants} of {variants} variants" in run.stderr

# The first run after the outage finds that nothing has changed.
supplier.keys = whole
run_and_check(9)
assert read("changes/9")["changes"] == []

# Then the supplier really drops its variants.
supplier.rows = {key: supplier.rows[key] for key in without_variants}
expire()
run_and_check(10, options=["--accept-removals"])
