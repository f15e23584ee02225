"""Reads what the program has published in the folder named shop, for the scripts that run it."""
import json
from pathlib import Path


def read(name):
    return json.loads(Path(f"shop/{name}.json").read_text())


def contents(record):
    return record["parent"], record["fields"]


def apply_list(edition, mirror):
    """Applies an edition's changes to a shop's own copy, and checks that each makes a difference."""
    for change in read(f"changes/{edition}")["changes"]:
        key = change["kind"], change["id"]
        assert (key in mirror) == (change["change"] != "added"), change
        if change["change"] == "removed":
            del mirror[key]
        else:
            assert mirror.get(key) != contents(change), change
            mirror[key] = contents(change)
