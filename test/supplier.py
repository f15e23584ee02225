"""A sample supplier, for the scripts that run the built program, and for trying it by hand.

    python3 test/supplier.py PORT

serves a small catalog for ten minutes. It makes an edit each time that its feed has been read, so
README.md's example always prints the same.
"""
import http.server
import json
import random
import sys
import threading
import time
import urllib.parse

PAGE_SIZE = 1000


class Supplier:
    def __init__(self, product_count):
        self.random = random.Random(1)
        self.lock = threading.RLock()
        self.version = 0
        self.rows = {}
        self.feed = []
        self.oldest_position = 0
        self.after_reply = lambda: None
        self.product_count = product_count
        self.category_count = product_count // 100 + 2

        for n in range(self.category_count):
            self.put("category", f"c{n}", f"c{n // 10}" if n else None, {"name": f"Aisle {n}"})
        for n in range(product_count):
            self.put_product(n)

        # A deleted record's key stays in this list, so that a cursor can be an index into it.
        self.keys = list(self.rows)
        self.random.shuffle(self.keys)
        self.feed.clear()

    def announce(self, op, kind, id, **members):
        self.version += 1
        self.feed.append({"op": op, "kind": kind, "id": id, "version": self.version, **members})
        if (kind, id) in self.rows:
            self.rows[kind, id]["version"] = self.version

    def put(self, kind, id, parent, fields):
        self.rows[kind, id] = {"kind": kind, "id": id, "parent": parent, "fields": fields}
        self.announce("put", kind, id, parent=parent, fields=fields)

    def any_category(self):
        return f"c{self.random.randrange(self.category_count)}"

    def put_product(self, n):
        self.put("product", f"p{n}", self.any_category(), {"name": f"Shirt {n}", "brand": "Acme"})
        for size in "SML":
            self.put("variant", f"p{n}-{size}", f"p{n}", {"size": size, "cents": 1990, "stock": 5})

    def edit(self, count):
        """Makes some edits, and puts their changes in the feed out of order."""
        with self.lock:
            start = len(self.feed)
            for _ in range(count):
                self.edit_product(self.random.randrange(self.product_count))
            self.feed[start:] = self.random.sample(self.feed[start:], len(self.feed) - start)

    def edit_product(self, n):
        product = self.rows.get(("product", f"p{n}"))
        choice = self.random.random()
        if product is None:
            self.put_product(n)
        elif choice < 0.7:
            variant = self.rows["variant", f"p{n}-M"]
            fields = {self.random.choice(["cents", "stock"]): self.random.randrange(5000)}
            variant["fields"] = {**variant["fields"], **fields}
            self.announce("update", "variant", variant["id"], fields=fields)
        elif choice < 0.9:
            product["parent"] = self.any_category()
            self.announce("move", "product", product["id"], parent=product["parent"])
        else:
            for key in [("product", f"p{n}")] + [("variant", f"p{n}-{size}") for size in "SML"]:
                del self.rows[key]
            self.announce("delete", "product", f"p{n}")

    def replace_category(self, old, new):
        """Creates a category, moves the old one's contents to it and deletes that. Returns the creation."""
        self.put("category", new, None, {"name": "New aisle"})
        creation = self.feed[-1]
        for row in self.rows.values():
            if row["kind"] != "variant" and row["parent"] == old:
                row["parent"] = new
                self.announce("move", row["kind"], row["id"], parent=new)
        del self.rows["category", old]
        self.announce("delete", "category", old)
        return creation

    def snapshot_page(self, start):
        end = start + PAGE_SIZE
        return {
            "version": self.version,
            "position": str(len(self.feed)),
            "records": [self.rows[key] for key in self.keys[start:end] if key in self.rows],
            "next": str(end) if end < len(self.keys) else None,
        }

    def feed_page(self, start):
        end = min(start + PAGE_SIZE, len(self.feed))
        return {"changes": self.feed[start:end], "position": str(end), "has_more": end < len(self.feed)}

    def respond(self, target):
        url = urllib.parse.urlsplit(target)
        query = dict(urllib.parse.parse_qsl(url.query))
        if url.path == "/snapshot":
            return 200, self.snapshot_page(int(query.get("cursor", 0)))
        if url.path != "/changes":
            return 404, {}
        if int(query["after"]) < self.oldest_position:
            return 410, {}
        return 200, self.feed_page(int(query["after"]))

    def serve(self, port):
        supplier = self

        class Handler(http.server.BaseHTTPRequestHandler):
            def do_GET(self):
                with supplier.lock:
                    status, reply = supplier.respond(self.path)
                    body = json.dumps(reply).encode()
                    supplier.after_reply()
                try:
                    self.send_response(status)
                    self.send_header("Content-Length", str(len(body)))
                    self.end_headers()
                    self.wfile.write(body)
                except ConnectionError:
                    pass  # The program was killed.

            def log_message(self, *_):
                pass

        server = http.server.ThreadingHTTPServer(("127.0.0.1", port), Handler)
        threading.Thread(target=server.serve_forever, daemon=True).start()


class Sample(Supplier):
    def feed_page(self, start):
        page = super().feed_page(start)
        self.edit(1)
        return page


if __name__ == "__main__":
    Sample(1).serve(int(sys.argv[1]))
    time.sleep(600)
