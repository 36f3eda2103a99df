#!/usr/bin/env python3
"""Files many scans with the built program, kills it partway, and tries awkward names."""
import os
import random
import subprocess
import sys
import time

PROGRAM = os.fsencode(os.environ["PROGRAM"])
ALPHABET = "aábcdðeéfghiíjklmnoópqrstuúvwxyýzþæö"
DOCUMENTS = int(sys.argv[1]) if len(sys.argv) > 1 else 20_000
FIRST_NAMES = "Ari Ása Björg Davíð Guðrún Jón Jóna Ólafur Sigríður Þóra Ægir Örn".split()


def shelves(*arguments):
    return subprocess.run([PROGRAM, *arguments], check=True, stdout=subprocess.PIPE).stdout


def create(folder, names):
    os.makedirs(folder, exist_ok=True)
    for name in names:
        open(os.path.join(folder, name), "w").close()


def folders_by_name(top):
    found = {}
    for folder, _, names in os.walk(top):
        for name in names:
            if not name.startswith(b"."):
                assert name not in found, name
                found[name] = folder
    return found


def check_lookups(top, names):
    found = folders_by_name(top)
    assert found.keys() == names, "scans were lost or renamed"
    for name in random.sample(sorted(names), min(len(names), 25)):
        assert shelves("find", top, "--", name) == found[name] + b"\n", name


def check_settled(top, names, limit):
    check_lookups(top, names)
    homes = {}
    for folder, below, files in os.walk(top):
        scans = [name for name in files if not name.startswith(b".")]
        titles = {name.split(b" p")[0] for name in scans}
        assert not (below and scans), folder
        assert len(below) <= limit and (len(scans) <= limit or len(titles) == 1), folder
        assert all(homes.setdefault(title, folder) == folder for title in titles), folder
    assert shelves("tidy", top) == b"Moved 0 scans and 0 folders.\n"


def kill_while_rearranging(top, limit):
    """Kills a run just after it has changed the catalog twice."""
    catalog = os.path.join(top, b".shelves")
    seen, changes = os.stat(catalog).st_mtime_ns, 0
    run = subprocess.Popen([PROGRAM, "init", top, "--alphabet", ALPHABET, "--limit", str(limit)])
    while changes < 2 and run.poll() is None:
        time.sleep(0.002)
        now = os.stat(catalog).st_mtime_ns
        seen, changes = now, changes + (now != seen)
    time.sleep(random.random() / 10)
    run.kill()
    run.wait()


def many_scans():
    names = set()
    for number in range(DOCUMENTS):
        title = f"{random.choice(FIRST_NAMES)} {random.choice(FIRST_NAMES)} {number}"
        pages = 300 if number == 0 else random.choice([1, 1, 2, 5])
        names.update(f"{title} p{page}.tif".encode() for page in range(pages))
    create(b"many", names)
    shelves("init", "many", "--alphabet", ALPHABET, "--limit", "200")
    check_settled(b"many", names, 200)

    # A lower limit splits every range and adds a level. A higher one undoes that.
    for limit in [20, 500]:
        kill_while_rearranging(b"many", limit)
        check_lookups(b"many", names)
        shelves("tidy", "many")
        check_settled(b"many", names, limit)


def awkward_names():
    names = {b"J\xf3n.tif", b"J\xe1n.tif", b"\xff", b"two\nlines", b"-dash", b"A", b"B", b"1"}
    names |= {name.encode() for name in ["Đ – Ö", "山田.tif", "🌋", "\x1b[31m", "___"]}
    names |= {("þ" * 120 + f"{number}.tif").encode() for number in range(200)}
    create(b"box", names)
    shelves("init", "awkward", "--alphabet", ALPHABET, "--limit", "2")
    for name in sorted(names):
        shelves("add", "awkward", b"box/" + name)
    check_settled(b"awkward", names, 2)
    shelves("remove", "awkward", "--to", "box", "--", *names)
    assert set(os.listdir(b"box")) == names
    assert sorted(os.listdir("awkward")) == [".shelves", "A – Ö"]


random.seed(1703)
many_scans()
awkward_names()
