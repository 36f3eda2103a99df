#!/usr/bin/env python3
"""Files many scans with the built program, kills it partway, and tries awkward names."""
import os
import random
import subprocess
import sys
import time

PROGRAM = os.fsencode(os.environ["PROGRAM"])
ALPHABET = "aábcdðeéfghiíjklmnoópqrstuúvwxyýzþæö"
DOCUMENTS = int(sys.argv[1]) if len(sys.argv) > 1 else 20_000
FIRST_NAMES = "Ari Ása Björg Davíð Guðrún Jón Jóna Ólafur Sigríður Þóra Ægir Örn".split()


def shelves(*arguments):
    return subprocess.run([PROGRAM, *arguments], check=True, stdout=subprocess.PIPE).stdout


def create(folder, names):
    os.makedirs(folder, exist_ok=True)
    for name in names:
        open(os.path.join(folder, name), "w").close()


def folders_by_name(top):
    found = {}
    for folder, _, names in os.walk(top):
        for name in names:
            if not name.startswith(b"."):
                assert name not in found, name
                found[name] = folder
    return found


def check_lookups(top, names):
    found = folders_by_name(top)
    assert found.keys() == names, "scans were lost or renamed"
    for name in random.sample(sorted(names), min(len(names), 25)):
        assert shelves("find", top, "--", name) == found[name] + b"\n", name


def check_settled(top, names, limit):
    check_lookups(top, names)
    homes = {}
    for folder, below, files in os.walk(top):
        scans = [name for name in files if not name.startswith(b".")]
        titles = {name.split(b" p")[0] for name in scans}
        assert not (below and scans), folder
        assert len(below) <= limit and (len(scans) <= limit or len(titles) == 1), folder
        assert all(homes.setdefault(title, folder) == folder for title in titles), folder
    assert shelves("tidy", top) == b"Moved 0 scans and 0 folders.\n"


def kill_while_rearranging(top, arguments, saves):
    """Kills a run just after it has changed the catalog that many times."""
    catalog = os.path.join(top, b".shelves")
    seen, changes = os.stat(catalog).st_mtime_ns, 0
    run = subprocess.Popen([PROGRAM, *arguments], stdout=subprocess.DEVNULL)
    while changes < saves and run.poll() is None:
        time.sleep(0.002)
        now = os.stat(catalog).st_mtime_ns
        seen, changes = now, changes + (now != seen)
    time.sleep(random.random() / 10)
    run.kill()
    run.wait()


def many_scans():
    names = set()
    for number in range(DOCUMENTS):
        title = f"{random.choice(FIRST_NAMES)} {random.choice(FIRST_NAMES)} {number}"
        pages = 300 if number == 0 else random.choice([1, 1, 2, 5])
        names.update(f"{title} p{page}.tif".encode() for page in range(pages))
    create(b"many", names)
    shelves("init", "many", "--alphabet", ALPHABET, "--limit", "200")
    check_settled(b"many", names, 200)

    # A lower limit splits every range and adds a level. A higher one undoes that.
    for limit in [20, 500]:
        command = ["init", "many", "--alphabet", ALPHABET, "--limit", str(limit)]
        kill_while_rearranging(b"many", command, saves=2)
        check_lookups(b"many", names)
        shelves("tidy", "many")
        check_settled(b"many", names, limit)


def killed_rename():
    others = {f"{name} p1.tif".encode() for name in FIRST_NAMES}
    pages = {f"Bók p{page}.tif".encode(): f"Saga p{page}.tif".encode() for page in range(DOCUMENTS)}
    create(b"book", others | pages.keys())
    shelves("init", "book", "--alphabet", ALPHABET, "--limit", "3")
    kill_while_rearranging(b"book", ["rename", "book", "Bók", "Saga"], saves=1)

    found = folders_by_name(b"book")
    assert len(found) == len(others) + len(pages)
    for names in random.sample(sorted(pages.items()), min(len(pages), 10)):
        (folder,) = [found[name] for name in names if name in found]
        assert all(shelves("find", "book", name) == folder + b"\n" for name in names), names
    shelves("tidy", "book")
    check_settled(b"book", others | set(pages.values()), 3)


def parted_book():
    """With a space for its dash, a spread is filed just where it was before spreads were pages."""
    others = {f"{name} p1.tif".encode() for name in FIRST_NAMES}
    spreads = [b" p%d-%d.tif" % (page, page + 1) for page in range(DOCUMENTS)]
    create(b"parted", others | {b"Manntal" + spread.replace(b"-", b" ") for spread in spreads})
    shelves("init", "parted", "--alphabet", ALPHABET, "--limit", "200")
    for name, folder in folders_by_name(b"parted").items():
        if name not in others:
            dashed = b"-".join(name.rsplit(b" ", 1))
            os.rename(os.path.join(folder, name), os.path.join(folder, dashed))

    check_lookups(b"parted", others | {b"Manntal" + spread for spread in spreads})
    assert len(shelves("find", "parted", "Manntal").splitlines()) >= DOCUMENTS // 200
    shelves("rename", "parted", "Manntal", "Saga")
    check_settled(b"parted", others | {b"Saga" + spread for spread in spreads}, 200)


def awkward_rename():
    """The titles aren't UTF-8, and the longest new name has 255 bytes."""
    endings = [b" p1.tif", "\u3000p1.tif".encode(), "\U00010100p1.tif".encode()]
    create(b"latin", [b"J\xf3n" + ending for ending in endings])
    shelves("init", "latin", "--alphabet", ALPHABET, "--limit", "2")
    title = b"P\xe1ll" + b"\xff" * 241
    lines = [b"J\xf3n%s -> %s%s\n" % (ending, title, ending) for ending in endings]
    assert shelves("rename", "latin", b"j\xf3n", title).startswith(b"".join(lines))
    check_lookups(b"latin", {title + ending for ending in endings})
    assert shelves("find", "latin", b"J\xf3n p1.tif") == "latin/A – Ö\n".encode()


def awkward_names():
    names = {b"J\xf3n.tif", b"J\xe1n.tif", b"\xff", b"two\nlines", b"-dash", b"A", b"B", b"1"}
    names |= {name.encode() for name in ["Đ – Ö", "山田.tif", "🌋", "\x1b[31m", "___"]}
    names |= {("þ" * 120 + f"{number}.tif").encode() for number in range(200)}
    create(b"box", names)
    shelves("init", "awkward", "--alphabet", ALPHABET, "--limit", "2")
    for name in sorted(names):
        shelves("add", "awkward", b"box/" + name)
    check_settled(b"awkward", names, 2)
    shelves("remove", "awkward", "--to", "box", "--", *names)
    assert set(os.listdir(b"box")) == names
    assert sorted(os.listdir("awkward")) == [".shelves", "A – Ö"]


random.seed(1703)
many_scans()
killed_rename()
parted_book()
awkward_rename()
awkward_names()
