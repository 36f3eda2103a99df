#!/usr/bin/env python3
"""Makes 10,000 renames with the built program, $PROGRAM, and then times `find` and `add`.

It takes some minutes, so the gate doesn't run it. Run it in an empty folder.
"""
import os
import subprocess
import time

PROGRAM = os.environ["PROGRAM"]
ALPHABET = "aábcdðeéfghiíjklmnoópqrstuúvwxyýzþæö"
RENAMES = 10_000
FIRST_NAMES = "Ari Ása Björg Davíð Guðrún Jón Jóna Ólafur Sigríður Þóra Ægir Örn".split()


def shelves(*arguments):
    return subprocess.run([PROGRAM, *arguments], check=True, capture_output=True, text=True)


def quickly(*arguments):
    start = time.monotonic()
    result = shelves(*arguments)
    seconds = time.monotonic() - start
    print(f"{seconds:.2f} s  {' '.join(arguments)}")
    assert seconds < 1
    return result


def title(number):
    return f"{FIRST_NAMES[number % len(FIRST_NAMES)]} Jónsson {number}"


def start(top, names):
    os.mkdir(top)
    for name in names:
        open(f"{top}/{name}", "w").close()
    shelves("init", top, "--alphabet", ALPHABET, "--limit", "200")


def add_with_a_split(top):
    os.mkdir(f"{top} box")
    for number in range(201):
        open(f"{top} box/Lára {number}.tif", "w").close()
    quickly("add", top, f"{top} box")


def one_long_book():
    """Every other rename gives it back its first title."""
    start("book", [f"Manntal bls {page}.tif" for page in range(200)])
    for number in range(RENAMES // 2):
        shelves("rename", "book", title(number - 1) if number else "Manntal", "Óþekkt")
        shelves("rename", "book", "Óþekkt", title(number))
    present = title(RENAMES // 2 - 1)
    assert quickly("find", "book", "Óþekkt").stderr == f"shelves: Óþekkt is now {present}\n"
    assert f"is now {present} bls 7.tif" in quickly("find", "book", "Manntal bls 7.tif").stderr
    add_with_a_split("book")


def many_namesakes():
    start("namesakes", [f"{title(number)} eldri.tif" for number in range(2 * RENAMES)])
    for number in range(RENAMES):
        open("namesakes/Óþekkt p1.tif", "w").close()
        shelves("rename", "namesakes", "Óþekkt", title(number))
    for name in ["Óþekkt", "Óþekkt p1.tif"]:
        result = quickly("find", "namesakes", name)
        folders = result.stdout.splitlines()
        assert len(result.stderr.splitlines()) == RENAMES and len(folders) == len(set(folders))
    add_with_a_split("namesakes")


one_long_book()
many_namesakes()
