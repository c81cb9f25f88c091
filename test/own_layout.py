#!/usr/bin/env python3
"""Runs the owner's examples of --from, --pin and --save through the built program.

Some are here because they breed for too long to simulate. The quick ones are here because only the
built program is held to the limits in package.stet, and meets real links, pipes and devices.
"""
import os
import tempfile
from pathlib import Path

from common import CHAT, MINE, attempt, printed

# The best that two moves make of MINE, on CHAT.
IMPROVED = "uq lp bj .'\nas _n tw om\nef hc ry i,\ng? v- kz dx\n"


def in_new_folder(check):
    """Runs a check at once, in a folder that has only chat.txt and mine.keys."""
    print(check.__name__)
    start = os.getcwd()
    with tempfile.TemporaryDirectory() as folder:
        os.chdir(folder)
        Path("chat.txt").write_text(CHAT)
        Path("mine.keys").write_text(MINE)
        check()
        os.chdir(start)


def expect(options, stdout, text="", exit_code=0):
    result = attempt(*options.split(), text=text)
    assert (result.exit_code, result.stdout) == (exit_code, stdout), f"{options}:\n{result.stdout}{result.stderr}"


@in_new_folder
def a_pin_may_name_a_folder():
    expect("--from mine.keys --pin . -g 0 -s 1", printed("sample"))


@in_new_folder
def a_pin_that_names_a_file_or_a_link_to_one_is_refused():
    os.symlink("chat.txt", "link")
    for pins in ["--pin chat.txt", "--pin=chat.txt --pin .", "--pin . --pin link"]:
        expect(f"--from mine.keys {pins} --save mine.keys -s 1", "", exit_code=2)
    assert Path("mine.keys").read_text() == MINE


@in_new_folder
def three_moves_leave_the_pinned_characters_alone():
    expect("chat.txt --from mine.keys --pin AcdEfgijkmopqrtuvwxyz_.,'?-e --moves 3 -g 20000 -s 3", printed("pinned"))


@in_new_folder
def two_moves_improve_my_layout_in_its_own_file():
    expect("chat.txt --from mine.keys --moves 2 --save mine.keys -g 20000 -s 1", printed("two_moves"))
    assert Path("mine.keys").read_text() == IMPROVED


@in_new_folder
def one_move_allows_no_exchange():
    Path("improved.keys").write_text(IMPROVED)
    expect("- --from improved.keys --moves 1 -g 3 -s 2", printed("one_move"), text="Six big boxes\n")


@in_new_folder
def a_layout_is_saved_in_a_subfolder_and_then_improved_there():
    os.mkdir("keys")
    Path("keys/mine.keys").write_text(MINE)
    with_controls = "Six\x01big\x1bboxes\n"
    expect("- --from keys/mine.keys --save keys/new.keys -g 0 -s 3", printed("controls"), text=with_controls)
    assert Path("keys/new.keys").read_text() == MINE

    two_moves = printed("two_moves").replace("The seed is 1.", "The seed is 4.")
    expect("chat.txt --from keys/new.keys --save keys/new.keys --moves 2 -g 20000 -s 4", two_moves)
    assert Path("keys/new.keys").read_text() == IMPROVED


@in_new_folder
def a_layout_is_saved_in_an_empty_file_and_then_scores_other_writing():
    characters = "\ufeff“Don’t,” said Zoë—it’s Æsop’s CAFÉ, Straße 42. The ﬁrst key\u00adboard…box!\r\n"
    Path("odd.txt").write_bytes(characters.encode())
    Path("empty.keys").touch()
    expect("odd.txt --from mine.keys --save empty.keys -g 0 -s 1", printed("odd_characters"))
    assert Path("empty.keys").read_text() == MINE

    words = (
        "'Tis a well-known pneumonoultramicroscopicsilicovolcanoconiosis, back to back, "
        "as of the dogs' rock'n'roll.\n"
    )
    expect("- --from empty.keys -g 0 -s 2", printed("odd_words"), text=words)


@in_new_folder
def a_save_is_refused_where_no_layout_belongs():
    os.mkfifo("pipe")
    for name in ["chat.txt", "pipe", ".", "/dev/zero", "nope/best.keys", "nope/", "chat.txt/best.keys"]:
        expect(f"chat.txt --save {name}", "", exit_code=2)
    assert Path("chat.txt").read_text() == CHAT and not Path("nope").exists()
