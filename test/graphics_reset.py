#!/usr/bin/env python3
"""Restarts the browser's graphics in the middle of a game."""
import sys
import time

sys.dont_write_bytecode = True
from support.tab import Tab


def chalk_and_tag(tab):
    tab.press("c")
    tab.drag((1, 1), (4, 1))
    tab.tap((3.58, 1.21))
    tab.press("c")


def expect_within_a_second(tab, picture, when):
    deadline = time.monotonic() + 1
    while True:
        is_last_look = time.monotonic() >= deadline
        difference = tab.difference(tab.picture(), picture)
        if difference == 0:
            return
        assert not is_last_look, f"{when}, the picture is out by {difference} of 255"


def flames_and_chalk_come_back():
    with Tab() as tab:
        tab.click("Enter the hall you were sent")
        tab.play(30)
        bare = tab.picture()
        chalk_and_tag(tab)
        before = tab.picture()
        assert tab.difference(before, bare) > 100

        tab.press("p")
        tab.reset_graphics()
        tab.click("Back to your candle")
        expect_within_a_second(tab, before, "after a reset in the pause")
        tab.reset_graphics()
        expect_within_a_second(tab, before, "after a second reset")


# The way to each lamp and then the exit. "ds3" holds D and S for three frames, and "1" is a rest.
LEGS = [
    "ds3 d3 dw7 1 dw1 w6",
    "d3 dw1 ds8 1 ds6 1 ds6 1 ds3 s5 as1",
    "d1 ds2 d7 1 d6 1 dw7 1 dw6 1 dw6 1 dw6 1 dw5 d5 ds1 d4 1 d6 1 ds7 1 ds6 1 ds1 s1 d1",
]


def walk(tab, leg):
    for push in leg.split():
        tab.press(push[:-1], frames=int(push[-1]))


def whole_visit(tab):
    """Stops at a moment for each kind of thing that the page draws."""
    yield "on the first screen"
    tab.click("Enter the hall you were sent")
    tab.play(30)
    chalk_and_tag(tab)
    tab.press("c")
    tab.mouse("mousePressed", tab.pixel_of((4, 2)))
    tab.mouse("mouseMoved", tab.pixel_of((6, 2)))
    yield "with a line half drawn"
    tab.press("c")
    tab.mouse("mouseReleased", tab.pixel_of((6, 2)))
    tab.tap((3.58, 1.21))
    tab.play(10)
    yield "in the answer to a guess"
    tab.press("p")
    yield "in the pause"
    tab.press("p")
    walk(tab, LEGS[0])
    tab.play(10)
    yield "as a lamp dazzles"
    for leg in LEGS[1:]:
        tab.play(30)
        walk(tab, leg)
    tab.play(50)
    assert tab.texts("h2") == ["You found the way out"] and tab.texts(".figures dd")[-1] == "2 of 3"
    yield "in the ending"
    tab.click("Same hall again")
    tab.play(30)
    yield "in the next game"


def no_reset_changes_what_shows():
    with Tab() as tab:
        undisturbed = {when: (tab.picture(), tab.texts("dd")) for when in whole_visit(tab)}
    with Tab() as tab:
        for when in whole_visit(tab):
            picture, figures = undisturbed[when]
            tab.reset_graphics()
            expect_within_a_second(tab, picture, f"after a reset {when}")
            assert tab.texts("dd") == figures, when


def press_on_blank_hall_is_no_guess():
    with Tab() as tab:
        tab.click("Enter the hall you were sent")
        tab.play(30)
        flame = tab.pixel_of((3.58, 1.21))
        tab.mouse("mousePressed", flame)
        tab.reset_graphics()
        tab.mouse("mouseReleased", flame)
        assert tab.texts(".tally dd")[2] == "0:01", "a press held through a reset was a guess"

        while not tab.reset_graphics(meanwhile=lambda: tab.mouse("mousePressed", flame)):
            # That press may have missed the reset, so it's dropped by taking the chalk out.
            tab.press("c")
            tab.mouse("mouseReleased", flame)
            tab.press("c")
        tab.mouse("mouseReleased", flame)
        assert tab.texts(".tally dd")[2] == "0:01", "a press that began in a reset was a guess"

        tab.tap((3.58, 1.21))
        assert tab.texts(".tally dd")[2] == "0:21"


flames_and_chalk_come_back()
no_reset_changes_what_shows()
press_on_blank_hall_is_no_guess()
