#!/usr/bin/env python3
"""Restarts the browser's graphics in the middle of a game."""
import sys
import time

sys.dont_write_bytecode = True
from support.tab import Tab


def chalk_and_tag(tab):
    tab.press("c")
    tab.drag((1, 1), (4, 1))
    tab.tap((3.58, 1.21))
    tab.press("c")


def expect_within_a_second(tab, picture, when):
    deadline = time.monotonic() + 1
    while True:
        is_last_look = time.monotonic() >= deadline
        difference = tab.difference(tab.picture(), picture)
        if difference == 0:
            return
        assert not is_last_look, f"{when}, the picture is out by {difference} of 255"


def flames_and_chalk_come_back():
    with Tab() as tab:
        tab.click("Enter the hall you were sent")
        tab.play(30)
        bare = tab.picture()
        chalk_and_tag(tab)
        before = tab.picture()
        assert tab.difference(before, bare) > 100

        tab.press("p")
        tab.reset_graphics()
        tab.click("Back to your candle")
        expect_within_a_second(tab, before, "after a reset in the pause")
        tab.reset_graphics()
        expect_within_a_second(tab, before, "after a second reset")


flames_and_chalk_come_back()
