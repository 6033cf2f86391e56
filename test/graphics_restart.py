#!/usr/bin/env python3
"""Ends Chromium's graphics process, which wipes every canvas. A page test can't do that."""
import os
import sys

sys.dont_write_bytecode = True
from chromium import open_sitting


def pictures(tab):
    return tab.run("all('canvas').map(it => it.toDataURL())")


def restart_graphics(tab):
    """Every picture has to come back as it was, with nothing pressed."""
    before = pictures(tab)
    tab.run("window.restored = 0; all('canvas').forEach(it => it.oncontextrestored = () => restored++)")
    tab.call("Browser.crashGpuProcess")
    tab.wait_until("the browser restores the canvases", lambda: tab.run("restored") >= len(before))
    tab.wait_until("the pictures come back", lambda: pictures(tab) == before)


def save(tab):
    """Gives the file that's saved."""
    path = f"{tab.downloads}/portrait-8.png"
    tab.click("Save the portrait")
    tab.wait_until("the portrait is saved", lambda: os.path.exists(path) and os.path.getsize(path))
    with open(path, "rb") as file:
        saved = file.read()
    os.remove(path)
    return saved


with open_sitting(8) as tab:
    tab.click("Jiggle all")
    for _ in range(4):
        tab.send("Send her a sheet")
    assert len(pictures(tab)) == 30
    restart_graphics(tab)

    tab.take_portrait()
    before = save(tab)
    restart_graphics(tab)
    assert save(tab) == before, "the saved portrait has changed"
