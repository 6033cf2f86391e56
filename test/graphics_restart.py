#!/usr/bin/env python3
"""Ends Chromium's graphics process, which wipes every canvas. A page test can't do that."""
import os
import sys

sys.dont_write_bytecode = True
from chromium import open_sitting


def pictures(tab):
    return tab.run("all('canvas').map(it => it.toDataURL())")


def restart_graphics(tab):
    """Every picture has to come back as it was, with nothing pressed."""
    before = pictures(tab)
    tab.run("window.restored = 0; all('canvas').forEach(it => it.oncontextrestored = () => restored++)")
    tab.call("Browser.crashGpuProcess")
    tab.wait_until("the browser restores the canvases", lambda: tab.run("restored") >= len(before))
    tab.wait_until("the pictures come back", lambda: pictures(tab) == before)


def save(tab):
    """Gives the file that's saved, or None if the page says that it couldn't."""
    path = f"{tab.downloads}/portrait-8.png"
    tab.click("Save the portrait")

    def is_refused():
        return "couldn’t be saved" in tab.run("document.body.innerText")

    tab.wait_until("the portrait is saved or refused", lambda: is_refused() or os.path.exists(path) and os.path.getsize(path))
    if is_refused():
        tab.wait_until("the warning goes", lambda: not is_refused())
        assert not os.listdir(tab.downloads), "a file came with the warning"
        return None
    with open(path, "rb") as file:
        saved = file.read()
    os.remove(path)
    return saved


with open_sitting(8, "--disable-gpu-process-crash-limit") as tab:
    restart_graphics(tab)
    tab.click("Jiggle all")
    for _ in range(4):
        tab.send("Send her a sheet")
    assert len(pictures(tab)) == 30
    restart_graphics(tab)

    for opener in ["Pairs", "Strips", "Take the portrait"]:
        tab.click(opener)
        restart_graphics(tab)

    tab.take_portrait()
    before = save(tab)
    restart_graphics(tab)
    assert before and save(tab) == before, "the saved portrait has changed"

    tab.call("Browser.crashGpuProcess")
    assert save(tab) in (before, None), "a save in the middle of a restart gave another picture"

    # These are the ways in which a canvas that has lost its graphics can let a save down.
    for fault in [
        "all('canvas').forEach(it => it.getContext('2d').reset())",
        "for (const name of ['fill', 'fillRect', 'stroke', 'drawImage']) CanvasRenderingContext2D.prototype[name] = () => {}",
        "HTMLCanvasElement.prototype.getContext = OffscreenCanvas.prototype.getContext = () => null",
        "HTMLCanvasElement.prototype.toBlob = done => done(null); OffscreenCanvas.prototype.convertToBlob = () => Promise.reject()",
    ]:
        tab.reload()
        tab.run(f"{fault}; null")
        assert save(tab) in (before, None), f"another picture was saved after {fault}"
