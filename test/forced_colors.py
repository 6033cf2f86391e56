#!/usr/bin/env python3
"""Reads the studio's sliders and Pairs back from the screen, in high contrast. A page test can't
force colors, or see any pixel but a canvas's."""
import sys

sys.dont_write_bytecode = True
from chromium import open_sitting


def force_colors(tab, scheme):
    features = {"forced-colors": "active", "prefers-color-scheme": scheme}
    tab.call("Emulation.setEmulatedMedia", features=[{"name": k, "value": v} for k, v in features.items()])


def boxes(tab, selector):
    return tab.run(f"all({selector!r}).map(it => it.getBoundingClientRect().toJSON())")


def look(tab):
    """Gives a function that counts a rectangle's pixels that stand out, by 3 to 1, from the page."""
    tab.wait_until("the colors settle", lambda: tab.run("document.getAnimations().every(it => it.playState != 'running')"))
    width, marks = tab.run(f"""(async () => {{
        const png = Uint8Array.from(atob('{tab.call("Page.captureScreenshot")["data"]}'), it => it.charCodeAt(0));
        const picture = await createImageBitmap(new Blob([png]));
        const pen = new OffscreenCanvas(picture.width, picture.height).getContext('2d');
        pen.drawImage(picture, 0, 0);
        const bytes = pen.getImageData(0, 0, picture.width, picture.height).data;
        const light = i => [0.2126, 0.7152, 0.0722].reduce((sum, share, c) => sum + share * (bytes[i + c] / 255) ** 2.2, 0.05);
        let marks = '';
        for (let i = 0; i < bytes.length; i += 4) marks += Math.max(light(i) / light(0), light(0) / light(i)) >= 3 ? '#' : ' ';
        return [picture.width, marks];
    }})()""")

    def ink(x, y, across, down):
        starts = [(int(y) + row) * width + int(x) for row in range(down)]
        return sum(marks[start:start + across].count("#") for start in starts)

    return ink


def pose_column(scale, level):
    return scale["x"] + scale["width"] * (level + 10.5) / 21


def check_sliders(tab):
    """Each slider has a track all along it, and a handle at its level."""
    ink = look(tab)
    values = tab.run("all('.studio [type=range]').map(it => +it.value)")
    assert len(values) == 18
    for i, box in enumerate(boxes(tab, ".scale, .jiggle")):
        if i % 2 == 0:
            columns = {level: pose_column(box, level) for level in range(-10, 11)}
        else:
            columns = {level: box["x"] + 7 + (box["width"] - 14) * level / 10 for level in range(11)}
        assert all(ink(x, box["y"] + 24, 1, 4) >= 2 for x in columns.values()), f"slider {i} has no track"
        assert ink(columns[values[i]] - 3, box["y"] + 19, 6, 14) >= 70, f"slider {i} has no handle"


def check_smile(tab):
    """Smile's range is from +4 to +10, and its box from +4 to +5."""
    ink = look(tab)
    [scale] = boxes(tab, "[data-feature=smile] .scale")
    thick = [level for level in range(-10, 11) if ink(pose_column(scale, level), scale["y"] + 23, 1, 6) >= 4]
    assert thick == list(range(4, 11)), f"Smile's range shows at {thick}"
    [box] = boxes(tab, "[data-feature=smile] .open")
    for side, level in [(box["left"], 3.5), (box["right"], 5.5)]:
        assert abs(side - pose_column(scale, level)) < 1 and ink(side - 2, box["y"], 4, 32) >= 28, "Smile has no box"


def check_picked(tab):
    """The picked square of Pairs has far more ink than any other."""
    ink = look(tab)
    inks = [ink(box["x"] - 1, box["y"] - 1, 23, 23) for box in boxes(tab, ".map input")]
    picked = inks.pop(tab.run("all('.map input').findIndex(it => it.checked)"))
    assert picked >= max(inks) + 80, f"the picked square has {picked} pixels, and another {max(inks)}"


def check_shapes(tab, scheme):
    """Whatever is only a patch of color in the ordinary look, anywhere on the page, still shows."""
    tab.call("Emulation.setEmulatedMedia", features=[])
    tab.run("""window.shapes = all('main *:empty').filter(it =>
        it.offsetWidth > 1 && getComputedStyle(it).backgroundColor != 'rgba(0, 0, 0, 0)'); null""")
    force_colors(tab, scheme)
    ink = look(tab)
    for box, markup in tab.run("shapes.map(it => [it.getBoundingClientRect().toJSON(), it.outerHTML])"):
        across, down = round(box["width"]), round(box["height"])
        assert ink(box["x"], box["y"], across, down) >= across, f"this doesn't show: {markup}"


with open_sitting(8) as tab:
    tab.click("Jiggle all")
    for _ in range(4):
        tab.send("Send her a sheet")
    tab.set("Smile pose", 7)
    tab.set("Smile jiggle", 3)
    tab.click("Strips")
    tab.set("Kind of strip", "levels")
    tab.set("Feature to test", "smile")
    for i, level in enumerate([2, 4, 7, 9]):
        tab.set(f"Level {i + 1}", level)
    tab.send("Send her the strip")
    tab.click("Pairs")
    for scheme in ["light", "dark"]:
        check_shapes(tab, scheme)
        check_sliders(tab)
        check_smile(tab)
        check_picked(tab)

    # These have the handles at the ends and with no range, other squares, and the verdict.
    for pose, jiggle, square in [(-10, 0, 0), (10, 1, 35)]:
        for label in tab.run("all('.name strong').map(it => it.textContent)"):
            tab.set(f"{label} pose", pose)
            tab.set(f"{label} jiggle", jiggle)
        tab.run(f"all('.map input')[{square}].click()")
        check_sliders(tab)
        check_picked(tab)

    tab.take_portrait()
    for scheme in ["light", "dark"]:
        check_shapes(tab, scheme)
        check_sliders(tab)
