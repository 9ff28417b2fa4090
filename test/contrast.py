#!/usr/bin/env python3
# Looks at the forms in Chromium with forced colors, as in Windows' contrast themes. A scene's tab
# can't turn those on.
import contextlib
import json
import os
import shutil
import subprocess
import sys
from statistics import mode

from club import BORDER, PORT, joined, serving, wait_for

SITE = f"http://127.0.0.1:{PORT}"

INPUTS = "[...document.querySelectorAll('form :is([type=radio], [type=checkbox])')]"

# Gives each tile's name, and its pixels in a picture of the window. `only` picks one by position.
READ_TILES = """async (picture, only) => {
  const bytes = Uint8Array.from(atob(picture), it => it.charCodeAt(0))
  const image = await createImageBitmap(new Blob([bytes]))
  const canvas = new OffscreenCanvas(image.width, image.height).getContext("2d")
  canvas.drawImage(image, 0, 0)
  const pixels = (element, margin = 0) => {
    const { x, y, width, height } = element.getBoundingClientRect()
    const area = [x - margin, y - margin, width + 2 * margin, height + 2 * margin]
    return [...new Uint32Array(canvas.getImageData(...area).data.buffer)]
  }
  return INPUTS.filter((_, at) => at == (only ?? at)).map(input => ({
    name: input.ariaLabel ?? input.labels[0].textContent,
    pixels: pixels(input.labels[0]),
    with_margin: pixels(input.labels[0], 5),
    background: pixels(input.closest("fieldset"), 2)[0],
    swatch: [...input.labels[0].querySelectorAll(".swatch")].flatMap(it => pixels(it)),
  }))
}""".replace("INPUTS", INPUTS)

FIRST_OF_EACH_QUESTION = """() => INPUTS.flatMap((input, at) => {
  return input.closest("div").querySelector("input") == input ? [at] : []
})""".replace("INPUTS", INPUTS)

SET_TILE = """(at, isChosen, isFocused) => {
  INPUTS[at].checked = isChosen
  document.activeElement.blur()
  if (isFocused) INPUTS[at].focus({ focusVisible: true })
}""".replace("INPUTS", INPUTS)


class Tab:
    def __init__(self, commands, replies):
        self.commands, self.replies, self.unread, self.session = commands, replies, b"", {}
        target = self.send("Target.createTarget", url="about:blank")
        self.session = self.send("Target.attachToTarget", **target, flatten=True)
        size = dict(width=1100, height=1300, deviceScaleFactor=1, mobile=False)
        self.send("Emulation.setDeviceMetricsOverride", **size)
        self.send("Emulation.setFocusEmulationEnabled", enabled=True)

    def send(self, method, **params):
        command = dict(id=1, method=method, params=params, **self.session)
        self.commands.write(json.dumps(command).encode() + b"\0")
        self.commands.flush()
        while True:
            while b"\0" not in self.unread:
                self.unread += self.replies.read1() or sys.exit("Chromium stopped")
            message, self.unread = self.unread.split(b"\0", 1)
            if "id" in (reply := json.loads(message)):
                assert "result" in reply, reply
                return reply["result"]

    def run(self, function, *arguments):
        call = f"({function})(...{json.dumps(arguments)})"
        reply = self.send("Runtime.evaluate", expression=call, awaitPromise=True, returnByValue=True)
        assert "exceptionDetails" not in reply, reply
        return reply["result"].get("value")

    def force_colors(self, theme):
        media = {
            "forced-colors": "active",
            "prefers-color-scheme": theme,
            "prefers-reduced-motion": "reduce",
        }
        features = [dict(name=name, value=value) for name, value in media.items()]
        self.send("Emulation.setEmulatedMedia", features=features)

    # `button` opens the form, unless it's there already. A page that has only just been drawn can
    # miss a press, so this keeps pressing.
    def open_form(self, address, button):
        self.send("Page.navigate", url=SITE + address)
        press_until_open = """label => {
          if (document.querySelector("form fieldset")) return true
          const buttons = [...document.querySelectorAll("button")]
          buttons.find(it => it.textContent.trim() == label)?.click()
        }"""
        wait_for(lambda: self.run(press_until_open, button))

    def tiles(self, only=None):
        self.run("() => Promise.allSettled(document.getAnimations().map(it => it.finished))")
        return self.run(READ_TILES, self.send("Page.captureScreenshot")["data"], only)


# Chromium reads commands from its descriptor 3, and replies on 4.
@contextlib.contextmanager
def tab_of(member):
    flags = ["--headless", "--remote-debugging-pipe", f"--user-data-dir={os.getcwd()}/profile"]
    if os.environ.get("STET_NO_BROWSER_SANDBOX"):
        flags.append("--no-sandbox")
    command = ["sh", "-c", 'exec chromium "$@" 3<&0 4>&1 >chromium.log 2>&1', "sh", *flags]
    with subprocess.Popen(command, stdin=subprocess.PIPE, stdout=subprocess.PIPE) as chromium:
        try:
            tab = Tab(chromium.stdin, chromium.stdout)
            name, value = member.cookie.split("=", 1)
            secure = name.startswith("__")
            tab.send("Network.setCookie", name=name, value=value, url=SITE, secure=secure)
            yield tab
        finally:
            chromium.terminate()


def is_filled(tile):
    return tile["pixels"].count(tile["background"]) < len(tile["pixels"]) / 4


def check_filled(tab, chosen):
    filled = [tile["name"] for tile in tab.tiles() if is_filled(tile)]
    assert filled == chosen.split(", "), filled


# Whatever the form asks, a tile is filled just when it's chosen, and the focus shows either way.
def check_choice_and_focus(tab):
    for at in tab.run(FIRST_OF_EACH_QUESTION):
        for is_chosen in [False, True]:
            looks = []
            for is_focused in [False, True]:
                tab.run(SET_TILE, at, is_chosen, is_focused)
                [tile] = tab.tiles(only=at)
                assert is_filled(tile) == is_chosen, (tile["name"], is_chosen, is_focused)
                looks.append(tile["with_margin"])
            assert sum(a != b for a, b in zip(*looks)) > 200, (tile["name"], is_chosen)


def check_colors_differ(tab):
    colors = [mode(tile["swatch"]) for tile in tab.tiles() if tile["swatch"]]
    assert len(set(colors)) == 8, colors


def main():
    ann = joined("ann")
    bed = BORDER | dict(blooming="march april may june july august september october".split())
    bed_address = "/beds/" + ann.call("beds/add", bed=bed)
    snowdrop = "Part shade, Shade, Clay, Loam, Sand, Chalk, January, February, white, bell"
    summer = "March, April, May, June, July, August, September, October"
    forms = [
        ("/offers/new?plant=Snowdrop", None, snowdrop),
        (bed_address, "Edit bed", f"Full sun, Clay, {summer}"),
        (bed_address, "Post a wanted notice", "January, February, November, December"),
    ]
    with tab_of(ann) as tab:
        for theme in ["light", "dark"]:
            tab.force_colors(theme)
            for address, button, chosen in forms:
                tab.open_form(address, button)
                check_filled(tab, chosen)
                check_choice_and_focus(tab)
            tab.open_form("/offers/new", None)
            check_colors_differ(tab)


if not shutil.which("chromium"):
    with open(os.environ["SKIP_FILE"], "w") as reason:
        reason.write("it needs Chromium")
else:
    with serving():
        main()
