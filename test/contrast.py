#!/usr/bin/env python3
# Looks at the forms in Chromium with forced colors, as in Windows' contrast themes. A scene's tab
# can't turn those on.
import contextlib
import json
import os
import shutil
import subprocess
import sys
from collections import Counter

from club import BORDER, PORT, joined, serving, wait_for

SITE = f"http://127.0.0.1:{PORT}"

# Gives each tile's name, and its pixels in a picture of the window.
READ_TILES = """async picture => {
  const bytes = Uint8Array.from(atob(picture), it => it.charCodeAt(0))
  const image = await createImageBitmap(new Blob([bytes]))
  const canvas = new OffscreenCanvas(image.width, image.height).getContext("2d")
  canvas.drawImage(image, 0, 0)
  const pixels = element => {
    const { x, y, width, height } = element.getBoundingClientRect()
    return [...new Uint32Array(canvas.getImageData(x, y, width, height).data.buffer)]
  }
  return [...document.querySelectorAll("form :is([type=radio], [type=checkbox])")].map(input => ({
    name: input.ariaLabel ?? input.labels[0].textContent,
    pixels: pixels(input.labels[0]),
    page: pixels(input.closest("fieldset").querySelector("legend")),
  }))
}"""


class Tab:
    def __init__(self, commands, replies):
        self.commands, self.replies, self.unread, self.session = commands, replies, b"", {}
        target = self.send("Target.createTarget", url="about:blank")
        self.session = self.send("Target.attachToTarget", **target, flatten=True)
        size = dict(width=1100, height=1300, deviceScaleFactor=1, mobile=False)
        self.send("Emulation.setDeviceMetricsOverride", **size)
        self.send("Emulation.setFocusEmulationEnabled", enabled=True)

    def send(self, method, **params):
        command = dict(id=1, method=method, params=params, **self.session)
        self.commands.write(json.dumps(command).encode() + b"\0")
        self.commands.flush()
        while True:
            while b"\0" not in self.unread:
                self.unread += self.replies.read1() or sys.exit("Chromium stopped")
            message, self.unread = self.unread.split(b"\0", 1)
            if "id" in (reply := json.loads(message)):
                assert "result" in reply, reply
                return reply["result"]

    def run(self, function, *arguments):
        call = f"({function})(...{json.dumps(arguments)})"
        reply = self.send("Runtime.evaluate", expression=call, awaitPromise=True, returnByValue=True)
        assert "exceptionDetails" not in reply, reply
        return reply["result"].get("value")

    def force_colors(self, theme):
        media = {
            "forced-colors": "active",
            "prefers-color-scheme": theme,
            "prefers-reduced-motion": "reduce",
        }
        features = [dict(name=name, value=value) for name, value in media.items()]
        self.send("Emulation.setEmulatedMedia", features=features)

    # `button` opens the form, unless it's there already.
    def open_form(self, address, button):
        self.send("Page.navigate", url=SITE + address)
        press = """label => {
          const buttons = [...document.querySelectorAll("button")]
          const button = buttons.find(it => it.textContent.trim() == label)
          button?.click()
          return button != null
        }"""
        if button:
            wait_for(lambda: self.run(press, button))
        wait_for(lambda: self.run("() => document.querySelector('form fieldset') != null"))

    def tiles(self):
        self.run("() => Promise.allSettled(document.getAnimations().map(it => it.finished))")
        return self.run(READ_TILES, self.send("Page.captureScreenshot")["data"])


# Chromium reads commands from its descriptor 3, and replies on 4.
@contextlib.contextmanager
def tab_of(member):
    flags = ["--headless", "--remote-debugging-pipe", f"--user-data-dir={os.getcwd()}/profile"]
    if os.environ.get("STET_NO_BROWSER_SANDBOX"):
        flags.append("--no-sandbox")
    command = ["sh", "-c", 'exec chromium "$@" 3<&0 4>&1 >chromium.log 2>&1', "sh", *flags]
    with subprocess.Popen(command, stdin=subprocess.PIPE, stdout=subprocess.PIPE) as chromium:
        try:
            tab = Tab(chromium.stdin, chromium.stdout)
            name, value = member.cookie.split("=", 1)
            secure = name.startswith("__")
            tab.send("Network.setCookie", name=name, value=value, url=SITE, secure=secure)
            yield tab
        finally:
            chromium.terminate()


def commonest(pixels):
    return Counter(pixels).most_common(1)[0][0]


def is_filled(tile):
    return tile["pixels"].count(commonest(tile["page"])) < len(tile["pixels"]) / 4


def check_filled(tab, chosen):
    filled = [tile["name"] for tile in tab.tiles() if is_filled(tile)]
    assert filled == chosen.split(", "), filled


def main():
    ann = joined("ann")
    bed = BORDER | dict(blooming="march april may june july august september october".split())
    bed_address = "/beds/" + ann.call("beds/add", bed=bed)
    snowdrop = "Part shade, Shade, Clay, Loam, Sand, Chalk, January, February, white, bell"
    summer = "March, April, May, June, July, August, September, October"
    forms = [
        ("/offers/new?plant=Snowdrop", None, snowdrop),
        (bed_address, "Edit bed", f"Full sun, Clay, {summer}"),
        (bed_address, "Post a wanted notice", "January, February, November, December"),
    ]
    with tab_of(ann) as tab:
        for theme in ["light", "dark"]:
            tab.force_colors(theme)
            for address, button, chosen in forms:
                tab.open_form(address, button)
                check_filled(tab, chosen)


if not shutil.which("chromium"):
    with open(os.environ["SKIP_FILE"], "w") as reason:
        reason.write("it needs Chromium")
else:
    with serving():
        main()
