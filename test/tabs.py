#!/usr/bin/env python3
"""Measures the gap that each tab leaves in a notice's preview, its download and their printouts.

A page test can measure an element but not a character, so this drives Chromium itself.
"""
import contextlib, functools, http.server, json, os, pathlib, re, shutil, subprocess, sys
import tempfile, threading, time

SECTIONS = ["Title", "Affected places", "Deadlines", "Fees", "Instructions"]

# The empty one leaves the page's own fonts.
FONTS = ["", "serif", "sans-serif", "monospace"]

# For each tab that's between two characters of one line, the gap between them in spaces.
GAPS = """[...document.querySelectorAll('article > *')].flatMap(block => {
  const chars = [], walker = document.createTreeWalker(block, NodeFilter.SHOW_TEXT)
  while (walker.nextNode()) {
    for (let at = 0; at < walker.currentNode.length; at++) {
      const range = new Range()
      range.setStart(walker.currentNode, at)
      range.setEnd(walker.currentNode, at + 1)
      chars.push({text: range.toString(), box: [...range.getClientRects()].at(-1)})
    }
  }
  const ruler = block.appendChild(document.createElement('span'))
  ruler.style.cssText = 'position: absolute; white-space: pre'
  ruler.textContent = ' '.repeat(100)
  const space = ruler.getBoundingClientRect().width / 100
  ruler.remove()
  return chars.flatMap(({text}, at) => {
    const [before, after] = [chars[at - 1]?.box, chars[at + 1]?.box]
    if (text != '\\t' || !before || !after || before.top != after.top) return []
    return [(after.left - before.right) / space]
  })
})"""


def until(condition):
    deadline = time.monotonic() + 60
    while not condition():
        assert time.monotonic() < deadline, "the page took too long"
        time.sleep(0.05)


class Browser:
    """One tab, driven through the pipes that Chromium expects as its files 3 and 4."""

    def __init__(self, program, folder, address):
        self.address = address
        self.folder, self.session, self.count, self.unread = folder, {}, 0, b""
        self.process = subprocess.Popen(
            ["sh", "-c", 'exec "$@" 3<&0 4>&1 >/dev/null 2>&1', "sh", program, "--headless",
             "--no-sandbox", "--remote-debugging-pipe", "--window-size=1400,1000", "--lang=en",
             f"--user-data-dir={folder}/profile"],
            stdin=subprocess.PIPE, stdout=subprocess.PIPE, bufsize=0)
        self.send("Browser.setDownloadBehavior", behavior="allow", downloadPath=str(folder))
        tab = self.send("Target.createTarget", url="about:blank")
        self.session = self.send("Target.attachToTarget", flatten=True, **tab)

    def send(self, method, **params):
        self.count += 1
        message = {"id": self.count, "method": method, "params": params, **self.session}
        self.process.stdin.write(json.dumps(message).encode() + b"\0")
        while True:
            while b"\0" not in self.unread:
                self.unread += self.process.stdout.read(1 << 16) or sys.exit("Chromium stopped")
            text, self.unread = self.unread.split(b"\0", 1)
            reply = json.loads(text)
            if reply.get("id") == self.count:
                assert "error" not in reply, reply
                return reply["result"]

    def run(self, script):
        reply = self.send("Runtime.evaluate", expression=script, returnByValue=True)
        assert "exceptionDetails" not in reply, reply
        return reply["result"].get("value")

    def use(self, label, call):
        control = f"""[...document.querySelectorAll('a, button, textarea')].find(it =>
          !it.disabled && (it.ariaLabel ?? it.textContent.trim()) == {json.dumps(label)})"""
        until(lambda: self.run(f"!!{control}"))
        self.run(f"{control}.{call}()")

    def fill(self, section, halves):
        for language, text in zip(["English", "French"], halves):
            self.use(f"{section} in {language}", "focus")
            self.send("Input.insertText", text=text)

    def finalize(self, pairs):
        self.send("Page.navigate", url=self.address)
        self.use("New notice", "click")
        for section in SECTIONS:
            self.fill(section, pairs.get(section, ("Yes", "Oui")))
            self.use(f"Approve {section}", "click")
        self.use("Finalize both notices", "click")
        self.use("Download", "focus")

    def open_download(self):
        for file in self.folder.glob("*.html"):
            file.unlink()
        self.use("Download", "click")
        until(lambda: any(self.folder.glob("*.html")))
        self.send("Page.navigate", url=next(self.folder.glob("*.html")).as_uri())
        until(lambda: self.run("location.protocol == 'file:' && document.readyState == 'complete'"))

    def close(self):
        self.session = {}
        self.send("Browser.close")
        self.process.wait(60)


def expect_gaps(browser, pairs):
    tabs = sum(half.count("\t") for halves in pairs.values() for half in halves)
    browser.finalize(pairs)
    for place in ["preview", "download"]:
        if place == "download":
            browser.open_download()
        for media in ["print", "screen"]:
            browser.send("Emulation.setEmulatedMedia", media=media)
            for font in FONTS:
                browser.run(f"""document.querySelectorAll('article, article *')
                  .forEach(it => it.style.fontFamily = '{font}')""")
                gaps = browser.run(GAPS)
                assert len(gaps) == tabs, f"{place, media, font}: {len(gaps)} of {tabs} tabs"
                assert min(gaps) >= 3, f"{place, media, font}: a gap of {min(gaps):.1f} spaces"

    # The window shows this, and so may the top of each printed sheet.
    title = browser.run("document.title")
    assert not re.search(r"\d\s{0,2}\d", title), f"numbers run together in {title!r}"


def rows(most_letters):
    """Rows whose labels end at every distance from a tab stop."""
    return "\n".join(f"{'i' * letters}{end}\t7."
                     for letters in range(most_letters) for end in ["1", "A", "W 1"])


def check(browser):
    expect_gaps(browser, {"Fees": ("Class 9\t$90\nClass 10\t$100\nClass 11\t$110",
                                   "Classe 9\t90 $\nClasse 10\t100 $\nClasse 11\t110 $")})
    expect_gaps(browser, {section: [rows(8 if section == "Title" else 24)] * 2
                          for section in SECTIONS})


class QuietHandler(http.server.SimpleHTTPRequestHandler):
    def log_message(self, *_):
        pass


if __name__ == "__main__":
    names = [os.environ.get("CHROME_PATH"), os.environ.get("CHROME"), "chromium", "google-chrome"]
    program = next(filter(None, map(shutil.which, filter(None, names))), None)
    assert program, "this needs Chromium, on PATH or at CHROME_PATH"
    handler = functools.partial(QuietHandler, directory=os.environ["SITE"])
    server = http.server.ThreadingHTTPServer(("127.0.0.1", 0), handler)
    threading.Thread(target=server.serve_forever, daemon=True).start()
    address = f"http://127.0.0.1:{server.server_port}"
    with tempfile.TemporaryDirectory(ignore_cleanup_errors=True) as folder:
        with contextlib.closing(Browser(program, pathlib.Path(folder), address)) as browser:
            check(browser)
