#!/usr/bin/env python3
"""Checks that the picture comes back after the browser's graphics are reset.

A browser then wipes every canvas, on the page or off it. A page test can't do that, so this serves
the built site with one more script, which does, and which posts back what it saw.
"""
import http.server
import os
import queue
import shutil
import subprocess
import sys
import tempfile
import threading
from pathlib import Path

PROBE = """
const pens = new Set();
const getContext = HTMLCanvasElement.prototype.getContext;
HTMLCanvasElement.prototype.getContext = function (...options) {
  const pen = getContext.apply(this, options);
  pens.add(pen);
  return pen;
};

async function picture() {
  for (let frame = 0; frame < 10; frame++) await new Promise(requestAnimationFrame);
  return document.querySelector("canvas")?.toDataURL() ?? picture();
}

async function verdict() {
  const before = await picture();
  if (await picture() !== before) return "The picture doesn't hold still.";
  for (const which of ["first", "second"]) {
    const wiped = [...pens];
    for (const pen of wiped) pen.canvas.dispatchEvent(new Event("contextlost"));
    for (const pen of wiped) pen.reset();
    if (document.querySelector("canvas").toDataURL() === before) return "Nothing was drawn.";
    for (const pen of wiped) pen.canvas.dispatchEvent(new Event("contextrestored"));
    if (await picture() !== before) return `The picture isn't the same after the ${which} reset.`;
  }
  return "ok";
}

verdict().catch(String).then(body => fetch("/verdict", { method: "POST", body }));
"""

site = Path(os.environ["SITE"])
page = (site / "index.html").read_text().replace("<head>", '<head><script src="/probe.js"></script>')
added = {"/": ("text/html", page), "/probe.js": ("text/javascript", PROBE)}
verdicts = queue.Queue()


class Handler(http.server.SimpleHTTPRequestHandler):
    def __init__(self, *arguments):
        super().__init__(*arguments, directory=site)

    def do_GET(self):
        if self.path in added:
            self.reply(*added[self.path])
        else:
            super().do_GET()

    def do_POST(self):
        verdict = self.rfile.read(int(self.headers["Content-Length"])).decode()
        self.reply("text/plain", "")
        verdicts.put(verdict)

    def reply(self, content_type, text):
        self.send_response(200)
        self.send_header("Content-Type", content_type)
        self.end_headers()
        self.wfile.write(text.encode())

    def log_message(self, *_):
        pass


chromium = os.environ.get("CHROME_PATH") or shutil.which("chromium") or sys.exit("No Chromium.")
server = http.server.ThreadingHTTPServer(("127.0.0.1", 0), Handler)
threading.Thread(target=server.serve_forever, daemon=True).start()
with tempfile.TemporaryDirectory(ignore_cleanup_errors=True) as profile:
    # With reduced motion, one frame is just like the next.
    flags = ["--headless", "--no-sandbox", "--disable-gpu", "--disable-background-networking",
             "--force-prefers-reduced-motion", f"--user-data-dir={profile}"]
    address = f"http://127.0.0.1:{server.server_port}/"
    with subprocess.Popen([chromium, *flags, address], stderr=subprocess.DEVNULL) as browser:
        try:
            verdict = verdicts.get(timeout=120)
        finally:
            browser.terminate()

sys.exit(0 if verdict == "ok" else verdict)
