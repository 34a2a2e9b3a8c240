#!/usr/bin/env python3
"""Times the built page's searches of about 100 instruments in Chromium, with a real worker and clock."""
import functools, http.server, json, os, random, shutil, subprocess, sys, tempfile, threading

chromium = os.environ.get("CHROME_PATH") or shutil.which("chromium") or shutil.which("google-chrome")
if not chromium:
    open(os.environ["SKIP_FILE"], "w").write("Chromium isn't installed")
    sys.exit()


def hard_study(source):
    """The example, with the most kits and test speeds. A cent always buys the same accuracy."""
    study = json.load(open("site/src/views/older_study.json"))
    study["setup"]["readings"].update(span=375, top_speed=340)
    study["setup"]["sources"] = [source] * 6
    study["test_speeds"] = {"slowest": 20, "fastest": 340}

    # For each measurement, the error that would use all that's allowed at 20 m/s.
    wholes = [("force", 0.0118), ("pressure_difference", 4.44), ("absolute_pressure", 16.8),
              ("temperature", 19.2), ("length", 6.25), ("length", 6.25)]
    drawn = random.Random(1)
    study["setup"]["instruments"] = []
    for number in range(100):
        (kind, whole), part = wholes[number % 6], drawn.random()
        error = whole * ((part / 3) ** 0.5 if source == "independent" else part / 3)
        study["setup"]["instruments"].append({
            "id": number, "name": f"Model {number}", "kind": kind, "low": 0, "high": 1e6,
            "fixed_error": error, "cost": round((1 - part) * 1e5, 2),
        })
    return study


# Opens Wind speeds, and gives the answer, the milliseconds that it took and the workers started.
TIME_THE_SEARCH = """(async () => {
  const pause = () => new Promise(done => setTimeout(done, 5));
  const tab = () => [...document.querySelectorAll("[role=tab]")].find(it => it.textContent == "Wind speeds");
  const answer = () => document.querySelector(".found:not([aria-busy=true]) [role=status]");
  let workers = 0;
  window.Worker = class extends Worker { constructor(...given) { super(...given); workers++ } };
  while (!tab()) await pause();
  const start = performance.now();
  tab().click();
  while (!answer()) await pause();
  return [answer().textContent, performance.now() - start, workers];
})()"""


def graded_study(count, source, locked=None):
    """The example, with four kinds of instrument in which more money buys more accuracy."""
    study = json.load(open("site/src/views/older_study.json"))
    setup = study["setup"]
    setup["sources"][4:] = [source] * 2
    setup["instruments"] = [it for it in setup["instruments"] if it["name"] in ("Long caliper", "Measuring arm")]
    kinds = [("force", 10, 0.001), ("pressure_difference", 2000, 0.25),
             ("absolute_pressure", 110, 0.25), ("temperature", 100, 0.25)]
    for grade in range(1, count + 1):
        for kind, high, error in kinds:
            setup["instruments"].append({
                "id": 100 + len(setup["instruments"]), "name": f"Grade {grade}", "kind": kind, "low": 0,
                "high": high, "fixed_error": error * grade, "cost": 20 + 5 * (count - grade),
            })
    if locked is not None:
        study["split"]["locked"][locked] = True
    return study


BUDGET_HELPERS = """
  const pause = () => new Promise(done => setTimeout(done, 5));
  const button = text => [...document.querySelectorAll("button")].find(it => (it.ariaLabel ?? it.textContent) == text);
  const price = () => document.querySelector(".verdict h2").textContent.split(" ")[1];
  const says = text => document.body.textContent.includes(text);
  while (!button("Find the cheapest split")) await pause();
  const before = price(), start = performance.now();
"""

# Finds the cheapest split, and gives the price before, after and once that's undone, whether it's
# said to be the cheapest already, and the milliseconds that it took.
TIME_THE_SPLIT = "(async () => {" + BUDGET_HELPERS + """
  button("Find the cheapest split").click();
  while (price() == before && !says("No split is cheaper")) await pause();
  const took = performance.now() - start, after = price();
  button("Undo").click();
  await pause();
  return [[before, after, price()], says("No split is cheaper"), took];
})()"""

# Cancels a search after a while, and gives the longest that the page didn't respond for, and
# whether it's then as it was.
CANCEL_THE_SPLIT = "(async () => {" + BUDGET_HELPERS + """
  let longest = 0, last = start;
  button("Find the cheapest split").click();
  while (last - start < 2000) {
    await pause();
    longest = Math.max(longest, performance.now() - last);
    last = performance.now();
  }
  button("Cancel").click();
  while (says("Searching for")) await pause();
  return [longest, price() == before && button("Undo").disabled];
})()"""

# Searches when the worker's script is missing, and gives whether the price is then as it was.
LOSE_THE_WORKER = "(async () => {" + BUDGET_HELPERS + """
  window.Worker = class extends Worker { constructor(_, options) { super("/missing.js", options) } };
  button("Find the cheapest split").click();
  while (!says("The search couldn't be loaded") || says("Searching for")) await pause();
  return price() == before;
})()"""


class Browser:
    def __init__(self, profile):
        (theirs_in, ours_out), (ours_in, theirs_out) = os.pipe(), os.pipe()
        self.process = subprocess.Popen(
            ["bash", "-c", f'exec timeout 60 "$@" 3<&{theirs_in} 4>&{theirs_out}', "-", chromium,
             "--headless", "--no-sandbox", "--remote-debugging-pipe", f"--user-data-dir={profile}"],
            pass_fds=[theirs_in, theirs_out], stderr=subprocess.DEVNULL)
        os.close(theirs_in), os.close(theirs_out)
        self.out, self.back, self.count = open(ours_out, "wb", 0), open(ours_in, "rb"), 0

    def send(self, method, session=None, **params):
        self.count += 1
        message = {"id": self.count, "method": method, "params": params}
        self.out.write(json.dumps(message | ({"sessionId": session} if session else {})).encode() + b"\0")
        while True:
            text = b""
            while (byte := self.back.read(1)) != b"\0":
                assert byte, "Chromium has ended"
                text += byte
            if (reply := json.loads(text)).get("id") == self.count:
                return reply["result"]

    def run(self, address, study, script):
        target = self.send("Target.createTarget", url="about:blank")["targetId"]
        session = self.send("Target.attachToTarget", targetId=target, flatten=True)["sessionId"]
        self.send("Page.enable", session)
        self.send("Page.addScriptToEvaluateOnNewDocument", session,
                  source=f"localStorage.setItem('study', {json.dumps(json.dumps(study))})")
        self.send("Page.navigate", session, url=address)
        ran = self.send("Runtime.evaluate", session, expression=script, awaitPromise=True, returnByValue=True)
        self.send("Target.closeTarget", targetId=target)
        return ran["result"]["value"]


if __name__ == "__main__":
    handler = functools.partial(http.server.SimpleHTTPRequestHandler, directory=os.environ["SITE"])
    server = http.server.ThreadingHTTPServer(("127.0.0.1", 0), handler)
    threading.Thread(target=server.serve_forever, daemon=True).start()
    address = f"http://127.0.0.1:{server.server_port}/"
    with tempfile.TemporaryDirectory(ignore_cleanup_errors=True) as profile:
        browser = Browser(profile)
        try:
            for source in ["independent", "a"]:
                answer, took, workers = browser.run(address, hard_study(source), TIME_THE_SEARCH)
                print(f"{took:.0f} ms: {answer}")
                assert answer.startswith("The cheapest kit for 20.0 to 340.0 m/s is $")
                assert took <= 2000 and workers > 0

            chord = 4
            for study, before, after in [
                (graded_study(10, "independent"), "$940", "$940"),
                (graded_study(12, "a", locked=chord), "$940", "$940"),
                (graded_study(24, "independent"), "$1,095", "$990"),
                (graded_study(24, "a"), "$1,095", "$780"),
            ]:
                prices, is_cheapest, took = browser.run(address, study, TIME_THE_SPLIT)
                print(f"{took:.0f} ms: the cheapest split takes the kit from {prices[0]} to {prices[1]}")
                assert prices == [before, after, before] and is_cheapest == (before == after)
                assert took <= 5000

            # This is one of the lists that README.md says are slow.
            slow = graded_study(24, "a", locked=chord)
            slow["split"]["shares"][chord:] = [10, 240, 50]
            longest, is_unchanged = browser.run(address, slow, CANCEL_THE_SPLIT)
            print(f"{longest:.0f} ms: the longest pause during a slow search")
            assert longest <= 1000 and is_unchanged
            assert browser.run(address, slow, LOSE_THE_WORKER)
        finally:
            browser.process.terminate()
            browser.process.wait()
