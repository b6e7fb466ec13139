"""The first window's workshop, under a mouse, a pen or fingers. A point is in pixels from the
screen's top left, and a place is the id of a socket or a slot."""
import json
import time

ANCHORS = {f"socket-{at}" for at in (0, 11, 15, 20, 24, 35)}
PLACES = ".socket, .slot"


class Bench:
    def __init__(self, tab, device, places=None):
        """`places` says where each pane is, as a saved session does. Without it, it's a first visit."""
        self.tab, self.device = tab, device
        is_phone = device == "finger"
        width, height = (375, 667) if is_phone else (1280, 800)
        tab.each("#frame", "it.id")
        tab.call("Emulation.setDeviceMetricsOverride",
                 width=width, height=height, deviceScaleFactor=1, mobile=is_phone)
        tab.call("Emulation.setTouchEmulationEnabled", enabled=is_phone, maxTouchPoints=5)
        tab.evaluate("sessionStorage.clear()")
        if places:
            design = {"grade": "bold", "first_hue": 0, "lightness": 69}
            window = {"design": design, "board": {"places": places}}
            session = {"finished": [], "current": window, "reason": "opening", "is_lit": False}
            tab.evaluate(f"sessionStorage.session = {json.dumps(json.dumps(session))}")
        tab.evaluate("document.body.replaceChildren()")  # So that only the new page has a frame.
        tab.call("Page.reload")
        tab.each("#frame", "it.id")
        self.middles = dict(zip(tab.each(PLACES, "it.id"), tab.centers(PLACES)))
        self.settle()

    def settle(self):
        self.tab.evaluate("new Promise(done => requestAnimationFrame(() => requestAnimationFrame(done)))")

    def colors(self):
        """The color of each place's pane, or None for a gap."""
        color = "(it.querySelector('rect') ?? it).getAttribute('fill')"
        return dict(self.tab.each(PLACES, f"[it.id, {color}]"))

    def marked(self):
        """The places that are chosen, or that show a drag."""
        marks = "[aria-pressed=true], .lifted, .target"
        return self.tab.evaluate(f"[...document.querySelectorAll('{marks}')].map(it => it.id)")

    def owner(self, point):
        """The place whose shape holds the point. It leaves out a slot's arch and a socket's lead."""
        return self.tab.evaluate(f"""[...document.querySelectorAll('{PLACES}')].find(it => {{
            const point = new DOMPoint({point[0]}, {point[1]}), box = it.getBoundingClientRect();
            if (it.isPointInFill) return it.isPointInFill(point.matrixTransform(it.getScreenCTM().inverse()));
            return box.left + 1 < point.x && point.x < box.right - 1
                && box.top + 0.42 * box.height < point.y && point.y < box.bottom - 3;
        }})?.id""")

    def touch(self, event, fingers):
        points = [{"id": finger, "x": x, "y": y} for finger, (x, y) in fingers.items()]
        self.tab.call("Input.dispatchTouchEvent", type=event, touchPoints=points)

    def point(self, event, at):
        self.tab.call("Input.dispatchMouseEvent", type=event, x=at[0], y=at[1], button="left",
                      buttons=int(event != "mouseReleased"), clickCount=1, pointerType=self.device)

    def press_along(self, path):
        """Presses at the first point, and lets go at the last."""
        if self.device == "finger":
            self.touch("touchStart", {0: path[0]})
            for at in path[1:]:
                self.touch("touchMove", {0: at})
            if self.tab.evaluate("scrollY"):
                time.sleep(0.2)  # A finger that has come to rest doesn't fling the page.
            self.touch("touchEnd", {})
        else:
            self.point("mousePressed", path[0])
            for at in path[1:]:
                self.point("mouseMoved", at)
            self.point("mouseReleased", path[-1])
        self.settle()

    def start_afresh(self):
        """Lets go of any chosen pane, and undoes any zoom or scroll."""
        for event in ("keyDown", "keyUp"):
            self.tab.call("Input.dispatchKeyEvent", type=event, key="Escape", code="Escape")
        self.tab.call("Emulation.setPageScaleFactor", pageScaleFactor=1)
        self.tab.evaluate("scrollTo(0, 0)")
        self.settle()


def at_home():
    return [{"socket": pane} for pane in range(36)]


def half_set():
    """Every other loose pane is in the crate, so there are panes and gaps both there and in the frame."""
    loose = [pane for pane in range(36) if f"socket-{pane}" not in ANCHORS]
    places = at_home()
    for slot in range(0, 30, 2):
        places[loose[slot]] = {"slot": slot}
    return places
