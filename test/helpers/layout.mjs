// Checks that every control and figure is whole, inside the window and clear of the others.

// This runs in the page, and says what's wrong with the screen that's in front.
function findFaults() {
  const screen = document.querySelector("dialog") ?? document.querySelector("main");
  const parts = [...screen.querySelectorAll("button, label, h1, h2, p, li, legend, dt, dd")]
    .filter((part) => part.checkVisibility());
  const name = (part) => `"${part.ariaLabel ?? part.textContent}"`;
  const faults = [];

  // Layout is rounded to a small part of a pixel.
  const below = (a, b) => a < b - 0.05;
  const isAcross = (box, outer) => !below(box.left, outer.left) && !below(outer.right, box.right);
  const isDown = (box, outer) => !below(box.top, outer.top) && !below(outer.bottom, box.bottom);
  const view = new DOMRect(0, 0, innerWidth, innerHeight);

  for (const panel of document.querySelectorAll(".panel")) {
    const box = panel.getBoundingClientRect();
    if (!isAcross(box, view) || !isDown(box, view)) faults.push("a panel is off the window");
    if (panel.scrollWidth > panel.clientWidth) faults.push("a panel scrolls sideways");
  }

  for (const part of parts) {
    const box = part.getBoundingClientRect();
    const words = document.createRange();
    words.selectNodeContents(part);
    if (![...words.getClientRects()].every((line) => isAcross(line, box))) {
      faults.push(`${name(part)} spills out of its place`);
    }

    const panel = part.closest(".panel");
    const frame = panel?.getBoundingClientRect() ?? view;
    const scrolls = panel && getComputedStyle(panel).overflowY === "auto";
    const reach = scrolls
      ? new DOMRect(frame.x, frame.y - panel.scrollTop, frame.width, panel.scrollHeight + 2)
      : frame;
    if (!isAcross(box, reach) || !isDown(box, reach) || below(frame.height, box.height)) {
      faults.push(`${name(part)} is cut off`);
    }
  }

  // What's outside a panel has to keep clear of the whole of it.
  const boxes = [...parts, ...screen.querySelectorAll(".panel, .hud dl")];
  for (const [i, first] of boxes.entries()) {
    for (const second of boxes.slice(0, i)) {
      const [a, b] = [first.getBoundingClientRect(), second.getBoundingClientRect()];
      const overlaps = below(a.left, b.right) && below(b.left, a.right)
        && below(a.top, b.bottom) && below(b.top, a.bottom);
      if (overlaps && !first.contains(second) && !second.contains(first)) {
        faults.push(`${name(first)} overlaps ${name(second)}`);
      }
    }
  }

  return faults;
}

export async function checkLayout(page, screen) {
  for (const fault of await page.run(findFaults)) page.report(`${screen}: ${fault}`);
}
