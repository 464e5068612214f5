// Says what's wrong with the timer's layout, for test/timer.py.
(() => {
  const hasSide = step => step?.part == "right" || step?.part == "left"

  // Each part of the timer, and whether it has to show at this step. The closing screen has no step.
  const partsAt = (step, next) => Object.entries({
    ".top > p, .notices": true,
    "[aria-label=Bell]": true,
    "[aria-label=Close]": true,
    ".drawing": true,
    "h2": true,
    "h2 .name": step,
    "h2 .side": hasSide(step),
    ".round": step?.round,
    ".round .name": step?.round,
    ".round .count": step?.round,
    ".cue": !step || step.cue,
    ".countdown": step,
    "[aria-label=Previous]": step,
    ".primary": true,
    "[aria-label=Next]": step,
    ".next": next,
    ".next .name": next,
    ".next .side": hasSide(next),
    ".remaining": step,
    ".track": step,
  })

  const all = selector => [...document.querySelectorAll(`.player :is(${selector})`)]
    .filter(it => it.checkVisibility() && (it.matches("button, .track, .drawing") || it.textContent))
  const box = element => element.getBoundingClientRect()
  const name = element => element.ariaLabel ?? element.textContent.slice(0, 20)
  const textSize = element => parseFloat(getComputedStyle(element).fontSize)

  // A browser rounds a scroll position to a whole pixel.
  const isInside = (a, b) => a.left > b.left - 1 && a.top > b.top - 1 && a.right < b.right + 1 && a.bottom < b.bottom + 1
  const overlaps = (a, b) => a.left < b.right && b.left < a.right && a.top < b.bottom && b.top < a.bottom

  function* missing(step, next) {
    for (const [selector, isWanted] of partsAt(step, next)) {
      const count = all(selector).length
      if (count != (isWanted ? 1 : 0)) yield `${selector} shows ${count} times`
    }

    const title = it => hasSide(it) ? `${it.name}, ${it.part} side` : it.name
    const words = {
      "h2": step ? title(step) : "That's the class",
      ".round": step?.round && `${step.round.series}, round ${step.round.number} of ${step.round.count}`,
      ".next": next && `Next: ${title(next)}`,
      ".primary": step ? "Pause" : "Done",
    }
    for (const [selector, text] of Object.entries(words)) {
      if (text && all(selector)[0]?.textContent != text) yield `${selector} doesn't say ${text}`
    }

    const buttons = all("button:not(.notices *)").length
    if (buttons != (step ? 5 : 3)) yield `there are ${buttons} buttons`
  }

  function* misplaced(parts, width, height) {
    if (innerWidth > width) yield "the page under the timer slides sideways"
    for (const [at, part] of parts.entries()) {
      if (!isInside(box(part), new DOMRect(0, 0, width, height))) yield `${name(part)} is off the screen`
      for (const earlier of parts.slice(0, at)) {
        if (!earlier.contains(part) && overlaps(box(part), box(earlier))) yield `${name(part)} covers ${name(earlier)}`
      }
    }

    for (const button of parts.filter(it => it.matches("button"))) {
      const { x, y, width, height } = box(button)
      if (!button.contains(document.elementFromPoint(x + width / 2, y + height / 2))) yield `${name(button)} can't be pressed`
    }
  }

  // A name may be cut short, so long as its start can be read.
  function* unreadable() {
    for (const part of [document.querySelector(".player"), ...all(".countdown, .remaining, .cue, .side, .count, button")]) {
      if (part.scrollWidth > part.clientWidth) yield `${name(part)} is cut off`
    }
    for (const part of all(".name, .side, .count")) {
      const isRead = isInside(box(part), box(part.parentElement))
        && box(part).height >= Math.max(16, textSize(part)) && box(part).width >= 12
      if (!isRead) yield `${name(part)} can't be read`
    }
  }

  // Whether the cue's "first" or "last" line can be read.
  window.cueShows = end => all(".cue").every(cue => {
    const lines = [...(cue.firstElementChild ?? cue).getClientRects()]
    const words = box(cue.firstElementChild ?? cue), edge = end == "first" ? words.top : words.bottom - 20
    return isInside(lines.at(end == "first" ? 0 : -1), box(cue))
      && isInside(new DOMRect(words.x, edge, words.width, 20), box(cue))
      && box(cue).height >= textSize(cue)
  })

  window.measureTimer = (width, height, step, next, cueEnd) => {
    const parts = partsAt(step, next).flatMap(([selector]) => all(selector).map(part => [selector, part]))
    const faults = [...missing(step, next), ...misplaced(parts.map(it => it[1]), width, height), ...unreadable()]
    if (!cueShows(cueEnd)) faults.push(`the cue's ${cueEnd} line is hidden`)
    return { faults, textSizes: Object.fromEntries(parts.map(([selector, part]) => [selector, textSize(part)])) }
  }
})()
