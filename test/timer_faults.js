// Says what's wrong with the timer's layout, by the same measures as src/timer_layout.tests.
(() => {
  const all = selector => [...document.querySelectorAll(`.player :is(${selector})`)]
    .filter(it => it.checkVisibility() && (it.matches("button, .track, .drawing") || it.textContent))
  const box = element => element.getBoundingClientRect()
  const name = element => element.ariaLabel ?? element.textContent.slice(0, 20)
  const isInside = (a, b) => a.left > b.left - 1 && a.top > b.top - 1 && a.right < b.right + 1 && a.bottom < b.bottom + 1
  const overlaps = (a, b) => a.left < b.right - 0.5 && b.left < a.right - 0.5 && a.top < b.bottom - 0.5 && b.top < a.bottom - 0.5
  const textSize = element => parseFloat(getComputedStyle(element).fontSize)
  const texts = ".top > p, .notices, h2, .round, .cue, .countdown, .next, .remaining, .primary"

  window.textSizes = () => Object.fromEntries(all(texts).map(it => [`${it.tagName}.${it.className}`, textSize(it)]))

  window.timerFaults = (width, height) => {
    const faults = [], screen = new DOMRect(0, 0, width, height)
    if (innerWidth > width) faults.push("the page under the timer slides sideways")
    const parts = all(`${texts}, .drawing, .track, .top > button, .controls button`)
    parts.forEach((part, at) => {
      if (!isInside(box(part), screen)) faults.push(`${name(part)} is off the screen`)
      for (const earlier of parts.slice(0, at)) {
        if (overlaps(box(part), box(earlier))) faults.push(`${name(part)} covers ${name(earlier)}`)
      }
    })

    for (const part of all(".countdown, .remaining, .cue, .side, .count, button")) {
      if (part.scrollWidth > part.clientWidth + 1) faults.push(`${name(part)} is cut off`)
    }
    for (const part of all(".name, .side, .count")) {
      const isRead = isInside(box(part), box(part.parentElement))
        && box(part).height >= textSize(part) && box(part).width >= 12
      if (!isRead) faults.push(`${name(part)} can't be read`)
    }
    for (const cue of all(".cue")) {
      const firstLine = (cue.firstElementChild ?? cue).getClientRects()[0]
      if (!isInside(firstLine, box(cue)) || box(cue).height < textSize(cue)) faults.push("the cue's first line is hidden")
    }

    const buttons = all(".top > button, .controls button, .stage button").length
    if (buttons != (all(".countdown").length ? 5 : 3)) faults.push(`there are ${buttons} buttons`)
    return faults
  }
})()
