// Lists each control, figure and piece of text that sticks out at the side of a box that holds it,
// or that runs into other text.
(() => {
  const root = document.querySelector("dialog[open]") ?? document.body
  const holders = "html, dialog, .panel, .notice, .tray, button, label, td"
  const clips = element => getComputedStyle(element).overflowX != "visible"

  const parts = []
  const collect = element => {
    const is_for_screen_readers = element.offsetWidth <= 1 && clips(element)
    if (is_for_screen_readers || element.matches(".scene")) return
    for (const child of element.children) collect(child)
    if (!element.checkVisibility()) return
    if (element.matches("button, input, label, .panel, .perch, .tray li, svg[role=img]")) {
      const name = element.innerText || element.ariaLabel || element.className
      parts.push({ name, parent: element.parentElement, box: element.getBoundingClientRect() })
    }
    for (const node of element.childNodes) {
      if (node.nodeType != Node.TEXT_NODE) continue
      for (const word of node.data.matchAll(/\S+/g)) {
        const range = new Range()
        range.setStart(node, word.index)
        range.setEnd(node, word.index + word[0].length)
        const is_prose = !element.closest("svg, .tray li")
        for (const box of range.getClientRects()) {
          parts.push({ name: node.data.trim(), parent: element, box: box.toJSON(), is_prose })
        }
      }
    }
  }
  collect(root)

  const faults = new Set()
  for (const { name, parent, box } of parts) {
    for (let holder = parent; holder; holder = holder.parentElement) {
      if (!holder.matches(holders) && !clips(holder)) continue
      const { left, right } = holder.getBoundingClientRect()
      if (box.left < left - 0.5 || box.right > right + 0.5) {
        faults.add(`"${name}" sticks out of ${holder.classList[0] ?? holder.localName}`)
        break
      }
      if (holder.localName == "dialog") break
    }
  }

  // The boxes of two lines may overlap a little where their letters don't.
  const words = parts.filter(part => part.is_prose)
  for (const [at, { name, box }] of words.entries()) {
    for (const other of words.slice(0, at)) {
      const across = Math.min(box.right, other.box.right) - Math.max(box.left, other.box.left)
      const down = Math.min(box.bottom, other.box.bottom) - Math.max(box.top, other.box.top)
      if (across > 1 && down > Math.min(box.height, other.box.height) / 2) {
        faults.add(`"${name}" runs into "${other.name}"`)
      }
    }
  }

  for (const sheet of document.querySelectorAll("html, dialog[open]")) {
    if (sheet.scrollWidth > sheet.clientWidth) faults.add(`${sheet.localName} scrolls sideways`)
  }
  return [...faults]
})()
