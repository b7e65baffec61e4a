#!/usr/bin/env node
// A browser may keep only some canvases on the GPU, so this resets one at a time, on every screen.
import { expect_no_trace } from "./graphics.mjs"

// This runs in the page, and keeps every canvas that the game draws on, including the unseen ones.
function note_canvases() {
  window.canvases = new Set()
  const get_context = HTMLCanvasElement.prototype.getContext
  HTMLCanvasElement.prototype.getContext = function (...values) {
    canvases.add(this)
    return get_context.apply(this, values)
  }
}

// Does to the `age`th newest what the HTML standard says that a reset does.
function reset_one(tab, age) {
  return tab.run(back => {
    const canvas = [...canvases].at(-back)
    canvas.getContext("2d").reset()
    for (const name of ["contextlost", "contextrestored"]) canvas.dispatchEvent(new Event(name))
  }, age)
}

// There's the one that's showing, the floor, and six kinds of guest.
const ages = [1, 2, 3, 4, 5, 6, 7, 8]
await expect_no_trace({ prepare: note_canvases }, ages.map(age => tab => reset_one(tab, age)))
