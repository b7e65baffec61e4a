#!/usr/bin/env node
// Holds two mouse buttons at once on Friday's floor, where she starts at (12, 13), in meters.
import assert from "node:assert/strict"
import { with_tab } from "./chromium.mjs"

const hotel_width = 44
const bits = { left: 1, right: 2, middle: 4 }

class Mouse {
  held = new Set()

  constructor(tab) { this.tab = tab }

  async move_to([x, y]) {
    const box = await this.tab.run(
      () => document.querySelector("canvas").getBoundingClientRect().toJSON(),
    )
    const scale = box.width / hotel_width
    this.place = { x: box.x + x * scale, y: box.y + y * scale }
    await this.send("mouseMoved", [...this.held][0] ?? "none")
  }

  // Presses a button, or lets it go if it's down already.
  toggle(button) {
    if (this.held.delete(button)) return this.send("mouseReleased", button)
    this.held.add(button)
    return this.send("mousePressed", button)
  }

  send(type, button) {
    const buttons = [...this.held].reduce((sum, name) => sum + bits[name], 0)
    const event = { type, button, buttons, clickCount: type === "mouseMoved" ? 0 : 1 }
    return this.tab.send("Input.dispatchMouseEvent", { ...event, ...this.place })
  }
}

function color_at(tab, [x, y]) {
  return tab.run((across, down) => {
    const canvas = document.querySelector("canvas")
    const pen = canvas.getContext("2d")
    return [...pen.getImageData(across * canvas.width, down * canvas.width, 1, 1).data]
  }, x / hotel_width, y / hotel_width)
}

// The dot is nearly white, and the floor is dark.
async function has_dot_at(tab, place) { return (await color_at(tab, place))[2] > 150 }

// Looks for her red jacket, within about half a meter.
async function is_coordinator_at(tab, [x, y]) {
  const places = [-0.25, 0, 0.25].flatMap(east => [0.15, 0.35, 0.55].map(up => [x + east, y - up]))
  const colors = await Promise.all(places.map(place => color_at(tab, place)))
  return colors.some(([red, green, blue]) => red > 200 && green < 100 && blue < 100)
}

function badge(tab) { return tab.text(".name-tag strong") }

async function start_over(tab) {
  await tab.click("Pause")
  await tab.click("Start over")
  await tab.play(0.25)
}

async function try_quick_clicks(tab, mouse) {
  await mouse.move_to([12, 18])
  await mouse.toggle("right")
  await new Promise(resolve => setTimeout(resolve, 30))
  for (const button of ["left", "right", "left"]) await mouse.toggle(button)
  await tab.play(0.5)
  assert.equal(await badge(tab), "Magician")
  assert.ok(await has_dot_at(tab, [12, 18]), "the left button was lost")
  await tab.play(3.5)
  assert.ok(await is_coordinator_at(tab, [12, 18]), "she didn't walk to her dot")

  await start_over(tab)
  for (const button of ["left", "right", "left"]) await mouse.toggle(button)
  await mouse.move_to([22, 13])
  await mouse.toggle("right")
  await tab.play(0.25)
  assert.equal(await badge(tab), "Magician")
  assert.ok(await has_dot_at(tab, [12, 18]), "the dot moved after the left button was let go")
}

// The mouse moves after each step. Her dot must be wherever it last was with the left button down.
async function try_order(tab, mouse, order) {
  const places = [22, 24, 26, 28, 30].map(x => [x, 13])
  let dot = null, is_flipped = false
  async function check_at(place) {
    if (mouse.held.has("left")) dot = place
    await tab.play(0.25)
    const dots = await Promise.all(places.map(it => has_dot_at(tab, it)))
    assert.deepEqual(dots, places.map(it => it === dot), `her dot is wrong in ${order}`)
    assert.equal(await badge(tab), is_flipped ? "Magician" : "Beekeeper", `a flip in ${order}`)
  }

  await start_over(tab)
  await mouse.move_to(places[0])
  for (const [i, button] of order.entries()) {
    await mouse.toggle(button)
    is_flipped ||= button === "right"
    await check_at(places[i])
    await mouse.move_to(places[i + 1])
    await check_at(places[i + 1])
  }
}

// A drag goes on off the canvas, and ends there, whichever button began it.
async function try_leaving(tab, mouse, pressed, released) {
  await start_over(tab)
  await mouse.move_to([22, 13])
  for (const button of pressed) await mouse.toggle(button)
  await mouse.move_to([28, 28])
  for (const button of released) await mouse.toggle(button)
  await mouse.move_to([24, 13])
  await tab.play(0.25)
  assert.ok(await has_dot_at(tab, [28, 24.82]), `a drag is wrong in ${pressed},${released}`)
}

await with_tab({}, async tab => {
  const mouse = new Mouse(tab)
  await tab.resize(1280, 800)
  await tab.click("Open the doors")
  await try_quick_clicks(tab, mouse)

  for (const other of ["right", "middle"]) {
    const pairs = [["left", other], [other, "left"]]
    for (const [first, second] of pairs) {
      await try_order(tab, mouse, [first, first, second, second])
      for (const released of pairs) {
        await try_order(tab, mouse, [first, second, ...released])
        await try_leaving(tab, mouse, [first, second], released)
      }
    }
  }
})
