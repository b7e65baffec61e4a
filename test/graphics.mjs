// What the scripts that reset the browser's graphics have in common.
import assert from "node:assert/strict"
import { with_tab } from "./chromium.mjs"

// Canvases are drawn by a GPU that runs in software, and it may be restarted any number of times.
export const flags = [
  "--enable-gpu", "--use-angle=swiftshader", "--enable-unsafe-swiftshader",
  "--ignore-gpu-blocklist", "--enable-gpu-rasterization", "--disable-gpu-process-crash-limit",
]

export function picture(tab) {
  return tab.run(() => document.querySelector("canvas").toDataURL())
}

export async function restart_gpu(tab, seconds_meanwhile = 0) {
  await tab.run(() => {
    const canvas = document.querySelector("canvas")
    window.heard = []
    canvas.oncontextlost = canvas.oncontextrestored = event => { heard.push(event.type) }
  })
  await tab.send("Browser.crashGpuProcess")
  await tab.until(() => heard.includes("contextlost"))
  await tab.play(seconds_meanwhile)
  await tab.until(() => heard.includes("contextrestored"))
}

// This runs in the page, and gives the most that any pixel's color or opacity differs, out of 255.
async function largest_difference(...addresses) {
  const [first, second] = await Promise.all(addresses.map(async src => {
    const image = Object.assign(new Image(), { src })
    await image.decode()
    const { width, height } = image
    const pen = new OffscreenCanvas(width, height).getContext("2d", { willReadFrequently: true })
    pen.drawImage(image, 0, 0)
    return pen.getImageData(0, 0, width, height).data
  }))
  return first.reduce((most, level, i) => Math.max(most, Math.abs(level - second[i])), 0)
}

// A busy GPU may draw a picture in two passes, which shades the edges of overlapping lines
// differently, by up to about 30. Any canvas that's missing puts the picture out by over 200.
export async function expect_picture(tab, expected, what) {
  await tab.play(1)
  const difference = await tab.run(largest_difference, expected, await picture(tab))
  assert.ok(difference <= 64, `the picture is out by ${difference} ${what}`)
}

// A canvas with no room keeps the GPU from drawing a whole day's frames.
export async function finish_day(tab) {
  await tab.run(() => { document.querySelector("canvas").style.display = "none" })
  await tab.play(90)
}

const screens = {
  "in the demonstration": tab => tab.play(0.5),
  "in play": async tab => { await tab.click("Open the doors"); await tab.play(3) },
  "in a pause": tab => tab.click("Pause"),
  "on the closing screen": async tab => { await tab.click("Resume"); await finish_day(tab) },
}

// Visits every screen twice. The first visit is left alone, and says what the second must show.
export async function expect_no_trace(options, resets) {
  const expected = []
  await with_tab(options, async tab => {
    for (const go_there of Object.values(screens)) {
      await go_there(tab)
      for (const _ of resets) {
        await tab.play(1)
        expected.push(await picture(tab))
      }
    }
  })

  await with_tab(options, async tab => {
    for (const [where, go_there] of Object.entries(screens)) {
      await go_there(tab)
      for (const [i, reset] of resets.entries()) {
        await reset(tab)
        await expect_picture(tab, expected.shift(), `${where}, after reset ${i + 1}`)
      }
    }
  })
}
