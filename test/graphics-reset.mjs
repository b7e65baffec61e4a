#!/usr/bin/env node
// Restarts Chromium's GPU process, as a driver's reset would, and compares every pixel of the canvas
// with what it should be a second after the browser gives it back.
import assert from "node:assert/strict"
import { with_tab } from "./chromium.mjs"

// Canvases are drawn by a GPU that runs in software, and it may be restarted any number of times.
const flags = [
  "--enable-gpu", "--use-angle=swiftshader", "--enable-unsafe-swiftshader", "--ignore-gpu-blocklist",
  "--enable-gpu-rasterization", "--disable-gpu-process-crash-limit",
]

function picture(tab) { return tab.run(() => document.querySelector("canvas").toDataURL()) }

async function restart_gpu(tab) {
  await tab.run(() => {
    window.is_back = false
    document.querySelector("canvas").oncontextrestored = () => { is_back = true }
  })
  await tab.send("Browser.crashGpuProcess")
  await tab.until(() => is_back)
}

async function expect_picture(tab, expected, what) {
  await tab.play(1)
  assert.ok(await picture(tab) === expected, `the picture is wrong ${what}`)
}

async function open_doors(tab) {
  await tab.click("Open the doors")
  await tab.play(6.5)
}

// A canvas with no room keeps the GPU from drawing a whole day's frames.
async function finish_day(tab) {
  await tab.run(() => { document.querySelector("canvas").style.display = "none" })
  await tab.play(90)
}

await with_tab({ flags }, async tab => {
  await open_doors(tab)
  await tab.play(1)
  const played_on = await picture(tab)

  await tab.click("Pause")
  await tab.click("Start over")
  await tab.play(6.5)
  await tab.click("Pause")
  await tab.play(0.25)
  const paused = await picture(tab)
  await restart_gpu(tab)
  await expect_picture(tab, paused, "in a pause")
  assert.equal(await tab.text("time"), "8:30 am")

  // The clock takes one frame to start again.
  await tab.click("Resume")
  await tab.play(0.25)
  await expect_picture(tab, played_on, "after the pause")

  await finish_day(tab)
  await tab.click("3")
  await tab.play(0.25)
  const leg = await picture(tab)
  await restart_gpu(tab)
  await expect_picture(tab, leg, "on leg 3's diagram")
})
