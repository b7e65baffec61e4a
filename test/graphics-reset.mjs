#!/usr/bin/env node
// Restarts Chromium's GPU process, as a driver's reset would, and compares every pixel of the
// canvas with what it should be a second after the browser gives it back.
import assert from "node:assert/strict"
import { with_tab } from "./chromium.mjs"
import { expect_picture, finish_day, flags, picture, restart_gpu } from "./graphics.mjs"

async function play_and_pause(tab, way_in) {
  await tab.click(way_in)
  await tab.play(6.5)
  await tab.click("Pause")
  await tab.play(0.25)
}

await with_tab({ flags }, async tab => {
  await play_and_pause(tab, "Open the doors")
  await tab.click("Resume")
  await tab.play(1)
  const played_on = await picture(tab)

  await tab.click("Pause")
  await play_and_pause(tab, "Start over")
  const paused = await picture(tab)
  await restart_gpu(tab, 0.5)
  await expect_picture(tab, paused, "in a pause")
  assert.equal(await tab.text("time"), "8:30 am")

  await tab.click("Resume")
  await expect_picture(tab, played_on, "after the pause")

  await finish_day(tab)
  await tab.click("3")
  await tab.play(0.25)
  const leg = await picture(tab)
  await restart_gpu(tab)
  await expect_picture(tab, leg, "on leg 3's diagram")
})
