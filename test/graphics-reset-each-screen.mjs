#!/usr/bin/env node
// Restarts the GPU process on every screen. The page gets no frames until the canvas is back, as
// when its tab is hidden.
import { expect_no_trace, flags, restart_gpu } from "./graphics.mjs"

await expect_no_trace({ flags }, [restart_gpu])
