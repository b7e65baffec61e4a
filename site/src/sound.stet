// A few synthesized sounds, so that the player can keep their eyes on the crowd.
import browser
import storage
import ./day { Outcome }
import ./schedule { Convention }
import ./speaker { Speaker }

pub live is_muted = storage.slot("ballroom-muted", false)

pub fn toggle_mute() { @is_muted.set(not @is_muted.value) }

// One side of the badge buzzes, and the other sparkles.
pub fn flip(showing: Convention) {
  match showing {
    :beekeepers => play([196.0, 208.0], :sawtooth, 0.04)
    :magicians => play([1175.0, 1568.0, 2093.0], :sine, 0.05)
  }
}

pub fn verdict(outcome: Outcome) {
  match outcome {
    :reached(_) => play([523.0, 659.0, 784.0, 1047.0], :triangle, 0.16)
    :missed => play([233.0, 185.0, 147.0], :square, 0.05)
  }
}

pub fn countdown() { play([880.0], :sine, 0.07) }

fn play(frequencies: [F64], shape: OscillatorType, loudness: F64) {
  claim before Speaker.play(_, _, _) { not @is_muted.value }

  if @is_muted.value { return }
  Speaker.play(frequencies, shape, loudness)
}
