// Plays the paper's motions. A move has already been made by the time that it's shown, so a motion
// can be cut short at any point.
import ./picture/frame { Motion }
import ./sound

pub var motion: Motion? = none
pub var progress = 0.0

// A cube that balks is going nowhere, so it doesn't hold up the next move.
pub live is_traveling = @motion is not none and @motion is not some(:balking(_))

pub action play(motions: List<Motion>) {
  restart if running

  for next in motions {
    @motion = next
    sound.accompany(next)
    await advance(next.milliseconds())
  }

  @motion = none
}

pub fn stop() {
  play.stop()
  @motion = none
}

pub fn prefers_stillness() -> Bool { Window.matches_media("(prefers-reduced-motion: reduce)") }

fn advance(milliseconds: F64) {
  if prefers_stillness() {
    // The pause keeps a double click from making two moves.
    @progress = 1.0
    await sleep(300ms)
    return
  }

  @progress = 0.0
  start = await Window.next_frame()
  while @progress < 1.0 {
    now = await Window.next_frame()
    @progress = min((now - start) / milliseconds, 1.0)
  }
}
