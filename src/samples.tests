// The hearts that come with the program, and a plainer one, for tests to share.
import ./description
import ./heart { Heart, Recovery, Tick }

const healthy_bytes: [u8] = embed "../hearts/healthy.heart"
const echo_bytes: [u8] = embed "../hearts/echo.heart"
const early_beat_bytes: [u8] = embed "../hearts/early-beat.heart"
const own_bytes: [u8] = embed "../hearts/own.heart"

pub type Sample = healthy | echo | early_beat | own

pub fn Sample.description(self) -> Text {
  match self {
    :healthy => healthy_bytes.utf8_lossy()
    :echo => echo_bytes.utf8_lossy()
    :early_beat => early_beat_bytes.utf8_lossy()
    :own => own_bytes.utf8_lossy()
  }
}

// The heart, with any more lines added to its description.
pub fn Sample.heart(self, more: Str = "") -> Heart { parsed(@description() + more) }

// Two chambers with nothing between them, and these lines to make them beat.
pub fn unjoined(beats: Str, atrial_recovery: Recovery = 220) -> Heart {
  parsed("""
    atrium atrium cells=20 delay=4 recovery={atrial_recovery}
    ventricle ventricle cells=20 delay=3 recovery=280
    {beats}
    lead atrium:6
    lead ventricle:16
    """)
}

// The lines that make such a heart beat under its leads at these ticks.
pub fn beats_at(atrial: [Tick], ventricular: [Tick] = []) -> Text {
  lines =
    atrial.map(at => "extra atrium:6 at={at}") + ventricular.map(at => "extra ventricle:16 at={at}")
  lines.join("\n")
}

fn parsed(text: Str) -> Heart {
  description.parse(text) catch mistake { panic("{mistake.message}") }
}
