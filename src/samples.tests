// The hearts that come with the program, for tests to share.
import ./description
import ./heart { Heart }

const healthy_bytes: [u8] = embed "../hearts/healthy.heart"
const echo_bytes: [u8] = embed "../hearts/echo.heart"
const early_beat_bytes: [u8] = embed "../hearts/early-beat.heart"
const own_bytes: [u8] = embed "../hearts/own.heart"

pub type Sample = healthy | echo | early_beat | own

pub fn Sample.description(self) -> Text {
  match self {
    :healthy => healthy_bytes.utf8_lossy()
    :echo => echo_bytes.utf8_lossy()
    :early_beat => early_beat_bytes.utf8_lossy()
    :own => own_bytes.utf8_lossy()
  }
}

// The heart, with any more lines added to its description.
pub fn Sample.heart(self, more: Str = "") -> Heart {
  description.parse(@description() + more) catch mistake { panic("{mistake.message}") }
}
