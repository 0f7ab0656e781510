// Tells of a change of commas, with a ripple of light and a line that stays a little longer.
import ../orchard/ripple { Ripple }
import ./motion

pub var line = ""

// The change whose ripple is running, and how far that has got, from 0 to 1.
pub var change: Ripple? = none
pub var progress = 0.0

pub fn announce(take latest: Ripple) {
  @line = "The lamps changed in {latest.lamp_count.with_noun("house", "houses")}."
  @change = latest
  spread()
}

// This takes the place of the line that was just announced, and goes when that would have.
pub fn welcome_back(move_count: Int) {
  @line = match move_count {
    1 => "Your moved comma is where you left it."
    else => "Your {move_count.with_commas()} moved commas are where you left them."
  }
}

action spread() {
  restart if running

  @progress = 0.0
  await motion.over(1.6, share => @progress = share)
  @change = none
  await sleep(4s)
  @line = ""
}
