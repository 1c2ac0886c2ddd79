// Which seat the table is turned to.
import ./game

const turn_time = 700ms

var chosen = 0
var turned_to = 0.0

pub live last_seat = max(game.seats.size - 1, 0)

// These are limited here, since guests can leave at any moment.
pub live seat = min(@chosen, @last_seat)
pub live position = min(@turned_to, F64(@last_seat))

pub fn visit(at: Int) { @chosen = at }

pub fn visit_guest(id: Int) {
  if game.seats.find_where(it => it.guest.id == id) is some(at) { visit(at) }
}

pub fn step(by: Int) { @chosen = (@seat + by).clamp(0, @last_seat) }

// Eases `position` toward `seat`, from wherever it has got to.
task turn {
  restart on @seat

  (from, to) = (@position, F64(@seat))
  if from != to and not Window.matches_media("(prefers-reduced-motion: reduce)") {
    started = await Window.next_frame()
    loop {
      part = (await Window.next_frame() - started) / F64(turn_time.ms())
      if part >= 1.0 { break }
      @turned_to = from + (to - from) * part * part * (3.0 - 2.0 * part)
    }
  }

  @turned_to = to
}
