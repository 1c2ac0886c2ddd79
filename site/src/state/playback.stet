// Which seat the table is turned to, and the show that takes it from the first to the last.
import /site/src/drawing/turning { position_in_turn, turn_time }
import ./shown

// While the show is playing or paused, the seats that it hasn't reached are veiled.
pub type Phase = browsing | playing | paused | crowning

pub var phase = Phase.browsing
var chosen = 0
var turned_to = 0.0

pub live last_seat = max(shown.seats.size - 1, 0)

// These are limited here, since guests can leave at any moment.
pub live seat = if @phase == :crowning {
  shown.winners.first() else @last_seat
} else {
  min(@chosen, @last_seat)
}

pub live position = min(@turned_to, F64(@last_seat))

pub live is_veiled = @phase is :playing | :paused

pub fn visit(at: Int) { (@phase, @chosen) = (:browsing, at) }

pub fn visit_guest(id: Int) {
  if shown.seats.find_where(it => it.guest.id == id) is some(at) { visit(at) }
}

// A step during the show pauses it, so that a host can reveal one seat at a time.
pub fn step(by: Int) {
  @chosen = (@seat + by).clamp(0, @last_seat)
  @phase = if @is_veiled { :paused } else { :browsing }
}

pub fn play_from_start() {
  if shown.seats.size > 1 { (@phase, @chosen, @turned_to) = (:playing, 0, 0.0) }
}

pub fn play_or_pause() {
  match @phase {
    :playing => @phase = :paused
    :paused => @phase = :playing
    :browsing | :crowning => play_from_start()
  }
}

task play {
  run while @phase == :playing

  loop {
    // A longer sentence is given longer to be read.
    words = shown.seats.get(@seat)?.words.size else 0
    await sleep(turn_time + 1s + 100ms * words)
    if @seat == @last_seat { break }
    @chosen = @seat + 1
  }

  @phase = :crowning
}

// There's no show without a listener.
task stop_when_alone {
  run while shown.seats.size < 2

  visit(0)
}

// Eases `position` toward `seat`, from wherever it has got to.
task turn {
  restart on @seat

  (from, to) = (@position, F64(@seat))
  if from != to and not Window.matches_media("(prefers-reduced-motion: reduce)") {
    started = await Window.next_frame()
    loop {
      elapsed = await Window.next_frame() - started
      @turned_to = position_in_turn(from, to, elapsed) else break
    }
  }

  @turned_to = to
}
