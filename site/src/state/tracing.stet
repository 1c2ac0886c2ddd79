// The word that someone is following. Pointing at one traces it, and a click or a tap holds it.
import /site/src/rules/lineage { Spot, lineage }
import ./playback
import ./shown

var pointed: Spot? = none
var held: Spot? = none

// During the show, words pass under a resting pointer, and that shouldn't dim the rest.
live traced = if playback.is_veiled {
  none
} else {
  (@held else @pointed).map(spot => lineage(shown.seats, spot))
}

pub fn is_dimmed(seat: Int, word: Int) -> Bool {
  @traced is some(spots) and not spots.has(Spot { seat, word })
}

pub fn point_at(spot: Spot?) { @pointed = spot }

pub fn hold_or_release(spot: Spot) {
  @held = if @held == spot { none } else { spot }
}

pub fn release() { (@pointed, @held) = (none, none) }

// After an edit, the same spot may be another word.
task forget {
  restart on shown.party, playback.is_veiled

  release()
}
