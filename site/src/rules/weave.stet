// Aligns every guest's version with the one before it, and finds who has earned the crown.
import ./alignment { Whisper, is_unbeaten }
import ./changes { Changes, are_placed, changes_in, cost_of_all, cost_of_new, invention, is_new }
import ./characters { has_words }
import ./forgetting { is_remnant }
import ./party { Guest }
import ./scoring { Scoring, displayed_cost }
import ./word_specs { aloud, are_said_as, are_words_of }
import ./words { Words, impossible_size, words_of_message }

// `changes` are the threads that arrive from the seat before, so the first seat has none.
pub data Seat { guest: Guest, words: Words, changes: Changes }

// Someone who hasn't typed yet is passed by, so that their neighbor isn't blamed for every word.
pub fn has_typed(guest: Guest) -> Bool { has_words(guest.message) }

// The three rules in quotes are SPEC.md's.
pub fn weave(guests: [Guest], scoring: Scoring) -> List<Seat> {
  // "Reading the threads at any seat gives exactly the words that guest typed, in order."
  claim result.map(seat => seat.guest) == guests.filter(it => has_words(it.message))
  claim every seat in result { are_words_of(seat.words, seat.guest.message) }
  claim every seat in result { are_said_as(seat.words, aloud(seat.guest.message)) }

  // "Each alignment has the lowest cost under the displayed scoring."
  claim if result.size > 0 { result[0].changes.is_empty() }
  claim every at in 1..result.size { is_woven(result[at - 1].words, result[at], scoring) }

  // "Identical neighboring versions show no changes, and their listener earns no blame."
  claim every at in 1..result.size {
    if result[at].guest.message == result[at - 1].guest.message { is_blameless(result[at]) }
  }

  // Nor is anyone blamed whose version only differs on paper, as "20" does from "twenty".
  claim every at in 1..result.size {
    if aloud(result[at].guest.message) == aloud(result[at - 1].guest.message) {
      is_blameless(result[at])
    }
  }

  // The claims above are about calls that return, so this says that they do.
  claim terminates
  claim never panics except [impossible_size]

  seated = guests.filter(has_typed)
  List.filled_by(seated.size, at => {
    if at == 0 { first_seat(seated[0]) } else { next_seat(seated[at - 1], seated[at], scoring) }
  })
}

// The threads leave from exactly the words that were said, and arrive at exactly the seat's own.
// They're charged by the scoring, and no other threads would cost less.
spec fn is_woven(said: Words, seat: Seat, scoring: Scoring) -> Bool {
  whisper = Whisper { said, heard: seat.words, scoring }
  seat.changes.flat_map(change => change.said) == said
    and seat.changes.flat_map(change => change.heard) == seat.words
    and are_placed(seat.changes, said.size, seat.words.size)
    and (every change in seat.changes {
      change.cost == displayed_cost(scoring, change.said, change.heard)
    })
    and is_unbeaten(whisper, cost_of_all(seat.changes), said.size, seat.words.size)
}

spec fn is_blameless(seat: Seat) -> Bool {
  seat.changes.all(change => change.fate == :kept)
    and cost_of_all(seat.changes) == 0
    and cost_of_new(seat.changes) == 0
}

fn first_seat(guest: Guest) -> Seat {
  Seat { guest, words: words_of_message(guest.message), changes: [] }
}

fn next_seat(speaker: Guest, listener: Guest, scoring: Scoring) -> Seat {
  claim result.guest == listener and result.words == words_of_message(listener.message)
  claim is_woven(words_of_message(speaker.message), result, scoring)
  claim if aloud(listener.message) == aloud(speaker.message) { is_blameless(result) }

  whisper = Whisper {
    said: words_of_message(speaker.message),
    heard: words_of_message(listener.message),
    scoring,
  }

  Seat { guest: listener, words: whisper.heard, changes: changes_in(whisper) }
}

// Listeners who tie share the crown. If nobody invented anything, nobody gets it.
pub fn crowned(seats: [Seat]) -> List<Size> {
  // Nobody is crowned without typing something new, or named twice.
  claim every at in result {
    at < seats.size and any change in seats[at].changes { is_new(change) }
  }

  claim every i in 1..result.size { result[i - 1] < result[i] }

  // The crown goes to just those who have the highest invention, if that's above zero.
  claim every at in 0..seats.size {
    score = cost_of_new(seats[at].changes)
    result.has(at) == (score > 0 and every other in seats { cost_of_new(other.changes) <= score })
  }

  claim terminates
  claim never panics

  scores = seats.map(seat => invention(seat.changes))
  highest = scores.max() else 0
  var winners = List<Size>()
  for at, score in scores {
    if score == highest and score > 0 { winners.push(at) }
  }

  winners
}

// Nobody is crowned for beginning the whisper, or for faithfully passing on a neighbor's mistake.
pub proof fn the_innocent_are_never_crowned(guests: [Guest], scoring: Scoring) {
  claim if weave(guests, scoring) returns seats and crowned(seats) returns winners {
    every at in winners {
      at > 0 and seats[at].guest.message != seats[at - 1].guest.message
    }
  }
}

// Nor is anyone who only left words out, whatever the prices and however their threads run.
pub proof fn the_forgetful_are_never_crowned(guests: [Guest], scoring: Scoring) {
  claim if weave(guests, scoring) returns seats and crowned(seats) returns winners {
    every at in winners {
      at > 0 and not is_remnant(seats[at - 1].words, seats[at].words)
    }
  }
}

// Nor is a message of nothing but punctuation worth a crown, or any invention toward the lead.
pub proof fn punctuation_wins_nothing(guests: [Guest], scoring: Scoring) {
  claim if weave(guests, scoring) returns seats and crowned(seats) returns winners {
    every at, seat in seats {
      if seat.words.all(word => word.is_only_punctuation()) {
        cost_of_new(seat.changes) == 0 and not winners.has(at)
      }
    }
  }
}
