import ./party { toward }
import ./room { Setup }

const thirsty: Habits = [toward(:prop(:sherry)); suspect_count]
const start = Room { seating: [0, 1, 2, 3, 4, 5], setup: Setup { detective: 7, props: [2, 4, 6] } }

test "a suspect who gets the best chair has missed nothing" {
  reason = explain(:duchess, thirsty, start, :sit(7))
  expect (reason.own, reason.chosen) == (0, 2)
  expect reason.free == [0, 1, 2, 3, 4, 5, 6]
  expect reason.missed.is_empty() and reason.tied.is_empty()
}

test "a later suspect's reason has the chairs that had gone, and the one that tied" {
  reason = explain(:professor, thirsty, start, :sit(7))
  expect reason.chosen == 4
  expect reason.free == [0, 4, 5, 6]
  expect reason.missed == [1, 2, 3] and reason.tied == [0]
}

test "each chair is compared with the chosen one, whether or not it's free" {
  reason = explain(:professor, thirsty, start, :sit(7))
  expect all_chairs.map(chair => reason.compare(chair).name) == [
    "loses_tie", "would_win", "would_win", "would_win", "chosen", "fits_worse", "fits_worse",
    "fits_worse",
  ]
}

test "a taken chair that fits as well would only win if it comes first" {
  // The Bishop, from chair 1, finds the Duchess by the sherry, and you on one side of her.
  expect explain(:bishop, thirsty, start, :sit(1)).compare(1) == :would_win
  expect explain(:bishop, thirsty, start, :sit(3)).compare(3) == :loses_tie
}
