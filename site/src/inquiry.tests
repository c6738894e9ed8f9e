import ./stories { stories }

test "the thief is named once the old seating is back, and then play stops" {
  var inquiry = Inquiry(stories[0])
  expect inquiry.play(:sit(3)) and inquiry.thief() is none
  expect inquiry.play(:sit(0)) and inquiry.thief() == Suspect.nephew
  expect not inquiry.play(:sit(3))
  expect inquiry.moves() == [Move.sit(3), Move.sit(0)]
}

test "saved moves are played up to the first that isn't legal" {
  inquiry = Inquiry.resume(stories[0], [:place(:cat, 4), :place(:sherry, 4), :sit(0)])
  expect inquiry.moves() == [Move.place(:cat, 4)]
}

test "undoing goes back one blackout, even from a solved case" {
  solved = Inquiry.resume(stories[0], [:sit(3), :sit(0)])
  expect solved.is_solved() and solved.undone() == Inquiry.resume(stories[0], [:sit(3)])
  expect solved.undone().undone() == Inquiry(stories[0])
}
