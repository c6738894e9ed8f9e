// One case: a dinner to recreate, and what comes to light when it has been.
import ./party { Habits, Suspect, suspect_count }
import ./ring { Chair }
import ./room { Room, Seating }

// No case needs more blackouts than this, and no search looks further.
pub const longest_par = 4

pub const most_stars = 3

// A case that has never been solved has no stars.
pub type Stars = Int where 0 <= it <= most_stars

pub data Mystery {
  title: Text,
  brief: Text,
  habits: Habits,
  start: Room,
  // Where the suspects sat on the night the necklace vanished.
  old_seating: Seating,
  // The fewest blackouts that will do it.
  par: Int,
  thief: Suspect,
  confession: Text,
}

// The chair that the jewel case stood in front of, on the night.
pub fn Mystery.jewel_case(self) -> Chair { @old_seating[Int(@thief)] }

pub fn Mystery.old_chair(self, suspect: Suspect) -> Chair { @old_seating[Int(suspect)] }

pub fn Mystery.stars(self, blackouts: Int) -> Stars {
  claim (result == most_stars) == (blackouts <= @par)
  claim (result == 2) == (@par < blackouts <= @par + 2)
  claim result > 0

  if blackouts <= @par { 3 } else if blackouts <= @par + 2 { 2 } else { 1 }
}

pub fn Mystery.count_placed(self, room: Room) -> Int {
  claim (result == suspect_count) == (room.seating == @old_seating)

  Suspect.all.count(suspect => room.chair_of(suspect) == @old_chair(suspect))
}
