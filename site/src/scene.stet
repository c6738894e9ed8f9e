// What the room looks like at one moment, which may be partway through a blackout.
import ./inquiry { Round }
import ./party { Suspect }
import ./reasons { places_after }
import ./ring { Chair }
import ./room { Move, Room, Seating, Setup }

// A suspect who is standing is behind their chair in `places`.
pub data Scene { setup: Setup, places: Seating, standing: List<Suspect> }

// The room with the lights on. If the detective plans to take someone's chair, they stand up.
pub fn planning(room: Room, plan: Move?) -> Scene {
  setup = if plan is some(move) and room.setup.allows(move) {
    room.setup.after(move)
  } else {
    room.setup
  }

  Scene {
    setup,
    places: room.seating,
    standing: Suspect.all.filter(suspect => room.chair_of(suspect) == setup.detective),
  }
}

pub fn Scene.place_of(self, suspect: Suspect) -> Chair { @places[Int(suspect)] }

pub fn Scene.is_seated_in(self, suspect: Suspect, chair: Chair) -> Bool {
  @place_of(suspect) == chair and not @standing.has(suspect)
}

// The room during a blackout, once the first `seated` suspects have sat down.
pub fn during(round: Round, seated: Int) -> Scene {
  Scene {
    setup: round.after.setup,
    places: places_after(seated, round.before.seating, round.after.seating),
    standing: Suspect.all.filter(suspect => Int(suspect) >= seated),
  }
}
