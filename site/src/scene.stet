// What the room looks like at one moment, which may be partway through a blackout.
import ./inquiry { Round }
import ./party { Suspect }
import ./reasons { places_after }
import ./ring { Chair }
import ./room { Move, Room, Seating, Setup }

// A suspect who is standing is behind their chair in `places`.
pub type Scene {
  pub readonly setup: Setup,
  pub readonly places: Seating,
  pub readonly standing: List<Suspect>,
}
  // At no moment are two people shown sitting in one chair.
  claim every suspect: Suspect {
    @standing.has(suspect) or @places[Int(suspect)] != @setup.detective
  }
  claim every one: Suspect {
    every other: Suspect {
      one == other
        or @standing.has(one)
        or @standing.has(other)
        or @places[Int(one)] != @places[Int(other)]
    }
  }

// The room with the lights on. If the detective plans to take someone's chair, they stand up.
pub fn planning(room: Room, plan: Move?) -> Scene {
  claim result.places == room.seating
  claim if plan is none { result.setup == room.setup }
  claim if plan is some(move) and room.setup.allows(move) { result.setup == room.setup.after(move) }
  claim every suspect in result.standing { room.chair_of(suspect) == result.setup.detective }

  setup = if plan is some(move) and room.setup.allows(move) {
    room.setup.after(move)
  } else {
    room.setup
  }

  Scene {
    setup,
    places: room.seating,
    standing: Suspect.all.filter(suspect => room.chair_of(suspect) == setup.detective),
  }
}

pub fn Scene.place_of(self, suspect: Suspect) -> Chair { @places[Int(suspect)] }

pub fn Scene.is_seated_in(self, suspect: Suspect, chair: Chair) -> Bool {
  @place_of(suspect) == chair and not @standing.has(suspect)
}

// The room during a blackout, once the first `seated` suspects have sat down.
pub fn during(round: Round, seated: Int) -> Scene {
  claim result.setup == round.after.setup
  claim every suspect: Suspect {
    if Int(suspect) < seated {
      result.is_seated_in(suspect, round.after.chair_of(suspect))
    } else {
      result.standing.has(suspect) and result.place_of(suspect) == round.before.chair_of(suspect)
    }
  }

  Scene {
    setup: round.after.setup,
    places: places_after(seated, round.before.seating, round.after.seating),
    standing: Suspect.all.filter(suspect => Int(suspect) >= seated),
  }
}
