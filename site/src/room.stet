// The dining room between blackouts, and the detective's one move.
import json { Json }
import ./party { Prop, Suspect, prop_count, suspect_count }
import ./ring { Chair, all_chairs }

// Each suspect's chair, in order of rank.
pub type Seating = [Chair; suspect_count]

// All that the detective controls: a chair, and the chair that each object stands in front of.
pub data Setup { detective: Chair, props: [Chair; prop_count] } where all_differ(props)

// Everyone has one chair, and no chair holds two people.
pub data Room { seating: Seating, setup: Setup }
  where all_differ(seating) and not seating.has(setup.detective)

pub fn Room.chair_of(self, suspect: Suspect) -> Chair { @seating[Int(suspect)] }

pub fn all_differ(chairs: [Chair]) -> Bool {
  every later in 0..chairs.size {
    every earlier in 0..later { chairs[earlier] != chairs[later] }
  }
}

// To stay put, the detective sits in the same chair again.
pub type Move = sit(chair: Chair) | place(prop: Prop, chair: Chair)
Move is Json

pub fn Setup.place_of(self, prop: Prop) -> Chair { @props[Int(prop)] }

// Any chair can be taken, since its suspect is about to stand up anyway. An object can only be put
// in a place that has none.
pub fn Setup.allows(self, move: Move) -> Bool {
  claim if move is :sit(_) { result }
  claim if move is :place(_, chair) {
    result == every prop: Prop { @place_of(prop) != chair }
  }

  match move {
    :sit(_) => true
    :place(_, chair) => not @props.has(chair)
  }
}

pub fn Setup.moves(self) -> List<Move> {
  claim every move: Move { result.has(move) == @allows(move) }

  var moves = all_chairs.map(chair => Move.sit(chair))
  for done, prop in Prop.all {
    invariant every move: Move {
      moves.has(move) == (@allows(move) and not (move is :place(moved, _) and Int(moved) >= done))
    }

    spec before = moves
    for tried, chair in all_chairs {
      invariant every move: Move {
        moves.has(move)
          == (before.has(move)
            or (@allows(move) and move is :place(moved, to) and moved == prop and to < tried))
      }

      if @allows(:place(prop, chair)) { moves.push(:place(prop, chair)) }
    }
  }

  moves
}

pub fn Setup.after(self, move: Move) -> Setup {
  require @allows(move)

  // The detective takes a chair or moves one object, and never does more.
  claim match move {
    :sit(chair) => result.detective == chair and result.props == @props
    :place(moved, chair) => result.detective == @detective and every prop: Prop {
      result.place_of(prop) == if prop == moved { chair } else { @place_of(prop) }
    }
  }

  match move {
    :sit(chair) => Setup { ..self, detective: chair }
    :place(prop, chair) => {
      var props = @props
      props[Int(prop)] = chair
      Setup { ..self, props }
    }
  }
}
