// How one suspect chooses a chair.
import ./ring { Chair, all_chairs, chair_count, clockwise, distance, steps_clockwise }

pub type Pull = toward | away

// A habit, once the thing that it's about has been found at the table.
pub data Wish { pull: Pull, anchor: Chair }

// Whether chair `a` fits the wish strictly better than chair `b`.
pub fn Wish.prefers(self, a: Chair, b: Chair) -> Bool {
  claim if @pull == :toward { result == (distance(a, @anchor) < distance(b, @anchor)) }
  claim if @pull == :away { result == (distance(a, @anchor) > distance(b, @anchor)) }

  @misfit(a) < @misfit(b)
}

pub fn Wish.ties(self, a: Chair, b: Chair) -> Bool {
  claim result == (not @prefers(a, b) and not @prefers(b, a))

  distance(a, @anchor) == distance(b, @anchor)
}

fn Wish.misfit(self, chair: Chair) -> Int {
  match @pull {
    :toward => distance(chair, @anchor)
    :away => -distance(chair, @anchor)
  }
}

// A chair beats one that fits worse. It also beats one that fits as well, unless that one comes
// sooner, going clockwise from the suspect's own chair and counting that chair first.
pub spec fn beats(chair: Chair, other: Chair, wish: Wish, own: Chair) -> Bool {
  comes_first = steps_clockwise(own, chair) <= steps_clockwise(own, other)
  wish.prefers(chair, other) or (not wish.prefers(other, chair) and comes_first)
}

// The rule of the game: the chosen chair is free, and beats every other free chair.
pub spec fn is_right_choice(chosen: Chair, wish: Wish, own: Chair, taken: [Chair]) -> Bool {
  not taken.has(chosen)
    and every other: Chair { taken.has(other) or beats(chosen, other, wish, own) }
}

pub fn choose(wish: Wish, own: Chair, taken: [Chair]) -> Chair {
  proved require taken.size < chair_count
  claim is_right_choice(result, wish, own, taken)
  claim never panics

  var best: Chair? = none
  for steps in 0..chair_count {
    // `best` is the right choice among the chairs that have been passed so far.
    invariant if best is some(b) { not taken.has(b) and steps_clockwise(own, b) < steps }
    invariant every other: Chair {
      steps_clockwise(own, other) >= steps
        or taken.has(other)
        or (best is some(b) and beats(b, other, wish, own))
    }

    chair = clockwise(own, steps)
    if taken.has(chair) { continue }
    if best is some(so_far) and not wish.prefers(chair, so_far) { continue }
    best = chair
  }

  proof some_chair_is_free(taken)
  best else panic("there are more chairs than people")
}

proof fn some_chair_is_free(taken: [Chair]) {
  require taken.size < chair_count
  claim any chair: Chair { not taken.has(chair) }

  if every chair: Chair { taken.has(chair) } { pigeonhole(all_chairs, chair => chair, taken) }
}
