// Cases that are made up from their number, so that a number is the same case for everyone.
import random { Rng }
import ./mystery { Mystery, longest_par }
import ./party { Focus, Habit, Habits, Landmark, Prop, Suspect, away, suspect_count, toward }
import ./ring { all_chairs }
import ./room { Room, Seating, Setup }
import ./search
import ./ways { needs_exactly }

const pars: List<Int> = [3, 2, 3, longest_par]
const events: List<Text> = ["Affair", "Scandal", "Uproar", "Muddle", "Incident", "Outrage", "Fuss"]

const houses: List<Text> = [
  "Crumpet Hall", "Nether Wallow", "Gannet Lodge", "Much Dithering", "Toadflax Abbey",
  "Mulberry Court", "Great Snoring", "Pewter Park", "Marrow Grange", "Widdershins", "Drizzle Manor",
]

table confession(thief: Suspect) -> Str {
  :duchess   => "It has been in my family for generations. Well, since the soup."
  :bishop    => "Lay not up treasures upon earth, I always say. So I laid it up in the belfry."
  :colonel   => "I was merely escorting it to a place of safety. Monte Carlo, as it happens."
  :professor => "Strictly speaking, it’s a long-term loan. I meant to cite the owner."
  :actress   => "I took it for a prop, darling. And then I took it for a drive."
  :nephew    => "I say, is that where it went? In my pocket? How frightfully odd."
}

pub fn title(number: Int) -> Text {
  "The {events[number.floor_mod(events.size)]} at {houses[number.floor_mod(houses.size)]}"
}

pub fn par(number: Int) -> Int { pars[number.floor_mod(pars.size)] }

pub fn cold_case(number: Int) -> Mystery {
  // Par is the fewest blackouts that will do it, and is near enough for a hint to find.
  claim needs_exactly(result.habits, result.start, result.old_seating, result.par)
  claim result.par <= longest_par
  claim every suspect: Suspect { result.start.chair_of(suspect) != result.old_chair(suspect) }

  // The casebook lists a case by its title and par without making it.
  claim result.title == title(number) and result.par == par(number)
  claim result.confession == confession(result.thief)

  var rng = random.new(number)

  // Now and then the habits leave nothing worth asking for, and another party is invited.
  loop {
    habits = random_habits(edit rng)
    start = random_room(edit rng)
    choices = goals(habits, start, par(number))
    if choices.is_empty() { continue }
    old_seating = choices[rng.below(choices.size)]
    thief = Suspect.all[rng.below(suspect_count)]
    return Mystery {
      title: title(number),
      brief: "A cold case, from the back of the drawer. The same six guests have picked up new habits.",
      habits,
      start,
      old_seating,
      par: par(number),
      thief,
      confession: confession(thief),
    }
  }
}

spec fn is_worth_asking(habits: Habits, start: Room, goal: Seating, blackouts: Int) -> Bool {
  needs_exactly(habits, start, goal, blackouts)
    and every rank in 0..suspect_count { goal[rank] != start.seating[rank] }
}

// The seatings that take exactly this many blackouts to reach, and have nobody where they start.
fn goals(habits: Habits, start: Room, blackouts: Int) -> List<Seating> {
  claim every goal in result { is_worth_asking(habits, start, goal, blackouts) }

  var seen = Set<Seating>(), found = List<Seating>()
  routes = search.explore(habits, start, blackouts)
  for at, route in routes {
    invariant every done in 0..at { seen.has(routes[done].room.seating) }

    seating = route.room.seating
    if seen.has(seating) { continue }
    seen.add(seating)
    have_all_moved = every rank in 0..suspect_count { seating[rank] != start.seating[rank] }
    if route.moves.size == blackouts and have_all_moved { found.push(seating) }
  }

  found
}

// Each object matters to somebody, and the other three habits are about people or the room.
fn random_habits(edit rng: Rng) -> Habits {
  others = Suspect.all.map(suspect => Focus.suspect(suspect))
    + Landmark.all.map(landmark => Focus.landmark(landmark))
    + [Focus.detective, Focus.detective]
  var focuses = Prop.all.map(prop => Focus.prop(prop)) + rng.sample(others, 3)
  rng.shuffle(edit focuses)

  var habits: Habits = [toward(:detective); suspect_count]
  for rank, focus in focuses {
    // Someone who edged toward their own chair would never get up.
    is_restless = focus == :suspect(Suspect.all[rank])
    habits[rank] = if is_restless or rng.below(5) < 2 { away(focus) } else { toward(focus) }
  }

  habits
}

fn random_room(edit rng: Rng) -> Room {
  chairs = rng.sample(all_chairs, 7)
  places = rng.sample(all_chairs, 3)

  // allow(slow-guard): It looks at seven chairs, once for each case.
  Room {
    seating: [chairs[0], chairs[1], chairs[2], chairs[3], chairs[4], chairs[5]],
    // allow(slow-guard): It looks at three places, once for each case.
    setup: Setup { detective: chairs[6], props: [places[0], places[1], places[2]] },
  }
}
