// A slow, plain copy of the rules in README.md, and of what a replay should say about them. It
// shares only types with the game, so that one slip can't change both. Chairs count from 0.
import ./mystery { Mystery }
import ./party { Habit, Habits, Suspect }
import ./room { Move, Room, Seating }

const titles: List<Text> = ["Duchess", "Bishop", "Colonel", "Professor", "Actress", "Nephew"]

pub data Dinner { chairs: List<Int>, detective: Int, objects: List<Int> }

// A blackout, with a headline and an account for each suspect's turn.
pub data Told { after: Dinner, headlines: List<Text>, accounts: List<Text> }

pub fn dinner_of(room: Room) -> Dinner {
  Dinner {
    chairs: room.seating.map(chair => Int(chair)),
    detective: room.setup.detective,
    objects: room.setup.props.map(chair => Int(chair)),
  }
}

// The room after a blackout for each of these moves, from the start of the case.
pub fn dinner_after(mystery: Mystery, moves: [Move]) -> Dinner {
  var now = dinner_of(mystery.start)
  for move in moves {
    now = play(mystery.habits, mystery.old_seating, now, move).after
  }

  now
}

pub fn placed_after(mystery: Mystery, moves: [Move]) -> Int {
  chairs = dinner_after(mystery, moves).chairs
  [0, 1, 2, 3, 4, 5].count(rank => chairs[rank] == mystery.old_seating[rank])
}

pub fn stars_after(mystery: Mystery, moves: [Move]) -> Int {
  if placed_after(mystery, moves) < 6 { return 0 }
  match moves.size - mystery.par {
    0 => 3
    1..=2 => 2
    else => 1
  }
}

pub fn play(habits: Habits, on_the_night: Seating, before: Dinner, move: Move) -> Told {
  var now = before
  match move {
    :sit(chair) => now.detective = chair
    :place(prop, chair) => now.objects[Int(prop)] = chair
  }

  // Who is sitting in each chair, by the name that a replay gives them.
  var sitters = Map<Int, Text>()
  sitters[now.detective] = "you"
  var headlines = List<Text>(), accounts = List<Text>()
  for rank, habit in habits {
    own = now.chairs[rank]
    (anchor, motive) = motive_of(rank, habit, now, sitters)
    sign = if habit.pull == :toward { 1 } else { -1 }
    round_from_own = List.filled_by(8, steps => (own + steps) % 8)
    free = round_from_own.filter(chair => not sitters.has(chair))
    best = free.map(chair => sign * gap(chair, anchor)).min() else panic("no chair is free")
    equals = free.filter(chair => sign * gap(chair, anchor) == best)
    better = round_from_own.filter(chair => sign * gap(chair, anchor) < best)
    chosen = equals[0]

    verb = if chosen == own { "keeps" } else { "takes" }
    headlines.push("The {titles[rank]} {verb} chair {chosen + 1}")

    // The choice is made again, as if the chair from the night were free.
    home = Int(on_the_night[rank])
    with_home = round_from_own.filter(chair => chair == home or free.has(chair))
    would_go_home = with_home.sorted_by(chair => sign * gap(chair, anchor))[0] == home
    is_as_good = gap(home, anchor) == gap(chosen, anchor)
    accounts.push(
      motive
        + regret(habit, better, sitters)
        + choice(rank, habit, own, equals, best.abs())
        + ending(rank, home, chosen, would_go_home, is_as_good, sitters)
    )
    now.chairs[rank] = chosen
    sitters[chosen] = "the {titles[rank]}"
  }

  Told { after: now, headlines, accounts }
}

fn gap(a: Int, b: Int) -> Int { min((a - b + 8) % 8, (b - a + 8) % 8) }

fn is_woman(rank: Int) -> Bool { ["Duchess", "Professor", "Actress"].has(titles[rank]) }

fn their(rank: Int) -> Text {
  if is_woman(rank) { "her" } else { "his" }
}

fn motive_of(rank: Int, habit: Habit, now: Dinner, sitters: Map<Int, Text>) -> (Int, Text) {
  (anchor, about) = match habit.focus {
    :detective => (now.detective, "you, and you are in")
    :landmark(:fire) => (7, "the fire, which is behind")
    :landmark(:window) => (1, "the window, which is behind")
    :prop(:sherry) => (now.objects[0], "the sherry, which is at")
    :prop(:cat) => (now.objects[1], "the cat, which is at")
    :prop(:trifle) => (now.objects[2], "the trifle, which is at")
    :suspect(other) => (now.chairs[Int(other)], whereabouts(rank, other, sitters))
  }

  who = if is_woman(rank) { "She" } else { "He" }
  verb = if habit.pull == :toward { "edges toward" } else { "avoids" }
  (anchor, "{who} {verb} {about} chair {anchor + 1}.")
}

fn whereabouts(rank: Int, other: Suspect, sitters: Map<Int, Text>) -> Text {
  name = "the {titles[Int(other)]}"
  if Int(other) == rank { return "{their(rank)} last chair, which was" }
  if sitters.values().has(name) { return "{name}, who has just sat down in" }
  "{name}, who is still standing behind"
}

fn regret(habit: Habit, better: [Int], sitters: Map<Int, Text>) -> Text {
  word = if habit.pull == :toward { "nearer" } else { "farther" }
  match better {
    [] => ""
    [only] if sitters[only] == "you" => " Chair {only + 1} would be {word}, but you have it."
    [only] => " Chair {only + 1} would be {word}, but {sitters[only]} has it."
    else => " Chairs {listed(better)} would be {word}, but they’re taken."
  }
}

fn choice(rank: Int, habit: Habit, own: Int, equals: [Int], places: Int) -> Text {
  word = if habit.pull == :toward { "nearest" } else { "farthest" }
  away = if places == 1 { "1 place away" } else { "{places} places away" }
  if places == 0 { return " That very chair is free." }
  if equals is [only] {
    return " The {word} free chair is {only + 1}, which is {away}."
  }

  tiebreak = if equals.has(own) {
    "One of them is {their(rank)} own, and that comes first."
  } else {
    "Going clockwise from {their(rank)} own chair {own + 1}, chair {equals[0] + 1} comes first."
  }

  " The {word} free chairs are {listed(equals)}, each {away}. {tiebreak}"
}

fn ending(
  rank: Int,
  home: Int,
  chosen: Int,
  would_go_home: Bool,
  is_as_good: Bool,
  sitters: Map<Int, Text>,
) -> Text {
  (who, whose) = if is_woman(rank) { ("She", "Her") } else { ("He", "His") }
  if home == chosen { return " That is {their(rank)} old chair, {home + 1}." }
  opening = " {whose} old chair, {home + 1},"
  if not sitters.has(home) {
    if is_as_good { return "{opening} is free, but loses the tie." }
    return "{opening} is free, but suits {their(rank)} habit less well."
  }

  has_it = if sitters[home] == "you" { "you have it." } else { "{sitters[home]} has it." }
  if would_go_home {
    return " {who} would have taken {their(rank)} old chair, {home + 1}, but {has_it}"
  }

  if is_as_good {
    return "{opening} would lose a tie with chair {chosen + 1}, and besides, {has_it}"
  }

  "{opening} suits {their(rank)} habit less well, and besides, {has_it}"
}

fn listed(chairs: [Int]) -> Text {
  var text = ""
  for i, chair in chairs.sorted() {
    if i > 0 {
      text.add(if i == chairs.size - 1 { " and " } else { ", " })
    }

    text.add("{chair + 1}")
  }

  text
}
