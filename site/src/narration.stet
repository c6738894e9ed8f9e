// Puts a suspect's reason into sentences. Which chairs were free, and how they compare, comes from
// the Reason, and is proved. Two things don't, and are only tested: which chair is the old one, and
// who has a chair that had gone.
import ./party { Suspect }
import ./reasons { Reason }
import ./ring { Chair, distance }
import ./room { Room }
import ./words { chair_name }

pub fn headline(reason: Reason) -> Text {
  verb = if reason.chosen == reason.own { "keeps" } else { "takes" }
  "The {reason.suspect.title} {verb} {chair_name(reason.chosen)}"
}

// `after` is the room as the blackout left it, which says who has the chairs that had gone.
// `old_chair` is the one that the suspect had on the night.
pub fn account(reason: Reason, after: Room, old_chair: Chair) -> Text {
  var sentences: List<Text> = [motive(reason)]
  if not reason.missed.is_empty() { sentences.push(regret(reason, after)) }
  sentences.push(best_left(reason))
  if not reason.tied.is_empty() { sentences.push(tiebreak(reason)) }
  sentences.push(about_old_chair(reason, after, old_chair))
  sentences.join(" ")
}

fn motive(reason: Reason) -> Text {
  anchor = chair_name(reason.wish.anchor)
  whereabouts = match reason.habit.focus {
    :suspect(other) if other == reason.suspect => "which was {anchor}"
    :suspect(other) if reason.seated.has(other) => "who has just sat down in {anchor}"
    :suspect(_) => "who is still standing behind {anchor}"
    :prop(_) => "which is at {anchor}"
    :landmark(_) => "which is behind {anchor}"
    :detective => "and you are in {anchor}"
  }

  "{reason.suspect.they} {words.habit_text(reason.habit, reason.suspect)}, {whereabouts}."
}

fn regret(reason: Reason, after: Room) -> Text {
  better = if reason.wish.pull == :toward { "nearer" } else { "farther" }
  if reason.missed is [only] {
    return "Chair {only + 1} would be {better}, but {who_has(only, after)}."
  }

  "Chairs {listed(reason.missed)} would be {better}, but they’re taken."
}

fn who_has(chair: Chair, room: Room) -> Text {
  if chair == room.setup.detective { return "you have it" }
  suspect = Suspect.all.first_where(suspect => room.chair_of(suspect) == chair)
    else panic("a chair has only gone if someone has it")
  "the {suspect.title} has it"
}

fn best_left(reason: Reason) -> Text {
  best = if reason.wish.pull == :toward { "nearest" } else { "farthest" }
  gap = distance(reason.chosen, reason.wish.anchor)
  places = gap.with_noun("place", "places")
  if not reason.tied.is_empty() {
    equals = (reason.tied + [reason.chosen]).sorted()
    return "The {best} free chairs are {listed(equals)}, each {places} away."
  }

  if gap == 0 { return "That very chair is free." }
  "The {best} free chair is {reason.chosen + 1}, which is {places} away."
}

fn tiebreak(reason: Reason) -> Text {
  their = reason.suspect.their
  if reason.chosen == reason.own { return "One of them is {their} own, and that comes first." }
  "Going clockwise from {their} own {chair_name(reason.own)}, {chair_name(reason.chosen)} comes first."
}

// Whoever has the chair is only blamed if the suspect would otherwise have taken it.
fn about_old_chair(reason: Reason, after: Room, chair: Chair) -> Text {
  their = reason.suspect.their
  named = "{their} old chair, {chair + 1}"
  subject = named[..1].upper_ascii() + named[1..]
  is_free = reason.free.has(chair)
  match reason.compare(chair) {
    :chosen => "That is {named}."
    :would_win => "{reason.suspect.they} would have taken {named}, but {who_has(chair, after)}."
    :fits_worse if is_free => "{subject}, is free, but suits {their} habit less well."
    :loses_tie if is_free => "{subject}, is free, but loses the tie."
    :fits_worse => "{subject}, suits {their} habit less well, and besides, {who_has(chair, after)}."
    :loses_tie => "{subject}, would lose a tie with {chair_name(reason.chosen)},"
      + " and besides, {who_has(chair, after)}."
  }
}

// Gives "2, 3 and 8", for two chairs or more.
fn listed(chairs: [Chair]) -> Text {
  numbers = chairs.map(chair => "{chair + 1}")
  "{numbers[..numbers.size - 1].join(", ")} and {numbers[numbers.size - 1]}"
}
