// Generated sessions of the real game in one tab, compared with a plain model after each action.
// They cover the keys, plans, replays, undos, fresh starts, reloads and changes of case.
import test_tabs { BrowserTab, css, wait }
import ../helpers/playing { open_case, open_game }
import ../helpers/reading { drawn_chair, drawn_place, drawn_seating, notebook, prompt }
import ../model { Dinner, dinner_after, placed_after, stars_after }
import ../mystery { Mystery }
import ../party { Prop }
import ../ring { Chair }
import ../room { Move }
import ../stories { stories }

with test_tabs

// Two short cases, so that a session often solves one and comes back to it.
type Number = Int where it == 1 or it == 3

type Action =
  | chair(Chair)
  | prop(Prop)
  | escape
  | lights_out
  | play(Move)
  | undo
  | start_over
  | replay
  | reload
  | open(Number)

type Actions = List<Action> where it.size <= 14

data Session {
  number: Int = 1,
  played: Map<Int, List<Move>> = Map(),
  erased: Map<Int, List<Move>> = Map(),
  best: Map<Int, Int> = Map(),
  plan: Move? = none,
  held: Prop? = none,
  // Reading the picture needs Chromium, which is too slow for hundreds of sessions.
  reads_picture: Bool,
}

fn Session.moves(self) -> List<Move> { @played.get(@number) else [] }

fn Session.on_offer(self) -> List<Move> { @erased.get(@number) else [] }

fn Session.story(self) -> Mystery { stories[@number - 1] }

fn Session.dinner(self) -> Dinner { dinner_after(@story(), @moves()) }

fn Session.count_placed(self) -> Int { placed_after(@story(), @moves()) }

fn Session.is_solved(self) -> Bool { @count_placed() == 6 }

fn Session.stars(self) -> Int { stars_after(@story(), @moves()) }

fn Session.empty_hands(edit self) {
  @plan = none
  @held = none
}

fn Session.choose_chair(edit self, chair: Chair) {
  if @is_solved() { return }
  now = @dinner()
  prop = @held else {
    @plan = if chair == now.detective { none } else { Move.sit(chair) }
    return
  }

  if now.objects[Int(prop)] == chair {
    @empty_hands()
  } else if not now.objects.has(chair) {
    @plan = Move.place(prop, chair)
    @held = none
  }
}

fn Session.pick_up(edit self, prop: Prop) {
  if @is_solved() { return }
  if not (@plan is some(:place(planned, _)) and planned == prop) { @plan = none }
  @held = prop
}

fn Session.lights_out(edit self) {
  if @is_solved() or @held is not none { return }
  @played[@number] = @moves() + [@plan else Move.sit(Chair(@dinner().detective))]
  @erased[@number] = []
  @best[@number] = max(@stars(), @best.get(@number) else 0)
  @empty_hands()
}

fn Session.undo(edit self) {
  if not @on_offer().is_empty() {
    @played[@number] = @on_offer()
    @erased[@number] = []
    @empty_hands()
  } else if not @moves().is_empty() {
    _ = @played[@number].pop()
    @empty_hands()
  }
}

fn Session.start_over(edit self) {
  @erased[@number] = @moves()
  @played[@number] = []
  @empty_hands()
}

fn act(tab: BrowserTab, edit session: Session, action: Action) {
  match action {
    :chair(chair) => {
      tab.press("{chair + 1}")
      session.choose_chair(chair)
    }
    :prop(prop) => {
      tab.press(prop.name.first_bytes(1))
      session.pick_up(prop)
    }
    :escape => {
      tab.press("escape")
      if session.held is none { session.plan = none } else { session.held = none }
    }
    :lights_out => {
      tab.press("l")
      wait(4s)
      session.lights_out()
    }
    :play(:sit(chair)) => act_out(tab, edit session, [:chair(chair), :lights_out])
    :play(:place(prop, chair)) =>
      act_out(tab, edit session, [:prop(prop), :chair(chair), :lights_out])
    :undo => {
      tab.press("u")
      session.undo()
    }
    :start_over => if not session.moves().is_empty() {
      tab.click(if session.is_solved() { "Play again" } else { "Start over" })
      session.start_over()
    }
    :replay => {
      tab.press("r")
      if session.moves().is_empty() { return }
      expect_replay(tab, session)
      session.held = none
    }
    :reload => {
      tab.reload()
      session.empty_hands()
    }
    :open(number) => {
      if number == session.number { return }
      open_case(tab, number)
      session.number = number
      session.empty_hands()
    }
  }
}

fn act_out(tab: BrowserTab, edit session: Session, actions: [Action]) {
  for action in actions {
    act(tab, edit session, action)
    expect_same(tab, session)
  }
}

fn expect_replay(tab: BrowserTab, session: Session) {
  last = session.moves().size - 1
  story = session.story()
  before = dinner_after(story, session.moves()[..last])
  told = model.play(story.habits, story.old_seating, before, session.moves()[last])
  for rank in 0..6 {
    tab.press("right")
    expect tab.texts(css(".account h3, .account p")) == [told.headlines[rank], told.accounts[rank]]
  }

  tab.press("right")
}

fn expect_same(tab: BrowserTab, session: Session) {
  var shown = session.dinner()
  if session.plan is some(:sit(chair)) { shown.detective = chair }
  if session.plan is some(:place(prop, chair)) { shown.objects[Int(prop)] = chair }
  if session.reads_picture {
    expect drawn_seating(tab) == shown.chairs.map(chair => chair + 1)
    expect drawn_chair(tab, "detective") == shown.detective + 1
    expect Prop.all.map(prop => drawn_place(tab, prop.name) - 1) == shown.objects
  }

  goal = session.story().old_seating
  expect tab.texts(css(".suspect .sr-only")) == List.filled_by(
    6,
    rank => "In chair {shown.chairs[rank] + 1}, and belongs in chair {goal[rank] + 1}.",
  )
  expect tab.is_visible("You are in chair {shown.detective + 1}.")
  for i, prop in Prop.all {
    expect tab.is_visible("The {prop.name}, at chair {shown.objects[i] + 1}")
  }

  expect (prompt(tab) == "Your plan: Take chair {shown.detective + 1}.")
    == (session.plan is some(:sit(_)))
  expect notebook(tab).size == session.moves().size
  expect tab.count(css(".chairs.right")) == session.count_placed()
  expect tab.count(css(".verdict")) == if session.is_solved() { 1 } else { 0 }
  expect tab.count(css(".score .earned")) == session.stars()
  expect prompt(tab).starts_with("Choose an empty place") == (session.held is not none)
  expect prompt(tab)
      .starts_with("Started over. Undo brings back {session.on_offer().size} blackout")
    == (not session.on_offer().is_empty() and session.plan is none and session.held is none)
}

fn play_session(actions: [Action], reads_picture: Bool = false) -> Session {
  tab = open_game("/")
  var session = Session { reads_picture }
  act_out(tab, edit session, actions)
  tab.click("Casebook")
  for number in [1, 3] {
    earned = tab.count(css("dialog li a[href$='case={number}'] .earned"))
    expect earned == (session.best.get(number) else 0)
  }

  session
}

test "the page agrees with a plain model, whatever the player does" (actions: Actions) {
  set_time_limit(120s)
  _ = play_session(actions)
}

// Generated sessions are mostly short, so this one makes sure of the later stages.
test "the page agrees with the model through two cases, with undos, replays and reloads" {
  set_time_limit(120s)
  actions: List<Action> = [
    :play(:sit(3)), :play(:place(:trifle, 4)), :prop(:cat), :replay, :undo, :play(:sit(0)), :replay,
    :chair(5), :lights_out, :open(3), :play(:sit(0)), :chair(6), :reload, :play(:place(:cat, 2)),
    :undo, :lights_out, :open(1), :undo, :prop(:sherry), :chair(4), :escape, :undo, :open(3),
  ]
  session = play_session(actions, reads_picture: true)
  expect session.best[1] == 2 and session.best[3] == 3
}

test "the page agrees with the model when two cases are started over, and brought back" {
  set_time_limit(120s)
  session = play_session([
    :lights_out, :play(:sit(0)), :start_over, :open(3), :play(:sit(4)), :start_over, :prop(:cat),
    :chair(2), :escape, :replay, :open(1), :chair(5), :undo, :undo, :start_over, :reload, :undo,
    :undo, :undo, :open(3), :play(:sit(5)), :start_over, :undo,
  ])
  expect session.played[1] == [] and session.played[3] == [Move.sit(5)] and session.best[1] == 2
}
