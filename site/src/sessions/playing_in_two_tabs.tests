// Generated sessions of the real game in two tabs, compared with one shared game after each action.
// They cover what a tab does when the other plays, undoes or starts over, even in the dark.
import test_tabs { BrowserTab, wait }
import ../helpers/playing { Side, open_case, open_two_tabs }
import ../helpers/reading { notebook, prompt }
import ../helpers/saves { saved_progress }
import ../progress { CaseNumber }
import ../ring { Chair }
import ../room { Move }
import ../stories { stories }

with test_tabs

// Taking chairs never solves these two, so the model needs none of the rules of a blackout.
type Number = Int where it == 9 or it == 10

// `lights_out` only starts a blackout, so that more can happen before `wait` ends it.
type Action =
  | play(Chair)
  | plan(Chair)
  | lights_out
  | wait
  | undo
  | start_over
  | reload
  | open(Number)

type Actions = List<(Side, Action)> where it.size <= 8

data Viewer { number: Int = 9, plan: Int? = none, is_dark: Bool = false }

// A case has one list of moves, however many tabs show it.
data Model {
  chairs_taken: Map<Int, List<Int>> = Map(),
  chairs_erased: Map<Int, List<Int>> = Map(),
  viewers: [Viewer; 2] = [Viewer {}, Viewer {}],
}

fn Model.chairs(self, side: Side) -> List<Int> {
  @chairs_taken.get(@viewers[Int(side)].number) else []
}

fn Model.on_offer(self, side: Side) -> List<Int> {
  @chairs_erased.get(@viewers[Int(side)].number) else []
}

fn Model.detective(self, side: Side) -> Int {
  @chairs(side).last() else stories[@viewers[Int(side)].number - 1].start.setup.detective
}

fn Model.show_afresh(edit self, side: Side, number: Int) { @viewers[Int(side)] = Viewer { number } }

// What any tab had begun in this case was meant for a room that has now changed.
fn Model.change_case(edit self, side: Side, chairs: List<Int>, erased: List<Int> = []) {
  number = copy @viewers[Int(side)].number
  @chairs_taken[number] = chairs
  @chairs_erased[number] = erased
  for other in Side.all {
    if @viewers[Int(other)].number == number { @show_afresh(other, number) }
  }
}

fn act(tabs: [BrowserTab], edit model: Model, side: Side, action: Action) {
  tab = tabs[Int(side)]
  is_lit = not model.viewers[Int(side)].is_dark
  chairs = model.chairs(side)
  match action {
    :play(chair) => for part in [Action.plan(chair), Action.lights_out, Action.wait] {
      act(tabs, edit model, side, part)
    }
    :plan(chair) => {
      tab.press("{chair + 1}")
      plan: Int? = if chair == model.detective(side) { none } else { chair }
      if is_lit { model.viewers[Int(side)].plan = plan }
    }
    :lights_out => {
      tab.press("l")
      wait(50ms)
      if is_lit {
        chair = model.viewers[Int(side)].plan else model.detective(side)
        model.change_case(side, chairs + [chair])
        model.viewers[Int(side)].is_dark = true
      }
    }
    :wait => {
      wait(4s)
      for edit viewer in model.viewers { viewer.is_dark = false }
    }
    :undo => {
      tab.press("u")
      if is_lit and not model.on_offer(side).is_empty() {
        model.change_case(side, model.on_offer(side))
      } else if is_lit and not chairs.is_empty() {
        model.change_case(side, chairs[..chairs.size - 1])
      }
    }
    :start_over => if is_lit and not chairs.is_empty() {
      tab.click("Start over")
      model.change_case(side, [], erased: chairs)
    }
    :reload => {
      tab.reload()
      model.show_afresh(side, copy model.viewers[Int(side)].number)
    }
    :open(number) => {
      open_case(tab, number)
      if number != model.viewers[Int(side)].number { model.show_afresh(side, number) }
    }
  }

  for shown in Side.all { expect_same(tabs[Int(shown)], model, shown) }
}

fn expect_same(tab: BrowserTab, model: Model, side: Side) {
  // A blackout counts at once, but its own tab's notebook waits for the lights.
  is_dark = model.viewers[Int(side)].is_dark
  var noted = model.chairs(side)
  if is_dark { _ = noted.pop() }
  listed = notebook(tab).map(move => move.cut_last(' ').1?.to_int())
  expect listed == noted.map(chair => some(chair + 1))
  if is_dark {
    expect prompt(tab) == "Chairs scrape in the dark…"
  } else if model.viewers[Int(side)].plan is some(chair) {
    expect prompt(tab) == "Your plan: Take chair {chair + 1}."
  } else if not model.on_offer(side).is_empty() {
    expect prompt(tab).starts_with("Started over. Undo brings back {model.on_offer(side).size} ")
  } else {
    expect prompt(tab).contains("move one object") or prompt(tab).contains("stay put")
  }
}

fn play_in_two_tabs(actions: [(Side, Action)]) -> Model {
  tabs = open_two_tabs(9)
  var model = Model {}
  for turn in actions { act(tabs, edit model, turn.0, turn.1) }

  act(tabs, edit model, :left, :wait)

  // What the tabs show is also what's saved. Reloading them to find out would be much slower.
  kept = saved_progress(tabs[0])
  for number, chairs in model.chairs_taken {
    expect kept.moves(CaseNumber(number)) == chairs.map(chair => Move.sit(Chair(chair)))
  }

  model
}

test "two tabs share one game of each case, whatever is done in them" (actions: Actions) {
  set_time_limit(120s)
  _ = play_in_two_tabs(actions)
}

test "a blackout in one tab shows in the other, and is still there after a reload" {
  model = play_in_two_tabs([(:right, :lights_out), (:right, :wait), (:left, :reload)])
  expect model.chairs_taken[9] == [0]
}

test "of two blackouts at once in one case, the second follows the first" {
  model = play_in_two_tabs([
    (:left, :plan(1)), (:right, :plan(2)), (:right, :lights_out), (:left, :lights_out),
  ])

  // The first canceled the other tab's plan, so the detective stays put in the second.
  expect model.chairs_taken[9] == [2, 2]
}

test "an undo in one tab takes back a blackout that's under way in another, for good" {
  model =
    play_in_two_tabs([(:left, :play(1)), (:left, :play(2)), (:left, :lights_out), (:right, :undo)])
  expect model.chairs_taken[9] == [1, 2]
}

test "starting over in one tab offers back a blackout that's under way in another" {
  model = play_in_two_tabs([
    (:left, :play(1)), (:left, :lights_out), (:right, :start_over), (:left, :wait), (:left, :undo),
  ])
  expect model.chairs_taken[9] == [1, 1]
}

test "play in another case leaves this tab's plan and blackout alone" {
  model = play_in_two_tabs([
    (:left, :plan(1)), (:right, :open(10)), (:right, :play(2)), (:right, :lights_out),
    (:left, :lights_out),
  ])
  expect model.chairs_taken[9] == [1] and model.chairs_taken[10] == [2, 2]
}

test "an offer is used once, and a blackout in any tab ends it" {
  model = play_in_two_tabs([
    (:left, :play(1)), (:left, :play(2)), (:right, :start_over), (:left, :undo), (:right, :undo),
    (:left, :start_over), (:right, :play(3)), (:left, :undo), (:right, :undo),
  ])
  expect model.chairs_taken[9] == []
}
