// Generated sessions of rehearsing in two tabs, compared with a plain model after each action. They
// try, move, change, remove and play steps, among real blackouts, undos and fresh starts.
import test_tabs { BrowserTab, css, wait }
import ../helpers/playing { Side, open_two_tabs, press_keys }
import ../helpers/reading { is_rehearsing, listed_steps, notebook, outcomes, prompt }
import ../helpers/saves { saved_progress }
import ../model { dinner_after, placed_after, stars_after }
import ../ring { Chair }
import ../room { Move }
import ../stories { stories }

with test_tabs

const story = stories[2]

// In case 3, these few moves often block each other, and the first two solve it.
table Choice | keys: Str | move: Move?            | text: Str {
  chair      | "1"       | Move.sit(0)            | "Take chair 1"
  cat        | "c 3"     | Move.place(:cat, 2)    | "Move the cat to chair 3"
  sherry     | "s 3"     | Move.place(:sherry, 2) | "Move the sherry to chair 3"
  stay       | ""        | none                   | "Stay put"
}

type Row = Int where 0 <= it < 3

// `make` tries a move in a rehearsal, and otherwise plays it.
type Action =
  | make(Choice)
  | door
  | undo
  | start_over
  | earlier(Row)
  | later(Row)
  | remove(Row)
  | change(Row)
  | play_it

type Actions = List<(Side, Action)> where it.size <= 8
type Choices = List<Choice> where it.size <= 3

data Viewer { is_rehearsing: Bool = true, changing: Int? = none }

data Model {
  moves: List<Move> = [],
  erased: List<Move> = [],
  stars: Int = 0,
  steps: List<Choice> = [],
  viewers: [Viewer; 2] = [Viewer {}, Viewer {}],
}

fn move_after(moves: [Move], choice: Choice) -> Move {
  choice.move else Move.sit(Chair(dinner_after(story, moves).detective))
}

fn obstacle_after(moves: [Move], choice: Choice) -> Text? {
  some(:place(_, chair)) = choice.move else return none
  Text(["sherry", "cat", "trifle"][try dinner_after(story, moves).objects.find(chair)])
}

// `moves` has the real ones, and then those of the steps that run.
data Run { moves: List<Move>, outcomes: List<Text> = [], is_blocked: Bool = false }

fn Model.run(self, count: Int) -> Run {
  var run = Run { moves: @moves }
  for step in @steps[..count] {
    if run.is_blocked or placed_after(story, run.moves) == 6 {
      run.outcomes.push("Not reached")
    } else if obstacle_after(run.moves, step) is some(name) {
      run.outcomes.push("Blocked by the {name}")
      run.is_blocked = true
    } else {
      run.moves.push(move_after(run.moves, step))
      run.outcomes.push("{placed_after(story, run.moves)} of 6 in place")
    }
  }

  run
}

fn Model.on_show(self, viewer: Viewer) -> Run {
  @run(if viewer.is_rehearsing { viewer.changing else @steps.size } else { 0 })
}

fn Model.play(edit self, moves: List<Move>) {
  @moves = moves
  @erased = []
  if placed_after(story, moves) < 6 { return }
  @stars = max(@stars, stars_after(story, moves))
  for edit viewer in @viewers { viewer.is_rehearsing = false }
}

fn Model.make(edit self, tab: BrowserTab, viewer: Viewer, choice: Choice) {
  shown = @on_show(viewer)
  if obstacle_after(shown.moves, choice) is not none { return }
  press_keys(tab, choice.keys)
  tab.press("l")
  if shown.is_blocked or placed_after(story, shown.moves) == 6 { return }
  move = move_after(shown.moves, choice)
  step = if move == move_after(shown.moves, :stay) { Choice.stay } else { choice }
  if not viewer.is_rehearsing {
    wait(4s)
    @play(@moves + [move])
  } else if viewer.changing is some(index) {
    @steps[index] = step
  } else if @steps.size < 8 {
    @steps.push(step)
  }
}

// Presses a button of the rehearsal if the model allows it, and else expects that nobody could.
fn press_if(tab: BrowserTab, label: Str, is_allowed: Bool) -> Bool {
  expect (tab.is_visible(label) and tab.is_enabled(label)) == is_allowed
  if is_allowed { tab.click(label) }
  is_allowed
}

fn Model.act(edit self, tab: BrowserTab, side: Int, action: Action) {
  viewer = copy @viewers[side]
  rows = if viewer.is_rehearsing { @steps.size } else { 0 }
  run = @run(rows)
  match action {
    :make(choice) => {
      is_tried = obstacle_after(@on_show(viewer).moves, choice) is none
      @make(tab, viewer, choice)
      if is_tried { @viewers[side].changing = none }
    }
    :door => if placed_after(story, @moves) < 6 {
      tab.click(if viewer.is_rehearsing { "Leave" } else { "Rehearse" })
      @viewers[side] = Viewer { is_rehearsing: not viewer.is_rehearsing }
    }
    :undo => {
      tab.press("u")
      if viewer.is_rehearsing {
        _ = @steps.pop()
      } else {
        @play(if @moves.is_empty() { @erased } else { @moves[..@moves.size - 1] })
      }
    }
    :start_over => {
      label = if placed_after(story, @moves) == 6 { "Play again" } else { "Start over" }
      if press_if(tab, label, not viewer.is_rehearsing and not @moves.is_empty()) {
        @erased = replace(edit @moves, [])
      }
    }
    :earlier(row) => if press_if(tab, "Move step {row + 1} earlier", 0 < row < rows) {
      @steps.swap(row - 1, row)
      @viewers[side].changing = none
    }
    :later(row) => if press_if(tab, "Move step {row + 1} later", row + 1 < rows) {
      @steps.swap(row, row + 1)
      @viewers[side].changing = none
    }
    :remove(row) => if press_if(tab, "Remove step {row + 1}", row < rows) { @steps.remove(row) }
    :change(row) => {
      if press_if(tab, "Change step {row + 1}", row < rows and run.outcomes[row] != "Not reached") {
        @viewers[side].changing = if viewer.changing == row { none } else { Int(row) }
      }
    }
    :play_it => if press_if(tab, "Play it", rows > 0 and not run.is_blocked) {
      wait(4s)
      @play(run.moves)
      @steps = []
      @viewers[side].is_rehearsing = false
    }
  }
}

fn Model.expect_shown(self, tab: BrowserTab, viewer: Viewer) {
  rows = if viewer.is_rehearsing { @steps.size } else { 0 }
  expect is_rehearsing(tab) == viewer.is_rehearsing
  expect listed_steps(tab) == List.filled_by(rows, row => "{row + 1}. {@steps[row].text}")
  expect outcomes(tab) == @run(rows).outcomes and notebook(tab).size == @moves.size

  shown = @on_show(viewer).moves
  listed = tab.texts(css(".suspect .sr-only")).map(text => Text(text.cut(',').0))
  expect listed == dinner_after(story, shown).chairs.map(chair => "In chair {chair + 1}")
  expect tab.is_visible("You are in chair {dinner_after(story, shown).detective + 1}.")
  expect (prompt(tab) == "That would do it, in {shown.size} blackouts.")
    == (viewer.is_rehearsing and placed_after(story, shown) == 6)
  expect (tab.count(css(".verdict")) == 1) == (placed_after(story, @moves) == 6)
}

fn act_out(opening: [Choice], actions: [(Side, Action)]) -> Model {
  tabs = open_two_tabs(3)
  for tab in tabs { tab.press("e") }
  var now = Model {}
  for (side, action) in opening.map(choice => (Side.left, Action.make(choice))) + actions {
    before = copy now
    now.act(tabs[Int(side)], Int(side), action)
    if now.moves != before.moves or now.steps != before.steps {
      for edit viewer in now.viewers { viewer.changing = none }
    }

    for index, tab in tabs { now.expect_shown(tab, now.viewers[index]) }
    kept = saved_progress(tabs[0])
    expect kept.moves(3) == now.moves
      and kept.erased(3) == now.erased
      and kept.stars(3) == now.stars
  }

  now
}

test "two tabs agree with a plain model, whatever is rehearsed or played in them" (
  opening: Choices,
  actions: Actions,
) {
  set_time_limit(120s)
  _ = act_out(opening, actions)
}

// Generated sessions are mostly short, so this one makes sure of the later stages.
test "steps outlast a solved case and a fresh start, and no rehearsing touches the offer" {
  set_time_limit(120s)
  end = act_out(
    [:sherry, :chair, :stay],
    [
      (:left, :change(2)), (:right, :door), (:right, :make(:chair)), (:left, :change(0)),
      (:right, :make(:cat)), (:left, :start_over), (:left, :door), (:left, :start_over),
      (:left, :change(0)), (:left, :make(:cat)), (:left, :later(0)), (:right, :door),
      (:right, :earlier(2)), (:right, :remove(1)), (:left, :undo), (:left, :make(:stay)),
      (:right, :play_it), (:left, :make(:cat)), (:right, :undo), (:left, :play_it),
    ],
  )
  expect end.moves == [Move.sit(0), Move.place(:cat, 2)] and end.steps == [] and end.stars == 3
}
