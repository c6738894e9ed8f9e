// The picture, with a real button over each chair and each object.
import ./art/layout
import ./dining_room { DiningRoom }
import ./party { Landmark, Prop }
import ./play/darkness
import ./play/game
import ./play/planning
import ./play/rehearsing
import ./play/replaying
import ./ring { Chair, all_chairs, chair_count }
import ./words

// A press that strays by fewer pixels than this is still a click.
const drag_threshold = 10.0

// A press on an object, which becomes a drag if the pointer moves far enough.
data Press { prop: Prop, pointer: Int, x: F64, y: F64 }

var press: Press? = none

// This stays true after a drag ends, since the browser then sends a click that has to be ignored.
var has_dragged = false

fn begin_press(prop: Prop, event: PointerEvent) {
  if event.button != 0 { return }
  @press = Press { prop, pointer: event.id, x: event.client_x, y: event.client_y }
  @has_dragged = false
}

// A dragged object hops from place to place, following the pointer round the table.
fn follow_pointer(event: PointerEvent) {
  start = copy @press else return
  if event.id != start.pointer { return }
  if not @has_dragged {
    strayed = (event.client_x - start.x).abs() + (event.client_y - start.y).abs()
    if strayed < drag_threshold { return }
    @has_dragged = true
    planning.pick_up(start.prop)
  }

  at = layout.from_fractions(event.x / event.width, event.y / event.height)
  if layout.chair_toward(at) is some(chair) { planning.carry_to(chair) }
}

fn end_press() {
  if @press is not none and @has_dragged { planning.let_go() }
  @press = none
}

fn click_prop(prop: Prop, event: PointerEvent) {
  is_from_keyboard = event.click_count == 0
  if @has_dragged and not is_from_keyboard { return }
  if planning.held == prop { planning.let_go() } else { planning.pick_up(prop) }
}

pub view Board() {
  <div class="board" on.pointermove={follow_pointer(event)}>
    <Bearings/>
    <DiningRoom
      mystery={game.inquiry.mystery}
      scene={game.shown}
      ticked={game.ticked}
      is_dark={darkness.has_fallen}
      is_rehearsal={rehearsing.is_open}
      held={planning.held}
      is_solved={game.inquiry.is_solved() and not replaying.is_open}
      reason={replaying.reason}
    />
    if rehearsing.is_open { <p class="banner">"Rehearsal"</p> }
    for chair in all_chairs { <ChairButton chair={chair}/> }
    for prop in Prop.all { <PropButton prop={prop}/> }
  </div>
}

// This is for screen readers. The suspects' rows and the objects' buttons say where the rest are.
view Bearings() {
  <p class="sr-only">"The chairs are numbered 1 to {chair_count}, clockwise round the table."</p>
  <p class="sr-only">"You are in {words.chair_name(game.shown.setup.detective)}."</p>
  for landmark in Landmark.all {
    <p class="sr-only">"The {landmark.name} is behind {words.chair_name(landmark.chair)}."</p>
  }
}

// It covers a chair and its plate. While an object is held, it also covers the place for that.
view ChairButton(chair: Chair) {
  live is_full = planning.held is some(prop) and not planning.has_room_for(prop, chair)

  <button
    class="plain chair"
    class.offered={planning.held is not none and not @is_full}
    style.rotate="{layout.degrees(chair)}deg"
    aria-label={match planning.held {
      some(prop) => "Put the {prop.name} at chair {chair + 1}"
      none => "Take chair {chair + 1}"
    }}
    disabled={not planning.can_plan or @is_full}
    on.click={planning.choose_chair(chair)}
  ></button>
}

// The board's handler does the dragging. But Stet only has a button keep the pointer if it has both
// on.pointerdown and on.pointermove, and without that, this one would miss the end of the drag.
view PropButton(prop: Prop) {
  live chair = game.shown.setup.place_of(prop)
  live at = layout.point(@chair, layout.prop_radius)

  <button
    class="plain prop"
    style.left="{layout.percent(@at.x)}%"
    style.top="{layout.percent(@at.y)}%"
    aria-label="The {prop.name}, at chair {@chair + 1}"
    aria-pressed={planning.held == prop}
    disabled={not planning.can_plan}
    on.click={click_prop(prop, event)}
    on.pointerdown={begin_press(prop, event)}
    on.pointermove={}
    on.pointerup={end_press()}
    on.pointercancel={end_press()}
  ></button>
}
