// The picture, with a real button over each chair and each object.
import ./art/layout
import ./dining_room { DiningRoom }
import ./game
import ./party { Prop }
import ./ring { Chair, all_chairs }

pub view Board() {
  <div class="board">
    <DiningRoom
      mystery={game.case.mystery}
      scene={game.shown}
      is_dark={game.is_dark}
      held={game.held}
      is_solved={game.case.is_solved() and not game.is_replaying}
      reason={game.reason}
    />
    for chair in all_chairs { <ChairButton chair={chair}/> }
    for prop in Prop.all { <PropButton prop={prop}/> }
  </div>
}

// It covers a chair and its plate. While an object is held, it also covers the place for that.
view ChairButton(chair: Chair) {
  live is_full = game.held is some(prop) and not game.has_room_for(prop, chair)

  <button
    class="plain chair"
    class.offered={game.held is not none and not @is_full}
    style.rotate="{layout.degrees(chair)}deg"
    aria-label={match game.held {
      some(prop) => "Put the {prop.name} at chair {chair + 1}"
      none => "Take chair {chair + 1}"
    }}
    disabled={not game.can_plan or @is_full}
    on.click={game.choose_chair(chair)}
  ></button>
}

view PropButton(prop: Prop) {
  live chair = game.shown.setup.place_of(prop)
  live at = layout.point(@chair, layout.prop_radius)

  <button
    class="plain prop"
    style.left="{layout.percent(@at.x)}%"
    style.top="{layout.percent(@at.y)}%"
    aria-label="The {prop.name}, at chair {@chair + 1}"
    aria-pressed={game.held == prop}
    disabled={not game.can_plan}
    on.click={if game.held == prop { game.let_go() } else { game.pick_up(prop) }}
  ></button>
}
