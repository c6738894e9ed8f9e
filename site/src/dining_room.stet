// The picture of the table and the people round it.
import ./art/badges { HabitBadge }
import ./art/layout
import ./art/objects { JewelCase, PropPicture }
import ./art/portraits { Detective, Eyes, Portrait, color_of }
import ./art/scenery { Scenery }
import ./mystery { Mystery }
import ./party { Habit, Prop, Suspect }
import ./reasons { Reason }
import ./ring { Chair, all_chairs }
import ./scene { Scene }
import ./workings { Anchor, Workings }

pub view DiningRoom(
  mystery: Mystery,
  scene: Scene,
  ticked: Scene,
  is_dark: Bool,
  is_rehearsal: Bool,
  held: Prop?,
  is_solved: Bool,
  reason: Reason?,
) {
  <svg
    viewBox="-400 -400 800 800"
    class.planning={not is_dark and not is_solved and reason is none}
    role="img"
    aria-label="A round table with eight chairs"
  >
    <Scenery is_rehearsal={is_rehearsal}/>
    if reason is some(why) { <Anchor reason={why}/> }
    <clipPath id="miniature"><circle r="31"/></clipPath>
    for chair in all_chairs {
      owner = Suspect.all.first_where(suspect => mystery.old_chair(suspect) == chair)
      is_right = owner is some(suspect) and ticked.is_seated_in(suspect, chair)
      has_jewels = is_solved and chair == mystery.jewel_case()
      <Plate chair={chair} owner={owner} is_right={is_right} has_jewels={has_jewels}/>
    }
    for prop in Prop.all {
      <Glide chair={scene.setup.place_of(prop)} radius={layout.prop_radius} data-prop={prop.name}>
        <g class="prop" class.held={held == prop}><PropPicture prop={prop}/></g>
      </Glide>
    }
    for suspect in Suspect.all {
      <Person
        chair={scene.place_of(suspect)}
        is_standing={scene.standing.has(suspect)}
        data-person={suspect.name}
      >
        <Portrait suspect={suspect}/>
        <NameTag name={suspect.title}/>
        <Thought habit={mystery.habits[Int(suspect)]} chair={scene.place_of(suspect)}/>
      </Person>
    }
    <Person chair={scene.setup.detective} is_standing={false} data-person="detective">
      <Detective/>
      <g class="you"><NameTag name="You"/></g>
    </Person>
    if is_solved {
      <Denouement chair={mystery.jewel_case()}/>
    } else {
      <JewelCase has_necklace={false}/>
    }
    if reason is some(why) { <Workings reason={why}/> }
    <Darkness scene={scene} is_dark={is_dark}/>
  </svg>
}

// The jewel case slides from the middle of the table to where it stood, and a spotlight finds it.
view Denouement(chair: Chair) {
  live light = layout.point(chair, 246)
  live place = layout.point(chair, layout.plate_radius)

  <radialGradient id="spotlight" gradientUnits="userSpaceOnUse" cx={@light.x} cy={@light.y} r="175">
    <stop offset="0" stop-color="#ffe9a8" stop-opacity="0.12"/>
    <stop offset="0.72" stop-color="#ffe9a8" stop-opacity="0.1"/>
    <stop offset="0.8" stop-color="#03040c" stop-opacity="0.55"/>
    <stop offset="1" stop-color="#03040c" stop-opacity="0.68"/>
  </radialGradient>
  <rect class="spotlight" x="-400" y="-400" width="800" height="800" fill="url(#spotlight)"/>
  <g class="jewel-case" style.transform="translate({@place.x}px, {@place.y}px) scale(1.5)">
    <JewelCase has_necklace={true}/>
  </g>
}

// It's always drawn, so that it can fade in and out, and so that its eyes start out on their faces.
view Darkness(scene: Scene, is_dark: Bool) {
  <g class="darkness" class.fallen={is_dark}>
    <rect x="-400" y="-400" width="800" height="800"/>
    for suspect in Suspect.all {
      <Person chair={scene.place_of(suspect)} is_standing={scene.standing.has(suspect)}>
        <Eyes/>
      </Person>
    }
    <Person chair={scene.setup.detective} is_standing={false}>
      <Eyes/>
      <ellipse class="pipe-glow" cx="27" cy="8" rx="6" ry="3"/>
    </Person>
  </g>
}

// A plate has a miniature of whoever sat there on the night.
view Plate(chair: Chair, owner: Suspect?, is_right: Bool, has_jewels: Bool) {
  // The jewel case covers the plate, so the number steps aside, and further to clear a corner.
  live aside = if not has_jewels { 35 } else if chair % 2 == 0 { 57 } else { 72 }

  <g
    class="plate"
    transform={layout.translate(chair, layout.plate_radius)}
    data-owner={owner?.name}
  >
    <circle cy="2" r="36" fill="#0002"/>
    if owner is some(suspect) {
      <circle r="33" fill="#fff" stroke={color_of(suspect)} stroke-width="5"/>
      <g clip-path="url(#miniature)">
        <g transform="translate(0 9) scale(0.58)"><Portrait suspect={suspect}/></g>
      </g>
    } else {
      <circle r="34" fill="#fffdf6" stroke="#c9b68a" stroke-width="2"/>
      <circle r="22" fill="none" stroke="#e6dcc2" stroke-width="2"/>
    }
    <g class="chair-number" transform={beside_plate(chair, -@aside)}>
      <circle r="14"/>
      <text>"{chair + 1}"</text>
    </g>
    if is_right {
      <g class="tick" transform={beside_plate(chair, 35)}>
        <circle r="14"/>
        <path d="M-7 0 l5 5 l9 -10"/>
      </g>
    }
  </g>
}

// Badges go to the diner's left and right, where no name or object can cover them.
fn beside_plate(chair: Chair, offset: Int) -> Text {
  "rotate({layout.degrees(chair)}) translate({offset} -6) rotate({-layout.degrees(chair)})"
}

// The bubble goes on the side that's away from the table, so that it isn't taken for an object.
view Thought(habit: Habit, chair: Chair) {
  live side = if 1 <= chair <= 4 { 1 } else { -1 }

  <g class="thought">
    <circle cx={31 * @side} cy="-13" r="2.5" fill="#f6ecd4"/>
    <circle cx={39 * @side} cy="-18" r="4.5" fill="#f6ecd4"/>
    <g transform="translate({66 * @side} -33) scale(0.6)"><HabitBadge habit={habit}/></g>
  </g>
}

view NameTag(name: Str) {
  live width = 22 + 9 * name.size

  <g class="name-tag" transform="translate(0 50)">
    <rect x={-@width / 2} y="-12" width={@width} height="24" rx="12"/>
    <text>{name}</text>
  </g>
}

// Someone who stands is a little smaller and off to one side, which leaves their chair in view.
view Person(chair: Chair, is_standing: Bool, children: view(), ...g) {
  <g class.standing={is_standing} ...>
    <Glide
      chair={chair}
      radius={if is_standing { layout.standing_radius } else { layout.chair_radius }}
      lean={if is_standing { 14 } else { 0 }}
    >
      <g class="figure">children()</g>
    </Glide>
  </g>
}

// Puts its children upright at a chair's angle. When the chair changes, the style sheet's
// transition carries them round the table, by the shorter way.
view Glide(chair: Chair, radius: Int, lean: Int = 0, children: view(), ...g) {
  var wound: Int = chair
  live angle = layout.degrees(layout.wind_to(@wound, chair)) + lean

  task remember_winding {
    restart on chair

    @wound = layout.wind_to(@wound, chair)
  }

  <g
    class="glide"
    style.transform="rotate({@angle}deg) translateY({-radius}px) rotate({-@angle}deg)"
    ...
  >
    children()
  </g>
}
