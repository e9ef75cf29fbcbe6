import ./layout { Point }

type Pointer = mouse | finger | other_finger
type Spot = heap | apron | chamber | sky

type Event =
  | press(Pointer, Spot)
  | move(Pointer, Spot)
  | leave(Pointer)
  | arrow(is_left: Bool, has_shift: Bool)
  | blur

table point_of(spot: Spot) -> Point {
  :heap    => Point { x: 470.0, y: 330.0 }
  :apron   => Point { x: 100.0, y: 330.0 }
  :chamber => Point { x: 492.0, y: 380.0 }
  :sky     => Point { x: 800.0, y: 50.0 }
}

// The model keeps the pointer's gesture, its holder and the keys' kick apart.
test "after any mix of the mouse, two fingers and the keys, the aim agrees with a plain model" (
  events: List<Event>,
) {
  var aiming = Aiming.idle, gesture: Gesture? = none, holder: Pointer? = none, kick: Move? = none
  for event in events {
    match event {
      :press(pointer, spot) => {
        here = Gesture(point_of(spot), pointer == :mouse)
        aiming = aiming.after_press(Int(pointer), here)
        if holder is none or holder == pointer {
          holder = pointer
          gesture = copy here
          kick = none
        }
      }
      :move(pointer, spot) => {
        here = Gesture(point_of(spot), pointer == :mouse)
        aiming = aiming.after_move(Int(pointer), here, can_hover: pointer == :mouse)
        if holder is none and pointer == :mouse {
          gesture = copy here
          kick = none
        } else if holder == pointer {
          if edit gesture is some(dragged) { dragged.drag_to(point_of(spot)) }
        }
      }
      :leave(pointer) => {
        aiming = aiming.after_leaving(Int(pointer))
        if holder is none or holder == pointer {
          holder = none
          gesture = none
        }
      }
      :arrow(is_left, has_shift) => {
        step = if is_left { -1 } else { 1 }
        aiming = aiming.after_arrow(step, has_shift)
        if holder is none {
          kick = kick.map(aimed => nudged(aimed, step, has_shift)) else Move { from: 20, to: 36 }
        }
      }
      :blur => {
        aiming = aiming.after_blur()
        kick = none
      }
    }

    expected: Aim? = if kick is some(aimed) { :kick(aimed) } else { gesture?.aim(Sand()) }
    expect aiming.aim(Sand()) == expected
    expect Pointer.all.all(pointer => aiming.is_pressed_by(Int(pointer)) == (holder == pointer))
  }
}
