// Who is aiming at the picture: the mouse, a finger, a pen or the keys. They share one aim.
import ../rules/sand { Move, Sand }
import ./aim { Aim, Gesture, first_kick, nudged }

pub type Aiming =
  | idle
  // A mouse or a pen is over the picture, and isn't pressed.
  | hovering(Gesture)
  // Only the pointer that was pressed can move the gesture or end it, and the keys are shut out.
  | pressed(pointer: Int, gesture: Gesture)
  // The keys' kick hides any hover, which shows again if the picture loses the focus.
  | keyed(kick: Move, hover: Gesture?)

pub fn Aiming.aim(self, sand: Sand) -> Aim? {
  match self {
    :idle => none
    :hovering(gesture) | :pressed(_, gesture) => gesture.aim(sand)
    :keyed(kick, _) => :kick(kick)
  }
}

pub fn Aiming.is_pressed_by(self, pointer: Int) -> Bool {
  self is :pressed(holder, _) and holder == pointer
}

// `here` is a gesture that begins where the pointer now is.
pub fn Aiming.after_press(self, pointer: Int, here: Gesture) -> Aiming {
  if self is :pressed(holder, _) and holder != pointer { self } else { :pressed(pointer, here) }
}

pub fn Aiming.after_move(self, pointer: Int, here: Gesture, can_hover: Bool) -> Aiming {
  match self {
    :pressed(holder, gesture) if holder == pointer => {
      var dragged = copy gesture
      dragged.drag_to(here.end)
      :pressed(holder, dragged)
    }
    :pressed(_, _) => self
    else => if can_hover { :hovering(here) } else { self }
  }
}

// The pointer has left the picture, or the browser has taken it over.
pub fn Aiming.after_leaving(self, pointer: Int) -> Aiming {
  match self {
    :pressed(holder, _) if holder != pointer => self
    :keyed(kick, _) => :keyed(kick, none)
    else => :idle
  }
}

pub fn Aiming.after_arrow(self, step: Int, moves_target: Bool) -> Aiming {
  match self {
    :idle => :keyed(first_kick, none)
    :hovering(gesture) => :keyed(first_kick, gesture)
    :pressed(_, _) => self
    :keyed(kick, hover) => :keyed(nudged(kick, step, moves_target), hover)
  }
}

pub fn Aiming.after_blur(self) -> Aiming {
  match self {
    :keyed(_, some(gesture)) => :hovering(gesture)
    :keyed(_, none) => :idle
    else => self
  }
}
