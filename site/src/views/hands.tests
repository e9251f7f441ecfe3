// Presses and drags, by whichever hand a test chooses.
import test_tabs { BrowserTab }

pub type Hand = mouse | finger | keys

pub fn Hand.press(self, tab: BrowserTab, target: Str) {
  match self {
    :mouse => tab.click(target)
    :finger => tab.tap(target)
    :keys => tab.press_in(target, "enter")
  }
}

// A mouse's button or a finger that's down. Its points are measured from the corner of `box`.
pub type Hold { tab: BrowserTab, box: Text, is_finger: Bool }

pub fn Hand.hold(self, tab: BrowserTab, box: Str, point: (F64, F64)) -> Hold {
  match self {
    :mouse => {
      tab.point_at(box, point.0, point.1)
      tab.pointer_down()
    }
    :finger => tab.finger_down(box, point.0, point.1)
    :keys => panic("the keys can't point")
  }

  Hold { tab, box, is_finger: self == :finger }
}

pub fn Hold.move_to(self, point: (F64, F64)) {
  if @is_finger {
    @tab.finger_move(@box, point.0, point.1)
  } else {
    @tab.point_at(@box, point.0, point.1)
  }
}

pub fn Hold.lift(self) {
  if @is_finger { @tab.finger_up() } else { @tab.pointer_up() }
}

// Both ends are measured before the press, which may move them. The hand is left down.
pub fn Hand.drag(self, tab: BrowserTab, box: Str, from: Str, to: Str) -> Hold {
  (start, end) = (middle_of(tab, from, box), middle_of(tab, to, box))
  hold = @hold(tab, box, start)
  hold.move_to(end)
  hold
}

// The middle of a target, measured from the corner of a box.
pub fn middle_of(tab: BrowserTab, target: Str, box: Str) -> (F64, F64) {
  (frame, it) = (tab.bounding_box(box), tab.bounding_box(target))
  (it.x + it.width / 2.0 - frame.x, it.y + it.height / 2.0 - frame.y)
}
