// A limit on work that only saves time later, and so mustn't take long itself.

// It has no limit if `steps_left` is none.
pub type Budget { steps_left: Int? }

pub fn Budget.of(steps: Int) -> Budget { Budget { steps_left: steps } }

pub fn Budget.unlimited() -> Budget { Budget { steps_left: none } }

pub fn Budget.is_used_up(self) -> Bool { @steps_left is some(left) and left <= 0 }

pub fn Budget.take_step(edit self) {
  if @steps_left is some(left) and left > 0 { @steps_left = left - 1 }
}
