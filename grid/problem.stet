// Why a call was refused. An axis is identified by its index.
pub type Problem = no_axes | bad_range(Int) | bad_min_step(Int) | too_narrow(Int)

pub Problem is Shown {
  fn text(self) -> Text {
    match self {
      :no_axes => "a grid needs at least one axis"
      :bad_range(axis) => "axis {axis} needs a range of finite width, with low below high"
      :bad_min_step(axis) => "axis {axis} needs a min_step of 0 or more"
      :too_narrow(axis) => "axis {axis} is too narrow to tell its center from its ends"
    }
  }
}
