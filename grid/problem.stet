// Why a call was refused. Where a case holds an Int, it's the index of the axis at fault.
pub type Problem =
  | no_axes
  | bad_range(Int)
  | bad_min_step(Int)
  | too_narrow(Int)
  // A setting needs one value for each axis.
  | wrong_size
  | out_of_range(Int)
  | off_grid(Int)
  // Holds a setting that has to be measured first.
  | missing_parent(List<F64>)
  | already_measured
  | bad_drag
  | nothing_measured
  | not_pending

pub Problem is Shown {
  fn text(self) -> Text {
    match self {
      :no_axes => "a grid needs at least one axis"
      :bad_range(axis) => "axis {axis} needs a range of finite width, with low below high, and any notches have to rise from low to high"
      :bad_min_step(axis) => "axis {axis} needs a min_step of 0 or more, or none if it has notches"
      :too_narrow(axis) =>
        "axis {axis} is too narrow to tell its center from its ends, or one notch from the next"
      :wrong_size => "a setting needs one value for each axis"
      :out_of_range(axis) => "the value for axis {axis} is outside its range"
      :off_grid(axis) => "the value for axis {axis} isn't one of the grid's positions"
      :missing_parent(setting) => "the coarser setting {setting} has to be measured first"
      :already_measured => "that setting has already been measured"
      :bad_drag => "the drag isn't finite, or is so large that a prediction could overflow"
      :nothing_measured => "nothing has been measured yet"
      :not_pending => "that setting isn't pending"
    }
  }
}
