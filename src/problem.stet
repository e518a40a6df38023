// Every reason for which the package refuses a call.

pub type Problem =
  | not_finite(index: Int)
  | too_large
  | index_out_of_range(index: Int, size: Int)
  | repeated_index(index: Int)
  | wrong_size(expected: Int, found: Int)
  | empty_output
  | saves_nothing(output_size: Int, input_size: Int)
  | too_many_outputs(output_size: Int, limit: Int)
  | different_mappings
  | nothing_to_measure
  | bad_tolerance(F64)
  | bad_risk(F64)
  | too_distorted(worst: F64)
  | unknown_id(Int)
  | bad_radius(F64)
  | too_alike(first: Int, second: Int)

Problem is Shown {
  fn text(self) -> Text {
    match self {
      :not_finite(index) => "coordinate {index} isn't a finite number"
      :too_large => "the numbers are too large to add up"
      :index_out_of_range(index, size) => "there's no coordinate {index} in a vector of {size}"
      :repeated_index(index) => "coordinate {index} is given twice"
      :wrong_size(expected, found) => "expected a vector of {expected} coordinates, not {found}"
      :empty_output => "a mapping needs at least one output"
      :saves_nothing(output_size, input_size) =>
        "{output_size} outputs would save nothing on vectors of {input_size} coordinates"
      :too_many_outputs(output_size, limit) =>
        "{output_size} outputs are more than the limit of {limit}"
      :different_mappings => "outputs of different mappings can't be used together"
      :nothing_to_measure => "there has to be an example that isn't all zeros"
      :bad_tolerance(tolerance) => "the tolerance has to be above 0 and below 1, not {tolerance}"
      :bad_risk(risk) => "the risk has to be above 0 and below 1, not {risk}"
      :too_distorted(worst) =>
        "the examples' distances were still off by {worst} at the largest size that was tried"
      :unknown_id(id) => "there's no sketch with the id {id}"
      :bad_radius(radius) => "the radius has to be 0 or more, not {radius}"
      :too_alike(first, second) => "too many pairs of examples differ yet count as equal, such as examples {first} and {second}; a huge shared coordinate can cause this"
    }
  }
}
