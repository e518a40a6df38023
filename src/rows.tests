type Id = Int where 0 <= it < 9
type Step = put(Id) | remove(Id)

// These widths have 513, 3, 2 and 1 rows to a page.
test "rows agree with a Map of lists" (steps: List<Step>) {
  width = each(2, 500, 1024, 1025)
  var rows = Rows<Int>(width), model = Map<Int, List<Int>>()
  for at, step in steps {
    match step {
      :put(id) => {
        row = List.filled_by(width, column => at * width + column)
        rows.put(id, row)
        model[id] = row
      }
      :remove(id) => expect rows.remove(id) == (model.swap_remove(id) is not none)
    }

    expect rows.count() == model.size
    for id, row in model {
      expect rows.position(id) is some(place) and rows.row_at(place) == row
    }

    for place in 0..rows.count() { expect rows.row_at(place) == model[rows.id_at(place)] }
  }
}
