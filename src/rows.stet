// Rows of one width, under ids.

import ./pages { Pages }

// Each id has the position of its row, since a removal moves the last into the gap in both.
internal type Rows<N: Number> { ids: Set<Int>, pages: Pages<N> }

internal fn Rows.new(width: Size) -> Rows<N> {
  require width >= 1

  Rows { ids: Set(), pages: Pages<N>(width) }
}

internal fn Rows.count(self) -> Size { @ids.size }

internal fn Rows.ids(self) -> List<Int> { @ids.keys() }

internal fn Rows.id_at(self, at: Size) -> Int {
  require at < @count()

  @ids.key_at(at)
}

internal inline fn Rows.row_at(self, at: Size) -> [N] {
  require at < @count()

  @pages.row(at)
}

internal inline fn Rows.map_into(self, edit out: [F64], f: fn([N]) -> F64) {
  require out.size == @count()

  @pages.map_into(edit out, f)
}

internal fn Rows.position(self, id: Int) -> Size? { @ids.position(id) }

internal fn Rows.put(edit self, id: Int, row: [N]) {
  require row.size == @pages.width

  if @ids.position(id) is some(at) { return @pages.set(at, row) }
  @ids.add(id)
  @pages.push(row)
}

// Returns false if there's no such row.
internal fn Rows.remove(edit self, id: Int) -> Bool {
  at = @ids.position(id) else return false
  @pages.swap_remove(at)
  @ids.swap_remove(id)
}
