// Rows of one width, under ids.

import ./pages { Pages }

// Each id has the position of its row, since a removal moves the last into the gap in both.
internal type Rows<N: Number> { ids: Set<Int>, pages: Pages<N> }
  claim @ids.size == @pages.size

internal spec fn Rows.width(self) -> Size { @pages.width }

internal spec fn Rows.has(self, id: Int) -> Bool { @ids.has(id) }

// Whether exactly this row is under the id.
internal spec fn Rows.has_row(self, id: Int, row: [N]) -> Bool {
  @ids.position(id) is some(at) and identical(@pages.row(at), row)
}

// Whether the id has the row that it had before, or still has none.
internal spec fn Rows.has_same_row(self, id: Int, before: Rows<N>) -> Bool {
  if before.ids.position(id) is some(at) {
    @has_row(id, before.pages.row(at))
  } else {
    not @has(id)
  }
}

internal fn Rows.new(width: Size) -> Rows<N> {
  require width >= 1

  Rows { ids: Set(), pages: Pages<N>(width) }
}

internal fn Rows.count(self) -> Size { @pages.size }

internal fn Rows.ids(self) -> List<Int> { @ids.keys() }

internal fn Rows.id_at(self, at: Size) -> Int {
  require at < @count()

  @ids.key_at(at)
}

internal inline fn Rows.row_at(self, at: Size) -> [N] {
  require at < @count()

  @pages.row(at)
}

internal inline fn Rows.map_into(self, edit out: [F64], f: fn([N]) -> F64) {
  require out.size == @count()

  @pages.map_into(edit out, f)
}

internal fn Rows.position(self, id: Int) -> Size? { @ids.position(id) }

internal fn Rows.put(edit self, id: Int, row: [N]) {
  require row.size == @pages.width
  claim @has_row(id, row) and @width() == (old self).width()
  claim every other: Int { other == id or @has_same_row(other, old self) }

  if @ids.position(id) is some(at) { return @pages.set(at, row) }
  @ids.add(id)
  @pages.push(row)
}

// Returns false if there's no such row.
internal fn Rows.remove(edit self, id: Int) -> Bool {
  claim result == (old self).has(id) and not @has(id) and @width() == (old self).width()
  claim every other: Int { other == id or @has_same_row(other, old self) }
  claim result or identical(self, old self)

  at = @ids.position(id) else return false
  @pages.swap_remove(at)
  @ids.swap_remove(id)
}
