// A list of rows of one width, which takes little more room than their numbers.

// The allocator rounds a block of up to 2 KiB up by as much as half, so short rows share a page
// that has more than this many numbers. One list of all the rows couldn't shrink without a copy.
const few_numbers = 1024

// Don't share the pages by `Frozen`. It would make a copy cheap, but every program that saves a
// collection would fail its next release with `old-bytes`.
internal type Pages<N: Number> {
  internal readonly width: Size,
  internal readonly size: Size,
  rows_per_page: Size,
  pages: List<List<N>>,
} where width >= 1 and rows_per_page >= 1
  claim (@pages.size - 1) * @rows_per_page < @size <= @pages.size * @rows_per_page
  claim @rows_per_page * @width <= 1 << 57
  claim every page in @pages { page.size == @rows_per_page * @width }

internal fn Pages.new(width: Size) -> Pages<N> {
  require width >= 1
  claim result.width == width and result.size == 0

  Pages { width, size: 0, rows_per_page: few_numbers / width + 1, pages: [] }
}

internal inline fn Pages.row(self, at: Size) -> [N] {
  require at < @size
  claim result.size == @width

  @row_on(at / @rows_per_page, at % @rows_per_page)
}

// Gives each item of `out` the value of `f` for its row. It's quicker than `row`, which divides.
internal inline fn Pages.map_into(self, edit out: [F64], f: fn([N]) -> F64) {
  require out.size == @size

  for page in 0..@pages.size {
    first = @first_on(page)
    for place in 0..min(@rows_per_page, @size - first) {
      out[first + place] = f(@row_on(page, place))
    }
  }
}

fn Pages.first_on(self, page: Size) -> Size {
  require page < @pages.size

  page * @rows_per_page
}

inline fn Pages.row_on(self, page: Size, place: Size) -> [N] {
  require page < @pages.size, place < @rows_per_page

  start = place * @width
  @pages[page][start..start + @width]
}

internal fn Pages.set(edit self, at: Size, row: [N]) {
  require at < @size, row.size == @width
  claim @size == old @size and @width == old @width and identical(@row(at), row)
  claim every other in 0..@size { other == at or identical(@row(other), (old self).row(other)) }

  start = at % @rows_per_page * @width
  @pages[at / @rows_per_page][start..start + @width].copy_from(row)
}

internal fn Pages.push(edit self, row: [N]) {
  require row.size == @width
  claim @size == old @size + 1 and @width == old @width and identical(@row(@size - 1), row)
  claim every other in 0..old @size { identical(@row(other), (old self).row(other)) }

  if @size % @rows_per_page == 0 { @pages.push(List<N>.filled(@rows_per_page * @width, 0)) }
  @size += 1
  @set(@size - 1, row)
}

// Moves the last row into the gap, and frees a page that's left empty.
internal fn Pages.swap_remove(edit self, at: Size) {
  require at < @size
  claim @size == old @size - 1 and @width == old @width
  claim every other in 0..@size {
    identical(@row(other), (old self).row(if other == at { @size } else { other }))
  }

  @set(at, copy @row(@size - 1))
  @size -= 1
  if @size % @rows_per_page == 0 { _ = @pages.pop() }
}
