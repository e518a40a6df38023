// Why the matrix times a vector follows a sum, or a change to one coordinate.

part of proved

proof fn products_add_up(
  mapping: Mapping,
  a: Vector<Int>,
  b: Vector<Int>,
  sum: Vector<Int>,
  row: Size,
  count: Size,
) {
  require every index in 0..count { sum.at(index) == a.at(index) + b.at(index) }
  claim mapping.product(sum, row, count)
    == mapping.product(a, row, count) + mapping.product(b, row, count)
}

proof fn products_differ(
  mapping: Mapping,
  before: Vector<Int>,
  after: Vector<Int>,
  index: Size,
  change: Int,
  row: Size,
  count: Size,
) {
  require every at in 0..count {
    after.at(at) == before.at(at) + if at == index { change } else { 0 }
  }

  claim mapping.product(after, row, count)
    == mapping.product(before, row, count)
      + if index < count { mapping.entry(row, index) * change } else { 0 }
}
