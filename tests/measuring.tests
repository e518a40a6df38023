import shrink { Distortion, Mapping, Method, Vector }
import ./helpers/generated_inputs { Density, Shape, whole_numbers }
import ./model

type Recipes = List<(Density, u8)> where it.size <= 4

test "the distortion is that of the worst two points, with zero among them" (
  shape: Shape,
  recipes: Recipes,
) {
  mapping = shape.mapping()
  points = recipes.map(((density, seed)) => whole_numbers(mapping.input_size, density, seed))
  examples = points.map(point => Vector.dense(point))
  ratios = model.ratios(mapping, points + [List.filled(mapping.input_size, 0)])
  if ratios.is_empty() {
    expect shrink.measure(mapping, examples) fails :nothing_to_measure
    return
  }

  measured = shrink.measure(mapping, examples)
  expect measured.distance_count == ratios.size
  expect measured.lowest_ratio.is_near(ratios[0], 1e-12)
  expect measured.highest_ratio.is_near(ratios[ratios.size - 1], 1e-12)
}

test "the distortion is the same in any unit" {
  mapping = Mapping(each(Method.all), 4, 6, 4)
  points = [[1.0, 2.0, 0.0, -3.0, 0.0, 1.0], [0.0, 2.0, 5.0, 1.0, 0.0, -1.0]]
  unit = F64(1.0).ldexp(each(-1000, -600, 600, 1015))
  plain = shrink.measure(mapping, points.map(point => Vector.dense(point.list())))
  scaled = shrink.measure(mapping, points.map(point => Vector.dense(point.map(x => x * unit))))
  expect scaled == plain
}

fn count_between<T: shrink.Coordinate>(a: List<(Int, T)>, b: List<(Int, T)>) -> Int {
  examples = [Vector.sparse(1000, a), Vector.sparse(1000, b)]
  shrink.measure(Mapping(:signs, 1, 1000, 100), examples).distance_count
}

test "floats count as equal within 1e-12 of their length, and whole numbers only if they are" {
  expect count_between<F64>([(0, 1.0)], [(0, 1.0), (1, 1e-11)]) == 3
  expect count_between<F64>([(0, 1.0)], [(0, 1.0), (1, 1e-13)]) == 2
  expect count_between<F64>([(0, 1e-20)], [(0, 2e-20)]) == 3
  large = 1_000_000_000_000_000
  expect count_between<Int>([(0, large)], [(0, large), (1, 1)]) == 3
}

// Floats hold these whole numbers exactly, in every unit from the least float up. The gaps are on
// both sides of the line and on it, where only the longer one's length makes two of them equal.
type Offsets = List<u8> where 1 <= it.size <= 5

test "just the float pairs within 1e-12 of the longer one are left out, in any unit" (
  offsets: Offsets,
) {
  mapping = Mapping(:signs, 1, 1000, 100)
  for base in [600_000_000_000, 999_999_999_997, 2_999_999_999_997] {
    lengths = offsets.map(offset => base + Int(offset % 6))
    var expected = lengths.size
    for at, a in lengths {
      expected += lengths[..at].count(b => (a - b).abs() * 1_000_000_000_000 > max(a, b))
    }

    for power in [-1074, -40, 0, 970] {
      examples = lengths.map(length => Vector.sparse(1000, [(7, F64(length).ldexp(power))]))
      expect shrink.measure(mapping, examples).distance_count == expected
    }
  }
}

test "examples of another size are refused" {
  examples = [Vector<Int>.dense([1, 2, 3]), Vector<Int>.dense([1, 2])]
  expect shrink.measure(Mapping(:signs, 1, 3, 2), examples) fails :wrong_size(3, 2)
}

expect Distortion { lowest_ratio: 0.5, highest_ratio: 1.25, distance_count: 2 }.worst() == 0.5
expect Distortion { lowest_ratio: 0.75, highest_ratio: 1.5, distance_count: 2 }.worst() == 0.5
