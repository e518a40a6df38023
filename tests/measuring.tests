import shrink { Distortion, Mapping, Method, Vector }
import ./helpers/generated_inputs { Density, Shape, whole_numbers }
import ./model

type Recipes = List<(Density, u8)> where it.size <= 4

test "the distortion is that of the worst two points, with zero among them" (
  shape: Shape,
  recipes: Recipes,
) {
  mapping = shape.mapping()
  points = recipes.map(((density, seed)) => whole_numbers(mapping.input_size, density, seed))
  examples = points.map(point => Vector.dense(point))
  ratios = model.ratios(mapping, points + [List.filled(mapping.input_size, 0)])
  if ratios.is_empty() {
    expect shrink.measure(mapping, examples) fails :nothing_to_measure
    return
  }

  measured = shrink.measure(mapping, examples)
  expect measured.distance_count == ratios.size
  expect measured.lowest_ratio.is_near(ratios[0], 1e-12)
  expect measured.highest_ratio.is_near(ratios[ratios.size - 1], 1e-12)
}

test "the distortion is the same in any unit" {
  mapping = Mapping(each(Method.all), 4, 6, 4)
  points = [[1.0, 2.0, 0.0, -3.0, 0.0, 1.0], [0.0, 2.0, 5.0, 1.0, 0.0, -1.0]]
  unit = F64(1.0).ldexp(each(-1000, -600, 600, 1015))
  plain = shrink.measure(mapping, points.map(point => Vector.dense(point.list())))
  scaled = shrink.measure(mapping, points.map(point => Vector.dense(point.map(x => x * unit))))
  expect scaled == plain
}

test "examples of another size are refused" {
  examples = [Vector<Int>.dense([1, 2, 3]), Vector<Int>.dense([1, 2])]
  expect shrink.measure(Mapping(:signs, 1, 3, 2), examples) fails :wrong_size(3, 2)
}

expect Distortion { lowest_ratio: 0.5, highest_ratio: 1.25, distance_count: 2 }.worst() == 0.5
expect Distortion { lowest_ratio: 0.75, highest_ratio: 1.5, distance_count: 2 }.worst() == 0.5
