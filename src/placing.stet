// How far left or right each edge can go, given the widths that a forecast's cells must have.
import ./forecast { Forecast, Shape }
import ./layout { gutter, least_step }

// Lists the cells that end at each edge. The functions below take that list as `ending`.
pub fn shapes_by_end(forecast: Forecast) -> List<List<Shape>> {
  var ending = List.filled(forecast.columns + 1, List<Shape>())
  for shape in forecast.shapes { ending[shape.end].push(shape) }
  ending
}

// Puts each edge but the last as far left as it can go while every cell gets the width that
// `needed` asks for. Returns none if the page is too narrow, or `needed` says that no width will
// do.
pub fn leftmost_edges(ending: [List<Shape>], last: Int, needed: fn(Shape) -> Int?) -> List<Int>? {
  var edges: List<Int> = [0]
  for edge in 1..ending.size {
    position = try leftmost_position(ending, edges, edge, needed)
    if position > last { return none }
    edges.push(position)
  }

  edges[edges.size - 1] = last
  edges
}

// The same for one edge, given those before it.
pub fn leftmost_position(
  ending: [List<Shape>],
  edges: [Int],
  edge: Int,
  needed: fn(Shape) -> Int?,
) -> Int? {
  var position = edges[edge - 1] + least_step
  for shape in ending[edge] {
    position = max(position, shape.end_at(edges, try needed(shape)))
  }

  position
}

// Puts each edge as far right as the cells after it allow.
pub fn rightmost_edges(ending: [List<Shape>], last: Int) -> List<Int> {
  var edges = List.filled(ending.size, last)
  for end in reverse 1..ending.size {
    edges[end - 1] = min(edges[end - 1], edges[end] - least_step)
    for shape in ending[end] {
      edges[shape.first] = min(edges[shape.first], edges[end] - gutter - shape.narrowest())
    }
  }

  edges
}
