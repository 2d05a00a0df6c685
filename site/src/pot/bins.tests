import shading { vec2 }

fn place(x: i8, y: i8) -> Vec2 { vec2(F32(x), F32(y)) * 0.7 }

test "the bins find what looking at every point does" (
  places: List<(i8, i8)>,
  x: i8,
  y: i8,
  tenths: u8,
) {
  (points, at, reach) = (places.map(((a, b)) => place(a, b)), place(x, y), F32(tenths) / 10)
  var found = List<Size>(), wanted = List<Size>()
  Bins(points).each_near(at, reach, index => found.push(index))
  for index, point in points {
    if (point - at).length_squared() < reach * reach { wanted.push(index) }
  }

  expect found.sorted() == wanted
}

test "each close pair is visited once" (places: List<(i8, i8)>, tenths: u8) {
  (points, reach) = (places.map(((x, y)) => place(x, y)), F32(tenths) / 10)
  var found = List<(Size, Size)>(), wanted = List<(Size, Size)>()
  Bins(points).each_pair(reach, (one, other) => found.push((one, other)))
  for one in 0..points.size {
    for other in one + 1..points.size {
      if (points[one] - points[other]).length_squared() < reach * reach {
        wanted.push((one, other))
      }
    }
  }

  expect found.sorted() == wanted
}
