fn distance(point: Point, line: [Point]) -> F64 {
  line.map(other => point.distance_to(other)).min() else panic("the line is empty")
}

test "the river has no gaps, whichever bends are cut" (cut: Set<Bend>) {
  var end = headwater[headwater.size - 1]
  for bend in Bend.all {
    way = if cut.has(bend) { short_way(bend) } else { long_way(bend) }
    expect way[0] == end
    end = way[way.size - 1]
  }

  expect mouth[0] == end
}

test "the loops stay on the sheet, and don't touch each other" {
  for bend in Bend.all {
    for point in lake(bend) {
      expect 20.0 < point.x < coast_x and 20.0 < point.y < 600.0
      expect Bend.all.all(other => other == bend or distance(point, long_way(other)) > 30.0)
    }
  }
}

test "a skipped year is marked in its lake, well away from the new channel" {
  for bend in Bend.all {
    for age in bend.from..bend.to {
      expect distance(year_mark(age), lake(bend)) < 6.0
      expect distance(year_mark(age), short_way(bend)) > 40.0
    }
  }
}
