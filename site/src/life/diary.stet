// The diary, which has the only years that the page may read.
part of life

// The years that you can read: those that you lived, and those in the lake that you visited.
pub fn Life.diary(self) -> List<Year> {
  claim every year in result {
    not year.is_skipped or (@visited_lake is some(bend) and bend.from <= year.age < bend.to)
  }

  claim every year in result { @past.years.has(year) }
  claim every year in @past.years { year.is_skipped or result.has(year) }

  // A visit gives you the whole of its lake.
  claim if @visited_lake is some(bend) {
    every age in bend.from..bend.to { result.has(@past.years[age - first_age]) }
  }

  @past.years.filter(year => not year.is_skipped or @is_in_visited_lake(year))
}

fn Life.is_in_visited_lake(self, year: Year) -> Bool {
  @visited_lake is some(bend) and bend.holds(year.age)
}
