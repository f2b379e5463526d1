// The bends of the river. Three years of childhood come before the first, and the sea after the
// last.

// A bend holds the years from age `from` up to, but not including, age `to`.
pub table Bend | title: Str           | from: Int | to: Int {
  school       | "Double Maths"       | 12        | 20
  first_job    | "The Bottom Rung"    | 20        | 27
  baby         | "The Small Hours"    | 27        | 35
  commute      | "The Long Commute"   | 35        | 46
  committees   | "Any Other Business" | 46        | 55
  quiet_house  | "The Quiet House"    | 55        | 64
  waiting      | "Waiting Rooms"      | 64        | 75
}

pub const last_age = 75

pub fn Bend.length(self) -> Size { @to - @from }

pub fn Bend.holds(self, age: Int) -> Bool { @from <= age < @to }

pub fn Bend.ages(self) -> Text { "{@from} to {@to}" }

pub fn starting_at(age: Int) -> Bend? { Bend.all.first_where(bend => bend.from == age) }

pub fn holding(age: Int) -> Bend? { Bend.all.first_where(bend => bend.holds(age)) }

// The bends follow each other with no gap and no overlap, all the way to the sea.
claim every age in Bend.school.from..last_age { Bend.all.count(bend => bend.holds(age)) == 1 }
