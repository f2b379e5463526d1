import test_tabs { BrowserTab, css, wait }
import ../bends { Bend }
import ../draw/curve { at }
import ../lives { moves_until }
import ../tabs { color_on, is_over, open_after, text_of }

with test_tabs

const roam_green = (0x3f, 0x8a, 0x45)
const please_gold = (0xd9, 0x96, 0x1a)
const hull_brown = (0x7a, 0x3f, 0x2a)

fn at_first_neck() -> BrowserTab { open_after(moves_until(12, :toil, [])) }

fn hold_neck(tab: BrowserTab) {
  tab.point_at(css(".neck"), 40.0, 60.0)
  tab.pointer_down()
}

test "holding the neck pinches the bend off, and the map shows that before the kitchen comes" {
  tab = at_first_neck()
  hold_neck(tab)
  wait(1s)
  expect text_of(tab, "h2") == "You let your mind wander…" and tab.is_visible(css("#river"))
  tab.pointer_up()
  wait(2s)
  expect text_of(tab, "h2") == "You are 20, and in a kitchen."
}

test "letting go too soon, or sliding off, leaves the bend alone" {
  tab = at_first_neck()
  hold_neck(tab)
  wait(500ms)
  tab.pointer_up()
  hold_neck(tab)
  wait(500ms)
  tab.hover(css("h1"))
  wait(2s)
  expect text_of(tab, "#ledger") == "12 lived + 0 skipped = age 12"
}

test "a finger that slides off the neck leaves the bend alone" {
  tab = at_first_neck()
  tab.finger_down(css(".neck"), 40.0, 60.0)
  wait(200ms)
  tab.finger_move(css(".neck"), 400.0, 300.0)
  wait(2s)
  expect text_of(tab, "#ledger") == "12 lived + 0 skipped = age 12"
}

// The moves end just inside or just outside each of the neck's four edges.
test "a hold pinches the bend off exactly when it stays on the neck, by mouse or by finger" {
  set_time_limit(120s)
  is_finger = each(false, true)
  (across, down) = each((-1.0, 0.0), (1.0, 0.0), (0.0, -1.0), (0.0, 1.0))
  stays = each(false, true)
  tab = at_first_neck()
  neck = tab.bounding_box(css(".neck"))
  (x, y) = (neck.width / 2.0, neck.height / 2.0)
  beyond = if stays { -5.0 } else { 5.0 }
  (to_x, to_y) = (x + across * (x + beyond), y + down * (y + beyond))
  if is_finger {
    tab.finger_down(css(".neck"), x, y)
    tab.finger_move(css(".neck"), to_x, to_y)
  } else {
    tab.point_at(css(".neck"), x, y)
    tab.pointer_down()
    tab.point_at(css(".neck"), to_x, to_y)
  }

  wait(1s)
  expect text_of(tab, "#ledger strong") == (if stays { "age 20" } else { "age 12" })
}

test "a touch that the browser cancels leaves the bend alone" {
  tab = at_first_neck()
  tab.finger_down(css(".neck"), 40.0, 60.0)
  wait(300ms)
  tab.cancel_touch()
  wait(2s)
  expect text_of(tab, "#ledger") == "12 lived + 0 skipped = age 12"
}

test "going round by the keyboard while the neck is held doesn't cut it" {
  tab = at_first_neck()
  hold_neck(tab)
  tab.press_in(css("#go-round"), "enter")
  wait(2s)
  expect text_of(tab, "h2") == "Age 12"
}

test "a reload while the boat is crossing finds you in the kitchen" {
  tab = at_first_neck()
  tab.click(css("#pinch"))
  tab.reload()
  expect text_of(tab, "h2") == "You are 20, and in a kitchen."
}

test "a year that you lived has its habit's color, and a skipped one keeps its secret" {
  tab = open_after(
    moves_until(21, :roam, [:school]) + [:choose(:please), :choose(:roam), :choose(:roam)]
  )
  wait(3s)
  expect color_on(tab, "#river", course.year_mark(10)) == roam_green
  expect color_on(tab, "#river", course.year_mark(21)) == please_gold
  expect color_on(tab, "#river", course.year_mark(14)) != roam_green
  expect color_on(tab, "#river", course.year_mark(25)) != roam_green
}

test "the boat sails to the year that you're living" {
  tab = open_after(moves_until(14, :roam, []))
  wait(4s)
  hull = at(0.0, 2.0)
  expect color_on(tab, "#river", course.year_mark(14) + hull) == hull_brown
  tab.click(css("[data-habit=roam]"))
  wait(3s)
  expect color_on(tab, "#river", course.year_mark(15) + hull) == hull_brown
}

test "water runs across a neck only once it has been cut" {
  channel = course.position(16.0, [:school]) + at(0.0, 5.0)
  tab = at_first_neck()
  wait(1s)
  expect not is_river(color_on(tab, "#river", channel))
  tab.click(css("#pinch"))
  wait(2100ms)
  expect is_river(color_on(tab, "#river", channel))
}

fn is_river(color: (Int, Int, Int)) -> Bool { color.2 > color.1 > color.0 + 20 }

test "every bend's neck can be held where it's drawn, and pinches off that bend" {
  set_time_limit(120s)
  bend = each(Bend.all)
  tab = open_after(moves_until(bend.from, :toil, []))
  expect is_over(tab, css(".neck"), "#river", course.neck(bend))
  hold_neck(tab)
  wait(1s)
  expect text_of(tab, "#ledger")
    == "{bend.from} lived + {bend.to - bend.from} skipped = age {bend.to}"
}

const still_green = (0x8f, 0xb8, 0xa4)

// The water between each year of a bend and the next.
fn water_in(tab: BrowserTab, bend: Bend) -> List<(Int, Int, Int)> {
  List.filled_by(bend.length() - 1, i => {
    color_on(tab, "#river", course.position(F64(bend.from + i + 1), []))
  })
}

test "the map has a lake for each bend that you cut off, and mist on those that you didn't visit" {
  cut = [Bend.school, :commute, :committees]
  tab = open_after(moves_until(75, :toil, cut) + [:visit_lake(:commute)])
  tab.set_reduced_motion(true)
  wait(1s)
  for bend in Bend.all {
    water = water_in(tab, bend)
    if not cut.has(bend) {
      expect water.all(is_river)
      continue
    }

    expect water.all(color => color.1 > color.2 > color.0)
    expect water.all(color => color == still_green) == (bend == :commute)
  }
}

const promise_purple = (0x7a, 0x3d, 0x8f)

fn flagged_ages(tab: BrowserTab) -> Text {
  tab.set_reduced_motion(true)
  wait(1s)
  List
    .filled_by(67, i => 9 + i)
    .filter(age => {
      color_on(tab, "#river", course.year_mark(age)) == promise_purple
    })
    .map(age => "{age}")
    .join(" ")
}

test "the map flags the year in which each open promise on the list is due, and no other" {
  set_time_limit(120s)
  (moves, ages) = each(
    (moves_until(14, :toil, []), ""),
    (moves_until(20, :toil, [:school]), "24"),
    (moves_until(22, :toil, []), "24 30"),
    (moves_until(26, :toil, []), "30"),
    (moves_until(27, :toil, [:first_job]), "30"),
    (moves_until(67, :toil, []), "68 75"),
  )

  expect flagged_ages(open_after(moves)) == ages
}

test "a life without promises has no flags on its map" {
  moves = moves_until(22, :toil, [], has_promises: false)
  expect flagged_ages(open_after(moves, has_promises: false)) == ""
}
