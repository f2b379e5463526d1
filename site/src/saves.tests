// A save is only a seed and some moves, so a change to the dice or the rules changes the lives that
// people have saved. These saves are written out, and what they held was recorded from the page.
import test_tabs { BrowserTab, css }
import ./lives { moves_until }
import ./tabs { choose, click_slowly, open_save, save_of, store_save, text_of }

with test_tabs

// These were recorded while saves were kept in the former place.
fn open_recorded(moves: [Text], start: Str = `{"seed":20270109,`) -> BrowserTab {
  open_save("{start}" + `"moves":[` + moves.join(",") + "]}", place: :former)
}

// Three habits tie, so the autopilot has a real choice each year.
const childhood: Text = `{"choose":"toil"},{"choose":"roam"},{"choose":"bristle"}`

const searches: Text =
  `"pinch",{"look":"left_photo"},{"look":"middle_photo"},{"look":"right_photo"},`
    + `{"look":"tin"},{"look":"coat"},{"look":"fridge"}`

const replies: Text = `"open_door",{"reply":{"bluff":"toil"}},"open_door",{"reply":"own_up"},`
  + `"open_door",{"reply":{"bluff":"roam"}},"leave_kitchen"`

fn to_the_sea() -> List<Text> { [childhood] + List.filled(7, "{searches},{replies}") }

test "a saved kitchen has the same people, finds and answers as when it was saved" {
  tab = open_recorded([childhood, searches, `"open_door"`])
  expect tab.texts(css(".hints .photo small")) == [
    "Aged 14, with Wren and Otto. On the back:",
    "Aged 16, with Pike. On the back:",
    "Aged 18, with Otto and Wren. On the back:",
  ]

  expect tab.texts(css(".hints p")) == [
    "Wren, minus tonsils, practicing her yodel too soon.",
    "Show day. Pike, with his empty wheelbarrow.",
    "The leavers’ dance. That’s a chimney, not a guest.",
    "A last school report: “I came to know this pupil rather well on the final evening.”",
    "A library book, years overdue: Keels and Caulking for Beginners.",
    "A scrubbing brush, with a label tied to it: “EXHIBIT A.”",
  ]

  expect tab.texts(css("h2, .answer")) == [
    "Wren asks",
    "“A trip to the mountains, by tandem.”",
    "“A trip to the seaside, by tandem.”",
    "“A trip to the seaside, in a homemade boat.”",
    "“A trip to the mountains, in a homemade boat.”",
  ]

  // The yodel and the book about keels point here.
  tab.click("“A trip to the mountains, in a homemade boat.”")
  expect text_of(tab, "h2") == "Wren is touched."
}

test "a saved life has the same lake and the same ending as when it was saved" {
  tab = open_recorded(to_the_sea() + [`{"visit_lake":"commute"}`])
  expect tab.texts(css(".diary .habit-tag")) == [
    "Digging in", "Slipping away", "Digging in", "Slipping away", "Slipping away", "Digging in",
    "Keeping busy", "Keeping busy", "Keeping busy", "Slipping away", "Slipping away",
  ]

  expect text_of(tab, ".diary b")
    == "Nod, while thinking of Peru. | Go and sit in his caravan. | Go where you can be useful."
  expect tab.texts(css(".you-said")) == [
    "You told Wren, “A dog, once she masters the violin.” It wasn’t true, and Wren still believes it.",
    "You told Marit that you didn’t remember.",
    "You told Marit, “We went to the Alps, and lost the luggage.” Marit knew better.",
  ]

  expect text_of(tab, ".people .hearts") == "♥♥♥♡♡ | ♡♡♡♡♡ | ♡♡♡♡♡ | ♡♡♡♡♡ | ♥♥♡♡♡"
  tab.click("Sail out to sea")
  expect text_of(tab, ".tally dd") == "3 of 24 | 0 | 5 | 9 | 7"
}

// A save that was written by hand, or by another version of the page, can hold such moves.
test "moves that weren't allowed make no difference to a saved life" {
  lake = `{"visit_lake":"commute"}`
  clean = open_recorded(to_the_sea() + [lake])
  expected = text_of(clean, ".panel, .standing")
  clean.close()

  in_kitchen: Text = `"pinch","go_round",{"choose":"please"},{"look":"drawer"},{"reply":"own_up"},`
    + `"leave_kitchen",{"visit_lake":"school"},"sail"`
  at_neck: Text = `{"choose":"please"},"open_door","leave_kitchen",{"visit_lake":"school"},"sail"`
  bends = List.filled(7, "{at_neck},{searches},{in_kitchen},{replies}")
  tab = open_recorded([childhood] + bends + [lake, `{"visit_lake":"school"}`, `"pinch"`])
  expect text_of(tab, ".panel h2") == "The Long Commute"
  expect text_of(tab, ".panel, .standing") == expected
}

fn busy_years(count: Size) -> List<Text> { List.filled(count, Text(`{"choose":"toil"}`)) }

fn until_23() -> List<Text> {
  busy_years(3) + [`"go_round"`] + busy_years(8) + [`"go_round"`] + busy_years(3)
}

test "a life that was saved without promises goes on without them, and the next has them" {
  set_time_limit(120s)
  tab = open_recorded(until_23(), start: `{"seed":1,`)
  choose(tab, "toil")
  tab.reload()
  choose(tab, "toil")
  expect text_of(tab, "h2, #spark, .people li:first-child .hearts")
    == "Age 25 | Spark: 4 of 12 | ♥♥♥♡♡"
  expect tab.count(css(".promises")) == 0
  tab.click("Start over")
  click_slowly(tab, "Give it up")
  click_slowly(tab, "Set off")
  for age in 9..24 {
    if age is 12 | 20 { click_slowly(tab, css("#go-round")) }
    choose(tab, "toil")
  }

  expect text_of(tab, "h2") == "Wren calls" and tab.count(css(".promises")) == 1
}

test "a saved answer to a call comes to the same as when it was saved" {
  kept: Text = `{"answer":{"offer":"toil"}},"end_call"`
  dropped: Text = `{"answer":"let_drop"},"end_call"`
  moves = until_23() + busy_years(1) + [kept] + busy_years(3) + [`"go_round"`] + busy_years(3)
  tab = open_recorded(moves + [dropped], start: `{"seed":1,"has_promises":true,`)
  expect text_of(tab, "h2, #spark, .people .hearts")
    == "Age 30 | Spark: 0 of 12 | ♥♥♥♥♥ | ♥♥♥♡♡ | ♥♥♥♡♡ | ♥♥♡♡♡"
}

test "a life in the former place opens as it was, plays on, and once given up doesn't come back" {
  set_time_limit(120s)
  (has_promises, standing) = each(
    (true, "♥♥♥♡♡ | ♥♥♥♡♡ | ♥♥♥♥♡ | ♥♥♡♡♡ | ♥♥♥♡♡ | open | open | dropped | missed"),
    (false, "♥♥♥♥♡ | ♥♥♥♥♡ | ♥♥♥♥♡ | ♥♥♡♡♡ | ♥♥♥♡♡"),
  )

  plays_on = each(true, false)
  moves = moves_until(40, :toil, [:baby], has_promises: has_promises)
  tab = open_save(save_of(moves, has_promises: has_promises), place: :former)
  tab.set_frame_rate(2)
  expect text_of(tab, "h2, #spark, .people .hearts, .promises b")
    == "Age 40 | Spark: 9 of 12 | {standing}"
  if plays_on {
    choose(tab, "toil")
    tab.reload()
    expect text_of(tab, "h2") == (if has_promises { "Callum calls" } else { "Age 41" })
  }

  tab.click("Start over")
  click_slowly(tab, "Give it up")
  tab.reload()
  expect tab.is_visible("Set off")
}

fn at_23_in_the_former_place() -> BrowserTab { open_recorded(until_23(), start: `{"seed":1,`) }

test "a life in the former place is kept while there's no room to save it afresh" {
  tab = at_23_in_the_former_place()
  tab.set_storage_full(true)
  choose(tab, "toil")
  expect text_of(tab, "h2") == "Age 24"
  tab.set_storage_full(false)
  tab.reload()
  expect text_of(tab, "h2") == "Age 23"
}

test "two tabs share a life from the former place, and it doesn't stand in for a save that can't be read" {
  first = at_23_in_the_former_place()
  second = test_tabs.open_tab("/")
  choose(first, "toil")
  choose(second, "toil")
  expect text_of(first, "h2") == "Age 25"
  second.close()
  store_save(first, "not a life")
  first.reload()
  expect first.is_visible("Set off")
}
