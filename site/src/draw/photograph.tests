// A photograph is how a player tells who will catch a bluff, so these read it off the canvas.
import test_tabs { BrowserTab, css, wait }
import ../bends { Bend }
import ../coats
import ../habits { Habit }
import ../kitchen { Spot }
import ../life { Move, replay }
import ../lives { moves_until }
import ../people { Person }
import ../story/script
import ../tabs { click_slowly, color_on, open_after, text_of }
import ./room

data Coat { wearer: Text, color: (Int, Int, Int) }

// Someone who only keeps busy marries Callum.
const wardrobe = [
  Coat { wearer: "you", color: coats.your_yellow },
  Coat { wearer: "Wren", color: coats.wren_pink },
  Coat { wearer: "Otto", color: coats.otto_green },
  Coat { wearer: "Pike", color: coats.pike_gray },
  Coat { wearer: "Callum", color: coats.spouse_blue },
  Coat { wearer: "Nell", color: coats.nell_purple },
]

// Whose coat is at a point, under a wash of sepia that's `sepia` hundredths strong.
fn wearer_at(tab: BrowserTab, x: F64, y: F64, sepia: Int) -> Text? {
  (red, green, blue) = color_on(tab, "#kitchen", at(x, y))
  coat = try wardrobe.first_where(coat => {
    [(red, coat.color.0, 225), (green, coat.color.1, 175), (blue, coat.color.2, 95)].all(
      ((seen, dye, wash)) => (seen - (dye * (100 - sepia) + wash * sepia) / 100).abs() <= 2
    )
  })

  coat.wearer
}

// Everyone in a photograph, from left to right. This line crosses a child's coat and an adult's.
fn drawn_in(tab: BrowserTab, photo: Spot) -> List<Text> {
  frame = room.area_of(photo)
  var wearers = List<Text>()
  for x in 14..160 by 7 {
    wearer = wearer_at(tab, frame.x + F64(x), frame.y + 98.0, 14) else continue
    if not wearers.has(wearer) { wearers.push(wearer) }
  }

  wearers
}

const photos = [Spot.left_photo, :middle_photo, :right_photo]
const seed = 1

fn pinching(bend: Bend) -> List<Move> { moves_until(bend.from, :toil, []) + [:pinch] }

test "whoever is drawn in a photograph is on its note, and catches a false story" with test_tabs {
  set_time_limit(120s)
  tab = open_after(pinching(each(Bend.all)) + photos.map(photo => Move.look(photo)), seed: seed)
  for i, photo in photos {
    click_slowly(tab, css("#onward"))
    wait(200ms)
    asker = wearer_at(tab, 126.0, 420.0, 0) else panic("someone is in the doorway")
    expect text_of(tab, "h2") == "{asker} asks"

    age = text_of(tab, ".eyebrow").cut_last(' ').1?.to_int() else panic("the question has an age")
    drawn = drawn_in(tab, photo)
    expect drawn[0] == "you"
    others = drawn[1..]
    note = tab.texts(css(".hints small"))[i]
    expect note == "Aged {age}, with {others.join(" and ")}. On the back:"

    click_slowly(tab, "“{script.answer_at(age, :roam)}”")
    verdict = if others.has(asker) { "knows better" } else { "believes you" }
    expect text_of(tab, "h2") == "{asker} {verdict}."
  }
}

test "those kitchens have everyone as a subject, as a bystander and at the door" {
  var subjects = Set<Person>(), bystanders = Set<Person>(), askers = Set<Person>()
  for bend in Bend.all {
    var life = replay(seed, pinching(bend))
    :in_kitchen(kitchen, _) = copy life.stage else panic("a pinch leads to a kitchen")
    for snapshot in kitchen.snapshots() {
      subjects.add(snapshot.witnesses[0])
      for person in snapshot.witnesses[1..] { bystanders.add(person) }
      expect life.make(:open_door) and life.make(:reply(:own_up))
    }

    for exchange in life.exchanges { askers.add(exchange.asker) }
  }

  expect (subjects.size, bystanders.size, askers.size) == (5, 5, 5)
}

test "the person you married has the hair that the wedding's clue gave them" {
  hair = Habit.all.map(habit => figure.look_of(:spouse, Cast { match_made: habit }, 30).hair_color)
  (ginger, inky) = ("#c8551f", "#1d1a1c")
  expect hair == [ginger, ginger, inky, inky]
}
