// People, as they look in a photograph or a doorway.
import browser
import ../people { Cast, Person }
import ./curve { Point, at }
import ./pen { Pen, arc, disc, ink, line, oval, shape }

pub type Hair = cropped | bob | curls | bunches | parted
pub type Mood = calm | glad | cross | vacant

pub data Look { coat: Text, skin: Text, hair_color: Text, hair: Hair, size: F64 = 1.0 }

const gray_age = 58
const gray = "#d5d1c8"

pub fn your_look(age: Int) -> Look { aged(look("#e0b23c", "#e3b48c", "#5b3d28", :cropped), age) }

// How someone looks when you are `age`.
pub fn look_of(person: Person, cast: Cast, age: Int) -> Look {
  match person {
    :wren => aged(look("#c4536a", "#e3b48c", "#5b3d28", :bob), age)
    :otto => aged(look("#3f8a6a", "#9a6542", "#2b211c", :curls), age)
    :pike => aged(look("#8c8577", "#f0cdb0", "#b79a5a", :parted), age)
    :spouse => aged(spouse_look(cast), age)
    :nell => aged(look("#8663b5", "#dca982", "#7a4426", :bunches), age - people.nell_born)
  }
}

fn spouse_look(cast: Cast) -> Look {
  match cast.match_made else :please {
    :please => look("#3d74b0", "#f2cfb3", "#c8551f", :bob)
    :toil => look("#3d74b0", "#f2cfb3", "#c8551f", :curls)
    :roam => look("#3d74b0", "#b47c52", "#1d1a1c", :cropped)
    :bristle => look("#3d74b0", "#efd0b8", "#1d1a1c", :bob)
  }
}

fn look(coat: Str, skin: Str, hair_color: Str, hair: Hair) -> Look {
  Look { coat, skin, hair_color, hair }
}

fn aged(look: Look, age: Int) -> Look {
  hair_color = if age >= gray_age { gray } else { look.hair_color }
  Look { ..look, hair_color, size: curve.mix(0.5, 1.0, curve.progress(F64(age), 0.0, 19.0)) }
}

// A grown figure is 100 units high at a scale of 1.
pub fn paint(pen: Pen, look: Look, mood: Mood, feet: Point, scale: F64) {
  pen.save()
  pen.translate(feet.x, feet.y)
  pen.scale(scale * look.size, scale * look.size)
  body(pen, look, mood)
  pen.translate(0, -83)
  head(pen, look)
  face(pen, mood)

  // Pike is the only one with a parting, and he has the spectacles to go with it.
  if look.hair == :parted {
    for side in [-1.0, 1.0] { arc(pen, at(5.0 * side, 1.0), 4.0, (0.0, 1.0), 0.8, ink) }
  }

  pen.restore()
}

fn body(pen: Pen, look: Look, mood: Mood) {
  for side in [-1.0, 1.0] {
    line(pen, [at(6.0 * side, -30.0), at(6.0 * side, -4.0)], 7.0, "#4a4450")
    oval(pen, at(7.5 * side, -1.5), 6.0, 2.8, ink)
  }

  torso = [at(-10.0, -65.0), at(10.0, -65.0), at(13.0, -30.0), at(-13.0, -30.0), at(-10.0, -65.0)]
  shape(pen, torso, look.coat)
  line(pen, torso, 6.0, look.coat)
  for y in [-59.0, -50.0, -41.0] { disc(pen, at(0.0, y), 1.1, "rgb(0 0 0 / 0.35)") }
  for side in [-1.0, 1.0] {
    hand = match mood {
      :cross => at(-7.0 * side, -49.0 + 2.0 * side)
      :glad => at(27.0 * side, -60.0)
      :calm | :vacant => at(19.0 * side, -35.0)
    }

    arm = [at(12.0 * side, -63.0), at(18.0 * side, -49.0), hand]
    line(pen, arm, 7.2, "rgb(0 0 0 / 0.15)")
    line(pen, arm, 6.0, look.coat)
    disc(pen, hand, 3.2, look.skin)
  }
}

fn head(pen: Pen, look: Look) {
  color = look.hair_color
  match look.hair {
    :bob => oval(pen, at(0.0, 0.0), 17.0, 16.0, color)
    :bunches => for side in [-1.0, 1.0] { disc(pen, at(16.0 * side, -4.0), 6.0, color) }
    :curls => for i in 0..7 {
      angle = -0.52 * F64(i)
      disc(pen, at(angle.cos(), angle.sin()) * 13.0, 5.6, color)
    }
    :cropped | :parted => {}
  }

  oval(pen, at(0.0, 1.0), 13.0, 14.0, look.skin)
  arc(pen, at(0.0, 0.0), 12.0, (0.55, 0.95), 5.5, color)
  if look.hair != :parted { oval(pen, at(-3.0, -9.0), 9.0, 3.6, color) }
}

fn face(pen: Pen, mood: Mood) {
  for side in [-1.0, 1.0] {
    eye = at(5.0 * side, 1.0)
    disc(pen, eye + at(3.0 * side, 5.0), 2.3, "rgb(220 90 80 / 0.25)")
    if mood == :vacant {
      line(pen, [eye - at(2.0, 0.0), eye + at(2.0, 0.0)], 1.2, ink)
    } else {
      disc(pen, eye, 1.4, ink)
    }

    if mood == :cross {
      line(pen, [at(2.5 * side, -3.0), at(8.0 * side, -5.2)], 1.2, ink)
    }
  }

  match mood {
    :calm => arc(pen, at(0.0, 3.0), 6.0, (0.17, 0.33), 1.1, ink)
    :glad => arc(pen, at(0.0, 5.0), 5.0, (0.08, 0.42), 1.3, ink)
    :cross => arc(pen, at(0.0, 14.0), 5.5, (0.65, 0.85), 1.2, ink)
    :vacant => disc(pen, at(0.0, 8.5), 1.4, ink)
  }
}
