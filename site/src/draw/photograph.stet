// A photograph of the absent-minded you, with everyone else who was there.
import browser
import ../kitchen { Snapshot }
import ../people { Cast }
import ../story/scene { Backdrop }
import ./curve { at }
import ./figure
import ./pen { Area, Pen, block, disc, ink, ivory, line, oval, serif, shape, words }

// The size of the picture itself, inside its white border.
const width = 156.0
const height = 122.0

pub fn paint(pen: Pen, snapshot: Snapshot, cast: Cast, frame: Area, tilt: F64) {
  // The age is how a player matches a photograph to a question, and nothing else is written on it.
  claim before words(_, text, _, _, _) { text.strip_prefix("Aged ")?.to_int() == snapshot.age }
  claim words.calls.size == 1

  pen.save()
  pen.translate(frame.middle().x, frame.middle().y)
  pen.rotate(tilt)
  pen.translate(-frame.width / 2.0, -frame.height / 2.0)
  block(pen, Area(3.0, 5.0, frame.width, frame.height), "rgb(40 25 10 / 0.22)")
  block(pen, Area(0.0, 0.0, frame.width, frame.height), ivory)
  label = at(frame.width / 2.0, frame.height - 16.0)
  words(pen, "Aged {snapshot.age}", label, serif(19.0, "italic"), ink)
  pen.translate((frame.width - width) / 2.0, 8)
  picture(pen, snapshot, cast)
  disc(pen, at(width / 2.0, -4.0), 5.0, "#b8432f")
  pen.restore()
}

fn picture(pen: Pen, snapshot: Snapshot, cast: Cast) {
  pen.save()
  pen.begin_path()
  pen.rect(0, 0, width, height)
  pen.clip()
  backdrop(pen, snapshot.backdrop)
  gap = 46.0
  first_x = (width - gap * F64(snapshot.witnesses.size)) / 2.0
  figure.paint(pen, figure.your_look(snapshot.age), :vacant, at(first_x, 120.0), 0.82)
  for i, person in snapshot.witnesses {
    feet = at(first_x + gap * F64(i + 1), 120.0)
    mood: figure.Mood = if person == :pike { :cross } else { :calm }
    figure.paint(pen, figure.look_of(person, cast, snapshot.age), mood, feet, 0.82)
  }

  block(pen, Area(0.0, 0.0, width, height), "rgb(225 175 95 / 0.14)")
  pen.restore()
}

table sky_and_ground(backdrop: Backdrop) -> (Str, Str) {
  :indoors => ("#d9c7a6", "#9c7350")
  :party   => ("#ecd0c6", "#b98a58")
  :garden  => ("#cfe6e6", "#8bb069")
  :town    => ("#d8e0e3", "#a09c94")
  :seaside => ("#c6e4f0", "#ecd9a4")
  :hills   => ("#d5e8ee", "#9dba74")
  :night   => ("#2b3560", "#4b4a5c")
  :snow    => ("#b9d2e6", "#f8f8f6")
}

fn backdrop(pen: Pen, backdrop: Backdrop) {
  (sky, ground) = sky_and_ground(backdrop)
  block(pen, Area(0.0, 0.0, width, height), sky)
  for i in 0..6 { scenery(pen, backdrop, i) }
  block(pen, Area(0.0, 92.0, width, 30.0), ground)
}

// A backdrop is a row of six similar things.
fn scenery(pen: Pen, backdrop: Backdrop, index: Int) {
  x = 28.0 * F64(index) + 8.0
  rise = F64(index * 17 % 29)
  match backdrop {
    :indoors => block(pen, Area(x - 6.0, 0.0, 10.0, 92.0), "#c9b38c")
    :party => {
      color = ["#c4432f", "#d9961a", "#3f8aa3"][index % 3]
      shape(pen, [at(x - 12.0, 4.0), at(x + 12.0, 4.0), at(x, 26.0)], color)
    }
    :garden => {
      disc(pen, at(x, 78.0 - rise / 2.0), 24.0, "#6d945c")
      disc(pen, at(x + 4.0, 66.0 - rise / 2.0), 3.0, "#f3d1d8")
    }
    :town => {
      block(pen, Area(x - 13.0, 18.0 + rise, 27.0, 80.0), ["#b9836b", "#cdb08b"][index % 2])
      block(pen, Area(x - 5.0, 27.0 + rise, 10.0, 12.0), "#f5efd9")
    }
    :seaside => {
      block(pen, Area(x - 15.0, 56.0, 30.0, 40.0), "#5ea3ba")
      line(pen, [at(x - 9.0, 62.0 + rise), at(x + 5.0, 62.0 + rise)], 1.5, "white")
    }
    :hills => oval(pen, at(x, 96.0), 46.0, 34.0 + rise, ["#86a882", "#a5bf8a"][index % 2])
    :night => disc(pen, at(x, 9.0 + rise), if index == 5 { 8.0 } else { 1.5 }, "#f8efc4")
    :snow => {
      peak = at(x, 14.0 + rise)
      shape(pen, [at(x - 36.0, 92.0), peak, at(x + 36.0, 92.0)], ["#e6edf3", "#cfdbe8"][index % 2])
    }
  }
}
