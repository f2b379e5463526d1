// The kitchen's canvas, with a button over each thing that can be looked at, and your notes below.
import browser
import ../bends { Bend }
import ../draw/figure { Mood }
import ../draw/room { Room }
import ../game
import ../kitchen { Hint, Kitchen, Spot }
import ../people { Person }
import ./shared/frames
import ./shared/overlay { Overlay }

pub view KitchenPicture(kitchen: Kitchen, bend: Bend) {
  live shown = Room {
    bend,
    cast: game.cast,
    snapshots: kitchen.snapshots(),
    visitor: visitor_in(kitchen),
  }

  fn animate(canvas: HTMLCanvasElement) {
    var seconds = 0.0
    await frames.paint_each(canvas, (context, passed) => {
      seconds += passed else 0.0
      room.paint(context, @shown, seconds)
    })
  }

  <div class="picture kitchen">
    <canvas
      id="kitchen"
      role="img"
      aria-label="A kitchen with three unfamiliar photographs"
      on.mount={await animate(element)}
    ></canvas>
    for spot in Spot.all {
      <Overlay area={room.area_of(spot)}>
        <button
          class="plain spot"
          class.seen={kitchen.seen.has(spot)}
          aria-label={spot.label}
          data-tip={spot.label}
          disabled={not kitchen.can_look(spot)}
          on.click={game.play(:look(spot))}
        ></button>
      </Overlay>
    }
  </div>
  <Notes kitchen={kitchen}/>
}

// A visitor stays in the doorway until the next one is let in.
fn visitor_in(kitchen: Kitchen) -> (Person, Mood)? {
  if kitchen.question() is some(question) {
    return (question.asker, if question.asker == :pike { :cross } else { :calm })
  }

  exchange = try kitchen.exchanges.last()
  mood: Mood = match exchange.verdict {
    :remembered | :believed => :glad
    :caught => :cross
    :forgiven | :shrugged => :calm
  }

  (exchange.asker, mood)
}

view Notes(kitchen: Kitchen) {
  live left = kitchen.searches_left()

  <p id="searches" class="note">
    "Turn over any photograph. "
    if @left > 0 {
      "There’s time to search {@left.with_noun("more place", "more places")}."
    } else {
      "There’s no time to search anywhere else."
    }
  </p>
  <ul class="hints" aria-label="What you’ve found" aria-live="polite">
    for hint in kitchen.hints() key hint.spot {
      <Note hint={hint} kitchen={kitchen}/>
    }
  </ul>
}

view Note(hint: Hint, kitchen: Kitchen) {
  <li class.photo={hint.spot.is_photo}>
    if hint.spot.is_photo {
      names = kitchen.snapshots()[hint.spot.slot].witnesses.map(person => game.cast.name(person))
      <small>"Aged {hint.age}, with {names.join(" and ")}. On the back:"</small>
    } else {
      <small>{hint.spot.label}</small>
    }
    <p>{game.cast.fill_in(hint.text)}</p>
  </li>
}
