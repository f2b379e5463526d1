// Near the sea, where you may visit one lake.
import ../bends { Bend }
import ../game
import ./diary { Diary }
import ./move_button { MoveButton }

pub view EstuaryPanel() {
  if game.life.visited_lake is some(bend) { <Lake bend={bend}/> } else { <LakeChoice/> }
  <MoveButton
    class="onward"
    class.primary={not game.life.can_visit_a_lake()}
    id="sail"
    on.press={await sail()}
  >
    "Sail out to sea"
  </MoveButton>
}

view LakeChoice() {
  <hgroup>
    <p class="eyebrow">"Age {game.life.age()}"</p>
    <h2 tabindex="-1" autofocus>"You can smell the sea."</h2>
  </hgroup>
  if game.life.lakes.is_empty() {
    <p class="prompt">
      "There are no lakes behind you. You were there for every bit of it, even the gutter."
    </p>
    return
  }

  <p class="prompt">
    "Behind you, the years that you cut off lie under the mist. There’s time to walk back to just one lake, and read what it held."
  </p>
  <div class="choices">
    for bend in game.life.lakes {
      <MoveButton class="plain choice lake-choice" on.press={await visit(bend)}>
        <span>{bend.title}</span><small>{bend.ages()}</small>
      </MoveButton>
    }
  </div>
}

view Lake(bend: Bend) {
  <hgroup>
    <p class="eyebrow">"What the lake held · {bend.ages()}"</p>
    <h2 tabindex="-1" autofocus>{bend.title}</h2>
  </hgroup>
  <Diary years={game.life.diary().filter(year => year.is_skipped)} label="The years in the lake"/>
}

pub fn visit(bend: Bend) {
  detail = if game.life.lakes.size > 1 {
    "The others will stay under the mist for good."
  } else {
    ""
  }

  if await game.confirm("Visit {bend.title}?", accept: "Walk back", detail: detail) {
    game.play(:visit_lake(bend))
  }
}

fn sail() {
  if game.life.can_visit_a_lake() {
    is_sure = await game.confirm("Leave without visiting a lake?", accept: "Leave them be")
    if not is_sure { return }
  }

  game.play(:sail)
}
