// Near the sea, where you may visit one lake.
import ../bends { Bend }
import ../game
import ./shared/diary { Diary }
import ./shared/move_button { MoveButton }

pub view EstuaryPanel() {
  if game.life.visited_lake is some(bend) { <Lake bend={bend}/> } else { <LakeChoice/> }
  <MoveButton
    class="onward"
    class.primary={not game.life.can_visit_a_lake()}
    id="sail"
    on.press={await game.sail()}
  >
    "Sail out to sea"
  </MoveButton>
}

view LakeChoice() {
  <hgroup>
    <p class="eyebrow">"Age {game.life.age()}"</p>
    <h2 tabindex="-1" autofocus>"You can smell the sea."</h2>
  </hgroup>
  if game.life.lakes.is_empty() {
    <p class="prompt">
      "There are no lakes behind you. You were there for every bit of it, even the gutter."
    </p>
    return
  }

  <p class="prompt">
    "Behind you, the years that you cut off lie under the mist. There’s time to walk back to just one lake, and read what it held."
  </p>
  <div class="choices">
    for bend in game.life.lakes {
      <MoveButton class="plain choice lake-choice" on.press={await game.visit_lake(bend)}>
        <span>{bend.title}</span><small>{bend.ages()}</small>
      </MoveButton>
    }
  </div>
}

view Lake(bend: Bend) {
  <hgroup>
    <p class="eyebrow">"What the lake held · {bend.ages()}"</p>
    <h2 tabindex="-1" autofocus>{bend.title}</h2>
  </hgroup>
  <Diary years={game.life.diary().filter(year => year.is_skipped)} label="The years in the lake"/>
}
