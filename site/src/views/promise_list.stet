// The promises that you know of, with as much as you've found out about each.
import ../game
import ../life { Entry }
import ./shared/wording { looking_back, quoted }

pub view PromiseList() {
  live entries = game.life.promise_list()

  if @entries.is_empty() { return }

  <section class="promises" aria-label="Promises">
    <h3>"Promises " <small>"A flag on the map marks when an open one is due"</small></h3>
    <ul>
      // The open ones come first, so that the next to fall due is at the top.
      for entry in @entries.sorted_by(it => it.status != :open) key entry.promise {
        <Card entry={entry}/>
      }
    </ul>
  </section>
}

view Card(entry: Entry) {
  live promise = entry.promise

  <li data-status={entry.status.name}>
    <header>
      <strong>"To {game.cast.name(@promise.person)}"</strong>
      <small>"made at {@promise.made_at}, due at {@promise.due_at}"</small>
      <b>{entry.status.name}</b>
    </header>
    if entry.version is some(habit) {
      <p class="version">{quoted(@promise.made_at, habit)}</p>
    } else {
      <small>"You don’t know for certain what you promised."</small>
    }
    for hint in entry.hints key hint.spot {
      <p class="clue">
        <small>
          if hint.spot.is_photo { "Photograph: " } else { "Keepsake: " }
        </small>
        {game.cast.fill_in(hint.text)}
      </p>
    }
    if entry.exchange is some(exchange) {
      <p class="reminder">{looking_back(exchange, entry.version)}</p>
    }
  </li>
}
