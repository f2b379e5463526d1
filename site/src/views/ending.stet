// At sea: who came to see you off, and how the life added up.
import browser
import widgets/dialog
import ../draw/shore
import ../epitaph
import ../game
import ../promises { Promise }
import ../story/script
import ./shared/diary { Diary }
import ./shared/frames
import ./shared/move_button { MoveButton }
import ./shared/wording { listed }

pub view ShorePicture() {
  fn animate(canvas: HTMLCanvasElement) {
    var seconds = 0.0
    await frames.paint_each(canvas, (context, passed) => {
      seconds += passed else 0.0
      shore.paint(context, game.life.on_the_shore(), game.cast, seconds)
    })
  }

  <div class="picture shore">
    <canvas
      id="shore"
      role="img"
      aria-label="Your boat, sailing into the sunset"
      on.mount={await animate(element)}
    ></canvas>
  </div>
}

pub view EndingPanel() {
  var is_reading = false

  <hgroup>
    <p class="eyebrow">"The sea"</p>
    <h2 tabindex="-1" autofocus>
      "{epitaph.character(game.life.practice())} {epitaph.attendance(game.life.ledger())}"
    </h2>
  </hgroup>
  <p class="prompt" id="company">{farewell()}</p>
  <Tally/>
  <button class="onward" on.click={@is_reading = true}>"Read what you remember"</button>
  <MoveButton class="primary onward" on.press={await game.set_off()}>"Live again"</MoveButton>
  if @is_reading {
    <dialog.Dialog class="memoir" aria-label="What you remember" on.close={@is_reading = false}>
      <Diary years={game.life.diary()} label="The years that you remember"/>
      <button on.click={@is_reading = false}>"Close"</button>
    </dialog.Dialog>
  }
}

fn farewell() -> Text {
  names = game.life.on_the_shore().map(person => game.cast.name(person))
  match names.size {
    0 => "The beach is empty. They all meant to come, but they weren’t sure that you’d notice."
    1 => "{listed(names)} has come down to the shore, and waves until you’re out of sight."
    else => "{listed(names)} have come down to the shore, and wave until you’re out of sight."
  }
}

view Tally() {
  live lived = game.life.diary().filter(year => not year.is_skipped)
  live dull = @lived.count(year => script.episode_at(year.age) is none)
  live exchanges = game.life.exchanges

  <dl class="tally">
    <div>
      <dt>"Big moments that you were there for"</dt>
      <dd>"{@lived.size - @dull} of {script.eventful_years}"</dd>
    </div>
    <div><dt>"Dull years that you sat through"</dt><dd>"{@dull}"</dd></div>
    <div>
      <dt>"Stories that went down well"</dt>
      <dd>"{@exchanges.count(it => it.verdict is :remembered | :believed)}"</dd>
    </div>
    <div>
      <dt>"Times that you were caught out"</dt>
      <dd>"{@exchanges.count(it => it.verdict == :caught)}"</dd>
    </div>
    <div>
      <dt>"Times that you owned up"</dt><dd>"{@exchanges.count(it => it.reply == :own_up)}"</dd>
    </div>
    if game.life.has_promises {
      <div>
        <dt>"Promises that you kept"</dt>
        <dd>"{game.life.calls.count(call => call.status() == :kept)} of {Promise.all.size}"</dd>
      </div>
      <div>
        <dt>"Stories that were found out later"</dt>
        <dd>"{game.life.calls.sum(call => call.undeceived.size)}"</dd>
      </div>
    }
  </dl>
}
