// The first screen.
import ../game
import ./shared/move_button { MoveButton }

pub view WelcomePanel() {
  <hgroup>
    <p class="eyebrow">"A game of about ten minutes"</p>
    <h2>"This is your life. Most of it is admin."</h2>
  </hgroup>
  <p class="prompt">"Luckily it’s a river, and any bend can be pinched off."</p>
  <ol class="how">
    <li><strong>"Live"</strong> " a year, and you practice a habit. Dull years wear you down."</li>
    <li>
      <strong>"Skip"</strong>
      " a bend, and an absent-minded you carries on with the habits that you’ve practiced most."
    </li>
    <li>
      <strong>"Bluff"</strong>
      " when you arrive. What did you promise? Whom did you marry? Why is the neighbor so cold?"
    </li>
  </ol>
  <p>"Try to reach the sea with someone there to wave you off."</p>
  <MoveButton class="primary onward" on.press={await game.set_off()}>"Set off"</MoveButton>
}
