import ../../game
import ../../life { most_fondness }
import ../../people { Person }

// How fond someone is of you. The key makes the hearts beat whenever their count changes.
pub view Hearts(count: Int) {
  <span class="hearts" role="img" aria-label={count.with_noun("heart", "hearts")} key={count}>
    {"♥".repeat(count)}<span class="spent">{"♡".repeat(most_fondness - count)}</span>
  </span>
}

// Who someone is, and their hearts, under a verdict.
pub view StandingNow(person: Person) {
  <p class="standing-now">
    "{game.cast.name(person)}, {person.role} " <Hearts count={game.life.fondness(person)}/>
  </p>
}
