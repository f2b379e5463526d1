import ../life { most_fondness }

// How fond someone is of you. The key makes the hearts beat whenever their count changes.
pub view Hearts(count: Int) {
  <span class="hearts" role="img" aria-label={count.with_noun("heart", "hearts")} key={count}>
    {"♥".repeat(count)}<span class="spent">{"♡".repeat(most_fondness - count)}</span>
  </span>
}
