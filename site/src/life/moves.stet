// The moves. `make` is the only way to change a life, and its claims are the rules of the game.
part of life

// Returns false if the move isn't allowed now.
//
// The claims and their spec functions write out the rules' own numbers, such as 2 spark, 5 hearts
// and 12 spark, where the code has names. That way a slip in a constant fails the proof.
pub fn Life.make(edit self, move: Move) -> Bool {
  // ---- Every move ----

  claim never panics

  // A move that's refused changes nothing, so a save that holds one replays as if it didn't.
  claim result or identical(self, old self)

  // No move rewrites the past, or rolls the dice afresh, or changes which rules a life has.
  claim @past.years.starts_with(old @past.years) and @seed == old @seed
  claim @has_promises == old @has_promises

  // Every move that's taken brings the sea nearer, and until then there's always one to take.
  claim if result { 0 <= @distance_to_sea() < old @distance_to_sea() }
  claim if move == old @way_onward() and old @stage is not :at_sea { result }

  // ---- Living a year ----

  // With no spark left, you can only do what the autopilot would.
  claim if move is :choose(habit) {
    result
      == (old @stage is :living and (old @spark > 0 or habits.is_well_worn(old @practice(), habit)))
  }

  // Only a pinch skips a year, and only a choice lives one.
  claim match move {
    :choose(habit) if result =>
      @past.years == old @past.years + [Year { age: old @age(), habit, is_skipped: false }]
    :pinch if result => old @stage is :at_neck(_)
    else => @past.years == old @past.years
  }

  // ---- Necks and pinches ----

  // No move carries you past a bend's neck. You stop there, until you pinch it or go round.
  claim every bend: Bend {
    if old @age() < bend.from { @age() <= bend.from }
  }

  // Whichever move brings you to a bend, you meet its neck, though a kitchen may come first.
  claim every bend: Bend {
    if result and @age() == bend.from and move is not :go_round {
      @stage is :in_kitchen(_, _) or (@stage is :at_neck(ahead) and ahead == bend)
    }
  }

  // Any bend can be pinched off, and then every one of its years is played out.
  claim if move is :pinch and old @stage is :at_neck(bend) {
    result
      and @past.age() == bend.to
      and @past.ledger().skipped == old @past.ledger().skipped + bend.length()
      and @lakes == old @lakes + [bend]
  }

  // A pinch always lands you in that bend's kitchen, before you've looked at anything or met
  // anyone.
  claim if move is :pinch and old @stage is :at_neck(bend) {
    @stage is :in_kitchen(kitchen, after) and after == bend and kitchen.is_untouched()
  }

  // ---- Kitchens ----

  // Any photograph can be turned over, and any three places searched, even with someone at the
  // door.
  claim if move is :look(spot) and old @stage is :in_kitchen(before, _) {
    is_in_time = spot.is_photo or before.seen.count(it => not it.is_photo) < 3
    result == (is_in_time and not before.seen.has(spot))
      and (not result
        or (@stage is :in_kitchen(kitchen, _) and kitchen.seen == before.seen + [spot]))
  }

  // Whoever is at the door takes any reply, and judges it by what happened in this life.
  claim if move is :reply(reply) and old @is_being_asked() {
    result and @has_answered(old self, reply)
  }

  // What you've told people stays on record, and only a reply to a question adds to it.
  claim (move is :reply(_) and old @is_being_asked()) or @exchanges == old @exchanges

  // There's no way out of a kitchen while someone is still to be answered.
  claim if old @stage is :in_kitchen(kitchen, _) and kitchen.visitors_left() > 0 {
    @stage is :in_kitchen(_, _)
  }

  // You keep just the hints that you found in a kitchen.
  claim if result and move is :leave_kitchen and old @stage is :in_kitchen(kitchen, _) {
    @hints == old @hints + kitchen.hints()
  } else {
    @hints == old @hints
  }

  // ---- Calls ----

  // A call takes any answer that you can afford, and nothing else ends it or adds to the record.
  claim if move is :answer(answer) {
    result == (old @stage is :called(_) and (answer is :let_drop or old @spark >= 2))
      and (not result or @has_answered_call(old self, answer))
  } else {
    @calls == old @calls and (old @stage is not :called(_) or not result)
  }

  // ---- The lakes and the sea ----

  // Once you've visited a lake, no move takes you to another.
  claim if old @visited_lake is not none { @visited_lake == old @visited_lake }

  // Until then any lake is open to you near the sea, and you go only to the one that you ask for.
  claim if move is :visit_lake(bend) {
    result == (old @stage is :near_sea and old @visited_lake is none and @lakes.has(bend))
      and (not result or @visited_lake == bend)
  } else {
    @visited_lake == old @visited_lake
  }

  // Only you can put out to sea, so nothing takes you past your chance to visit a lake.
  claim if @has_set_sail() {
    old @has_set_sail() or (old @stage is :near_sea and move is :sail)
  }

  // ---- Hearts and spark ----

  // Hearts go as the page says that they will.
  claim every person: Person {
    if result {
      @fondness(person) == (old @fondness(person) + @hearts_won(old self, move, person)).clamp(0, 5)
    }
  }

  // Nobody thinks less of you unless you've told them a false story, or not kept a promise to them.
  claim every person: Person {
    if @fondness(person) < old @fondness(person) {
      match move {
        :reply(:bluff(story)) => @exchanges.last() is some(exchange)
          and exchange.asker == person
          and story != @habit_at(exchange.age)
        :answer(answer) => old @stage is :called(promise)
          and ((promise.person == person and answer != :offer(@habit_at(promise.made_at)))
            or @has_fooled(person, promise))
        :pinch => @has_skipped_a_promise_to(person, old @age())
        else => false
      }
    }
  }

  // A dull year costs one spark and an offer two, and a pinch brings all twelve back.
  claim @spark == match move {
    :pinch if result => 12
    :answer(:offer(_)) if result => old @spark - 2
    :choose(_) if result and script.episode_at(old @age()) is none => max(old @spark - 1, 0)
    else => old @spark
  }

  match move {
    :choose(habit) => @choose(habit)
    :go_round => @go_round()
    :pinch => @pinch()
    :look(spot) => if edit @stage is :in_kitchen(kitchen, _) { kitchen.look(spot) } else { false }
    :open_door => if edit @stage is :in_kitchen(kitchen, _) { kitchen.open_door() } else { false }
    :reply(reply) => @reply(reply)
    :leave_kitchen => @leave_kitchen()
    :visit_lake(bend) => @visit_lake(bend)
    :sail => @sail()
    :answer(answer) => @answer(answer)
    :end_call => @end_call()
  }
}

// With no spark left, you can only do what the autopilot would.
pub fn Life.can_choose(self, habit: Habit) -> Bool {
  @stage is :living and (@spark > 0 or habits.is_well_worn(@practice(), habit))
}

fn Life.choose(edit self, habit: Habit) -> Bool {
  if not @can_choose(habit) { return false }
  if script.episode_at(@age()) is some(episode) {
    if @spark > 0 { @change_fondness(episode.subject, 1) }
  } else {
    @spark = max(@spark - 1, 0)
  }

  @past.live(habit)
  @stage = stage_at(@past.age(), @has_promises)
  true
}

// These two take fields and not a Life, since a life that's midway through a move doesn't keep its
// type's claims, and so can't be passed on.
fn stage_at(age: Int, has_promises: Bool) -> Stage {
  if age >= last_age { return :near_sea }
  if promise_due(age, has_promises) is some(promise) { return :called(promise) }
  if bends.starting_at(age) is some(bend) { :at_neck(bend) } else { :living }
}

fn promise_due(age: Int, has_promises: Bool) -> Promise? {
  if has_promises { promises.due_at(age) } else { none }
}

fn Life.go_round(edit self) -> Bool {
  if @stage is not :at_neck(_) { return false }
  @stage = :living
  true
}

fn Life.pinch(edit self) -> Bool {
  :at_neck(bend) = @stage else return false
  if @promise_due_in(bend) is some(promise) {
    @change_fondness(promise.person, Status.missed.fondness)
  }

  skipped = @past.skip(bend.length(), @seed)
  @lakes.push(bend)
  @spark = full_spark
  @stage = :in_kitchen(Kitchen(skipped, @seed), bend)
  true
}

fn Life.reply(edit self, reply: Reply) -> Bool {
  // This repeats a claim of `make`, whose long proof can then take it as given.
  claim if old @is_being_asked() { result and @has_answered(old self, reply) }

  answered = if edit @stage is :in_kitchen(kitchen, _) { kitchen.reply(reply) } else { none }
  exchange = answered else return false
  @change_fondness(exchange.asker, exchange.verdict.fondness)
  @exchanges.push(exchange)
  true
}

fn Life.leave_kitchen(edit self) -> Bool {
  :in_kitchen(kitchen, _) = @stage else return false
  if kitchen.visitors_left() > 0 { return false }
  @hints.extend(kitchen.hints())
  @stage = stage_at(@age(), @has_promises)
  true
}

pub fn Life.can_visit_a_lake(self) -> Bool {
  @stage is :near_sea and @visited_lake is none and not @lakes.is_empty()
}

fn Life.visit_lake(edit self, bend: Bend) -> Bool {
  if not @can_visit_a_lake() or not @lakes.has(bend) { return false }
  @visited_lake = bend
  true
}

fn Life.sail(edit self) -> Bool {
  if @stage is not :near_sea { return false }
  @stage = if promise_due(@age(), @has_promises) is some(promise) {
    :called(promise)
  } else {
    :at_sea
  }

  true
}

// The promise that pinching off `bend` misses.
pub fn Life.promise_due_in(self, bend: Bend) -> Promise? {
  if @has_promises { promises.due_in(bend) } else { none }
}

// A call has its own order, which says nothing of the order at the kitchen door.
pub fn Life.versions_of(self, promise: Promise) -> List<Habit> {
  claim every habit: Habit { result.has(habit) }

  bluff.answer_order(@seed, promise.due_at)
}

pub fn Life.can_afford_a_promise(self) -> Bool { @spark >= promises.spark_cost }

fn Life.answer(edit self, answer: Answer) -> Bool {
  // These repeat claims of `make`, whose proof can't follow the loop below without them.
  claim every person: Person {
    if result and @stage is :answered(call) {
      @fondness(person) == (old @fondness(person) + call.hearts_from(person)).clamp(0, 5)
    }
  }

  claim if result { @has_answered_call(old self, answer) }

  :called(promise) = @stage else return false
  if answer is :offer(_) and not @can_afford_a_promise() { return false }
  truth = @past.years[promise.made_at - first_age].habit
  undeceived = Person.all.filter(person => @has_deceived(person, promise.made_at, truth))
  call = Call { promise, answer, truth, undeceived }
  for person in Person.all { @change_fondness(person, call.hearts_from(person)) }
  if answer is :offer(_) { @spark -= promises.spark_cost }
  @calls.push(call)
  @stage = :answered(call)
  true
}

fn Life.has_deceived(self, person: Person, age: Int, truth: Habit) -> Bool {
  @exchanges.any(it => {
    it.asker == person and it.age == age and it.verdict == :believed and it.reply != :bluff(truth)
  })
}

fn Life.end_call(edit self) -> Bool {
  :answered(call) = @stage else return false
  @stage = if call.promise.is_last() { :at_sea } else { :living }
  true
}

fn Life.change_fondness(edit self, person: Person, change: Int) {
  @fondness_by_person[person] = (@fondness(person) + change).clamp(0, most_fondness)
}
