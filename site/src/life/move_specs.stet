// What the claims about moves are written in. Some of these look like the code that they check, and
// are kept apart from it so that one slip can't change both.
part of life

// A limit on the moves that are left. A year counts for more than all the moves of a kitchen.
spec fn Life.distance_to_sea(self) -> Int {
  within_year = match @stage {
    :living | :at_sea => 0
    :at_neck(_) | :answered(_) => 1
    :called(_) => 2
    :near_sea => if @visited_lake is none { 4 } else { 3 }
    :in_kitchen(kitchen, _) => 5 + kitchen.moves_left()
  }

  40 * (last_age - @age()) + within_year
}

// A move that's open to you wherever you are, even with no spark.
spec fn Life.way_onward(self) -> Move {
  match @stage {
    :living => :choose(habits.most_practiced(@practice()))
    :at_neck(_) => :go_round
    :in_kitchen(_, _) if @is_being_asked() => :reply(:own_up)
    :in_kitchen(kitchen, _) => if kitchen.visitors_left() > 0 { :open_door } else { :leave_kitchen }
    :called(_) => :answer(:let_drop)
    :answered(_) => :end_call
    :near_sea | :at_sea => :sail
  }
}

// What `move`, which led here from `before`, won from `person` or lost with them.
spec fn Life.hearts_won(self, before: Life, move: Move, person: Person) -> Int {
  if move is :choose(_) {
    is_about_them = script.episode_at(before.age())?.subject == person
    return if is_about_them and before.spark > 0 { 1 } else { 0 }
  }

  if move is :pinch {
    return if @has_skipped_a_promise_to(person, before.age()) { -1 } else { 0 }
  }

  if move is :answer(answer) and before.stage is :called(promise) {
    won = match answer {
      :offer(habit) => if habit == @habit_at(promise.made_at) { 1 } else { -2 }
      :let_drop => -1
    }

    return (if promise.person == person { won } else { 0 })
      + (if @has_fooled(person, promise) { -2 } else { 0 })
  }

  exchange = @exchanges.last() else return 0
  if move is not :reply(:bluff(_)) or exchange.asker != person { return 0 }
  if exchange.verdict == :caught { -2 } else { 1 }
}

spec fn Life.habit_at(self, age: Int) -> Habit { @past.years[age - first_age].habit }

spec fn Life.has_skipped_a_promise_to(self, person: Person, since: Int) -> Bool {
  @has_promises and any promise: Promise {
    promise.person == person and since <= promise.due_at < @age()
  }
}

// Whether `person` believed a story about `promise` that wasn't true.
spec fn Life.has_fooled(self, person: Person, promise: Promise) -> Bool {
  any exchange in @exchanges {
    (exchange.asker, exchange.age, exchange.verdict) == (person, promise.made_at, :believed)
      and exchange.reply != :bluff(@habit_at(promise.made_at))
  }
}

// The caller says what you really promised, and word of it reaches just those that you had fooled.
spec fn Life.has_answered_call(self, before: Life, answer: Answer) -> Bool {
  :called(promise) = before.stage else return false
  :answered(call) = @stage else return false
  @calls == before.calls + [call]
    and (call.promise, call.answer, call.truth) == (promise, answer, @habit_at(promise.made_at))
    and every person: Person { call.undeceived.has(person) == @has_fooled(person, promise) }
}

spec fn Life.has_set_sail(self) -> Bool {
  @age() == last_age and @stage is :called(_) | :answered(_) | :at_sea
}

spec fn Life.is_being_asked(self) -> Bool {
  @stage is :in_kitchen(kitchen, _) and kitchen.question() is not none
}

// You're caught just when your story isn't what happened in the year that you were asked about, and
// whoever asked is in that year's photograph. Only such a person tells you the truth.
spec fn Life.has_answered(self, before: Life, reply: Reply) -> Bool {
  :in_kitchen(kitchen, _) = before.stage else return false
  question = kitchen.question() else return false
  exchange = @exchanges.last() else return false
  truth = before.past.years[question.age - first_age].habit
  is_false = reply is :bluff(story) and story != truth
  @exchanges == before.exchanges + [exchange]
    and (exchange.asker, exchange.age, exchange.reply) == (question.asker, question.age, reply)
    and (exchange.verdict == :caught)
      == (is_false and kitchen.pictures(question.asker, question.age))
    and (exchange.truth is not none) == kitchen.pictures(question.asker, question.age)
}
