// Your list of promises: how each stands, and as much as you may know of what it was.
part of life

// A promise on your list. It has its `version` if you know that, and otherwise your `hints` at it.
// `exchange` is what you told the visitor who asked about it.
pub data Entry {
  promise: Promise,
  status: Status,
  version: Habit?,
  hints: List<Hint>,
  exchange: Exchange?,
}

pub fn Life.promise_list(self) -> List<Entry> {
  // A promise is on the list once you've lived its year or left its kitchen.
  claim every promise: Promise {
    is_in_its_kitchen = @stage is :in_kitchen(_, bend) and bend.from <= promise.made_at < bend.to
    result.count(entry => entry.promise == promise)
      == (if @has_promises and promise.made_at < @age() and not is_in_its_kitchen { 1 } else { 0 })
  }

  // It says what you promised just when you're allowed to know, and otherwise has what you found.
  claim every entry in result {
    if @may_know(entry.promise) {
      entry.version == @habit_at(entry.promise.made_at) and entry.hints.is_empty()
    } else {
      entry.version is none and entry.hints == @hints.filter(it => it.age == entry.promise.made_at)
    }
  }

  claim every entry in result { entry.status == @status_of(entry.promise) }

  // It has an exchange just when someone asked about that promise, and then it's one that you had.
  claim every entry in result {
    if entry.exchange is some(exchange) {
      @exchanges.has(exchange) and exchange.age == entry.promise.made_at
    } else {
      every exchange in @exchanges { exchange.age != entry.promise.made_at }
    }
  }

  // That's never about a year that you lived, and never carries a truth that you may not know.
  claim every entry in result {
    if entry.exchange is some(exchange) {
      @past.years[entry.promise.made_at - first_age].is_skipped
        and (exchange.truth is none or @may_know(entry.promise))
    }
  }

  Promise.all.filter(promise => @is_listed(promise)).map(promise => @entry_for(promise))
}

// You lived that year, or someone who was there has told or confirmed it, or you've visited its
// lake.
spec fn Life.may_know(self, promise: Promise) -> Bool {
  not @past.years[promise.made_at - first_age].is_skipped
    or (any exchange in @exchanges {
      exchange.age == promise.made_at and exchange.truth is not none
    })
    or (any call in @calls { call.promise == promise })
    or (@visited_lake is some(bend) and bend.from <= promise.made_at < bend.to)
}

fn Life.is_listed(self, promise: Promise) -> Bool {
  if @stage is :in_kitchen(_, bend) and bend.holds(promise.made_at) { return false }
  @has_promises and promise.made_at < @age()
}

fn Life.entry_for(self, promise: Promise) -> Entry {
  status = @status_of(promise)
  year = @past.years[promise.made_at - first_age]
  exchange = @exchanges.first_where(it => it.age == year.age)
  is_known = not year.is_skipped
    or @is_in_visited_lake(year)
    or @exchanges.any(it => it.age == year.age and it.truth is not none)
    or @calls.any(call => call.promise == promise)
  if is_known {
    return Entry { promise, status, version: year.habit, hints: [], exchange }
  }

  hints = @hints.filter(hint => hint.age == promise.made_at)
  Entry { promise, status, version: none, hints, exchange }
}

pub fn Life.status_of(self, promise: Promise) -> Status {
  claim (result == :open) == not (@has_promises and is_behind(promise, @age(), @stage))
  claim (result == :missed)
    == (@has_promises and any bend in @lakes { bend.from <= promise.due_at < bend.to })
  claim every call in @calls {
    if call.promise == promise { result == call.status() }
  }

  if @calls.first_where(call => call.promise == promise) is some(call) { return call.status() }
  if @lakes.any(bend => @promise_due_in(bend) == promise) { :missed } else { :open }
}

// By the time you're at sea, each promise has been settled exactly once.
pub proof fn every_promise_is_settled(life: Life, promise: Promise) {
  claim if life.has_promises and life.stage is :at_sea {
    times_settled(promise, life.calls, life.lakes) == 1 and life.status_of(promise) != :open
  }
}
