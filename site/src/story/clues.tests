// What a reader makes of each clue. This key goes by the words alone, and never by a habit or a
// trait, so it disagrees with the story when a clue, an answer or an outcome is in the wrong place.
import ../bends { Bend, last_age }
import ../bluff { Verdict }
import ../dice { Seed }
import ../habits { Habit }
import ../kitchen { Spot }
import ../life { Move, replay }
import ../past { Year }
import ../people { Cast }
import ../promises { Promise }
import ./calls
import ./script

// A hint about `age` that mentions `clue` points to whichever stories mention one of `facts`.
data Reading { age: Int, clue: Text, facts: List<Text> }

fn means(age: Int, clue: Str, facts: List<Text>) -> Reading { Reading { age, clue, facts } }

const readings = [
  means(14, "bucket and spade", ["seaside"]),
  means(14, "yodel", ["mountains"]),
  means(14, "bicycle clips", ["tandem"]),
  means(14, "keels", ["boat"]),
  means(16, "wheelbarrow", ["marrow"]),
  means(16, "hutch", ["rabbit"]),
  means(16, "vicarage", ["vicar"]),
  means(16, "scrubbing brush", ["washed", "wash", "shampoo"]),
  means(18, "parquet", ["hall"]),
  means(18, "chimney", ["roof"]),
  means(18, "same ears", ["cousin"]),
  means(18, "school report", ["headmaster"]),
  means(21, "flour", ["pie shop"]),
  means(21, "basket", ["balloon"]),
  means(21, "bank book", ["savings"]),
  means(21, "one day of each week", ["saturdays", "saturday"]),
  means(23, "grass seed", ["lawn"]),
  means(23, "mower to safety", ["shed"]),
  means(23, "trombone", ["brass band"]),
  means(23, "fire brigade", ["bonfire", "burn", "light it"]),
  means(25, "ginger curl", ["red"]),
  means(25, "inky lock", ["black"]),
  means(25, "sting cream", ["beekeeper", "bees"]),
  means(25, "brass cog", ["clock", "clocks"]),
  means(28, "meter", ["taxi"]),
  means(28, "crossing", ["ferry", "on board"]),
  means(28, "sister benedict", ["nun"]),
  means(28, "rolled up my sleeves", ["i delivered", "deliver nell yourself"]),
  means(31, "rose", ["tango"]),
  means(31, "mallet", ["tent"]),
  means(31, "fifty two bookings", ["friday"]),
  means(31, "december", ["midwinter"]),
  means(33, "nothing to bottle", ["pear tree"]),
  means(33, "net curtains", ["hedge"]),
  means(33, "collar", ["goat"]),
  means(33, "sawdust", ["sawed", "saw", "stump"]),
  means(36, "throwing a stick", ["dog"]),
  means(36, "spanish", ["llama"]),
  means(36, "cake candle", ["birthday"]),
  means(36, "rosin", ["violin"]),
  means(39, "bus stop", ["car"]),
  means(39, "boarding house", ["caravan", "step out"]),
  means(39, "diver", ["river"]),
  means(39, "color of custard", ["yellow"]),
  means(43, "old bedroom", ["in laws"]),
  means(43, "melted cheese", ["alps"]),
  means(43, "lost property", ["luggage"]),
  means(43, "plaster", ["leg", "stretcher"]),
  means(47, "skeleton", ["medicine"]),
  means(47, "right way up", ["circus"]),
  means(47, "soup", ["ladle"]),
  means(47, "pliers", ["toolbox"]),
  means(50, "leeks", ["allotments", "allotment"]),
  means(50, "altos", ["choir"]),
  means(50, "gavel", ["beat", "elects you"]),
  means(50, "no further meetings", ["closed down", "wound up", "dissolved"]),
  means(53, "pebble", ["well"]),
  means(53, "wind", ["cliffs"]),
  means(53, "song", ["sing"]),
  means(53, "oak slats", ["bench"]),
  means(57, "collecting doors", ["raft"]),
  means(57, "vamos", ["spain"]),
  means(57, "white cap", ["sailor suit"]),
  means(57, "custard powder", ["puddings", "pudding"]),
  means(59, "rent book", ["let it", "lodger"]),
  means(59, "no flash", ["owls"]),
  means(59, "verse", ["poet", "poetry"]),
  means(59, "betting slips", ["jockey", "raced", "race"]),
  means(62, "station", ["model railway"]),
  means(62, "lettuce", ["tortoise"]),
  means(62, "super prize", ["raffle"]),
  means(62, "return to sender", ["back"]),
  means(66, "the one about the ladle", ["family stories"]),
  means(66, "heron", ["river"]),
  means(66, "weekly roast", ["sundays", "sunday"]),
  means(66, "chapter one", ["book"]),
  means(69, "leek and potato", ["soup"]),
  means(69, "expected only one", ["lay down", "lie there", "watch the stars"]),
  means(69, "acquainted", ["friend"]),
  means(69, "start again from memory", ["grudge book", "offenses"]),
  means(73, "old outfits", ["wedding day"]),
  means(73, "rained again", ["wet tuesday"]),
  means(73, "waltz", ["danced", "dance"]),
  means(73, "pippin", ["tree"]),
]

// Whole words only, so that a caravan isn't a car.
fn mentions(text: Str, phrase: Str) -> Bool {
  var words = " "
  for byte in text.lower_ascii().bytes {
    words.push(if byte is 'a'..='z' { byte } else { ' ' })
  }

  "{words} ".contains(" {phrase} ")
}

// Whether a story could be what a hint is about.
fn fits(age: Int, hint: Str, story: Str) -> Bool {
  [reading] = readings.filter(it => it.age == age and mentions(hint, it.clue)) else {
    panic("the key should have just one reading of: {hint}")
  }

  reading.facts.any(fact => mentions(story, fact))
}

fn mystery_ages() -> List<Int> {
  first = Bend.school.from
  List.filled_by(last_age - first, i => first + i).filter(age => script.episode_at(age) is not none)
}

test "each clue points to the true answer and one other, and two clues to the true one alone" {
  age = each(mystery_ages())
  for truth in Habit.all {
    year = Year { age, habit: truth, is_skipped: true }
    by_photo = Habit.all.filter(it => fits(age, script.caption_of(year), script.answer_at(age, it)))
    by_keepsake = Habit.all.filter(it => {
      fits(age, script.keepsake_of(year), script.answer_at(age, it))
    })

    expect by_photo.size == 2 and by_keepsake.size == 2
    expect by_photo.filter(it => by_keepsake.has(it)) == [truth]
  }
}

test "what a lake or a witness says of a year agrees with its true answer" {
  reading = each(readings)
  for habit in Habit.all {
    expect reading.facts.any(fact => mentions(script.outcome_at(reading.age, habit), fact))
      == reading.facts.any(fact => mentions(script.answer_at(reading.age, habit), fact))
  }
}

test "a promise is kept in the version that was made" {
  promise = each(Promise.all)
  for reading in readings.filter(it => it.age == promise.made_at) {
    for habit in Habit.all {
      expect reading.facts.any(fact => mentions(calls.about(promise).kept.at(habit), fact))
        == reading.facts.any(fact => mentions(script.answer_at(promise.made_at, habit), fact))
    }
  }
}

test "the rest of a call's words point to no version" {
  promise = each(Promise.all)
  words = calls.about(promise)
  giveaways = readings.filter(it => it.age == promise.made_at).flat_map(it => it.facts + [it.clue])
  expect giveaways.size >= 8
  for text in [words.prompt, words.botched, words.dropped] {
    expect giveaways.filter(giveaway => mentions(text, giveaway)) == []
  }
}

// Anyone may turn out to be in a photograph, so a question has to suit someone who was there. This
// only knows these ways of saying otherwise.
const absences = ["was out", "is out", "was away", "is away", "wasn’t there", "not there"]
const ignorance = ["never got", "never heard", "never told", "don’t know", "no idea", "i missed"]

test "nobody who can catch a bluff pleads ignorance, or is said to have been elsewhere" {
  age = each(mystery_ages())
  episode = script.episode_at(age) else panic("it's eventful")
  for asker in people.known_at(age) {
    question = script.question_at(age, asker)
    expect (absences[..] + ignorance).filter(phrase => question.lower_ascii().contains(phrase))
      == []
  }

  cast = Cast { match_made: :toil }
  subject = cast.name(episode.subject)
  for habit in Habit.all {
    account = cast.fill_in("{episode.prompt} {script.outcome_at(age, habit)}")
    expect absences.filter(phrase => account.contains("{subject} {phrase}")) == []
  }
}

// Asking for a fact sounds like not knowing it, but anyone may ask to have a story told.
const invitations = ["let’s hear", "let’s have", "tell ", "out loud", "start from the beginning"]
const secondhand = ["says", "said", "told me", "i hear", "on earth", "remind me", "what happened"]

test "whoever a year isn't about invites you to tell it, and nothing that they say is secondhand" {
  age = each(mystery_ages())
  subject = script.episode_at(age)?.subject else panic("it's eventful")
  for asker in people.known_at(age).filter(person => person != subject) {
    question = script.question_at(age, asker).lower_ascii()
    expect invitations.any(phrase => question.contains(phrase))
    expect secondhand.filter(phrase => question.contains(phrase)) == []
  }
}

test "a careful player is never led to a false story" (
  childhood: (Habit, Habit, Habit),
  searched: List<Spot>,
  seed: Seed,
) {
  var life = replay(seed, [childhood.0, childhood.1, childhood.2].map(it => Move.choose(it)))
  for _ in Bend.all {
    expect life.make(:pinch)
    for spot in searched + Spot.all { _ = life.make(:look(spot)) }
    while life.make(:open_door) {
      :in_kitchen(kitchen, _) = life.stage else panic("the door is in the kitchen")
      question = kitchen.question() else panic("someone is waiting")
      age = question.age
      hints = kitchen.hints().filter(hint => hint.age == age)
      likely = question.answers.filter(it => {
        hints.all(hint => fits(age, hint.text, script.answer_at(age, it)))
      })

      // The photograph leaves two stories, and the keepsake, if it was found, leaves one.
      expect (hints.size, likely.size) is (1, 2) | (2, 1)
      expect likely.any(story => {
        var trial = copy life
        trial.make(:reply(:bluff(story))) and trial.exchanges.last()?.verdict != Verdict.caught
      })

      expect life.make(:reply(:bluff(likely[0])))
    }

    expect life.make(:leave_kitchen)
  }
}
