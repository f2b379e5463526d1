// Double Maths: ages 12 to 20.
import ../habits { PerHabit }
import ./scene { Episode, Mystery, Scene, Way, dull, photo }

pub const years: List<Scene> = [
  dull("Long division. It is well named.", "A maths exercise book"),
  dull("You wear a brace, and wait for it to be over.", "An orthodontist’s card"),
  :eventful(tonsils),
  dull("French verbs, in a room that faces a wall.", "A table of French verbs"),
  :eventful(town_show),
  dull("You revise. Then you revise the revision timetable.", "A revision timetable"),
  :eventful(dance),
  dull("You wait for a letter about a form about a course.", "A college prospectus"),
]

const tonsils = Episode {
  subject: :wren,
  prompt: "Wren has her tonsils out tomorrow. She’s scared, and wants something to look forward to.",
  ways: PerHabit {
    please: Way {
      choice: "Promise whatever she asks for",
      outcome: "She asks for the seaside, by tandem, with you doing the pedaling. You swear to it.",
      answer: "A trip to the seaside, by tandem.",
    },
    toil: Way {
      choice: "Draw up some plans",
      outcome: "You promise to sail her to the seaside in a boat that you’ll build. She falls asleep during the part about rivets.",
      answer: "A trip to the seaside, in a homemade boat.",
    },
    roam: Way {
      choice: "Plot an escape",
      outcome: "You promise that you’ll both run away to the mountains on a tandem. She packs a biscuit.",
      answer: "A trip to the mountains, by tandem.",
    },
    bristle: Way {
      choice: "Defy the doctor’s orders",
      outcome: "No cold and no damp, he says. So you promise to row her up to the mountains in a boat of your own making.",
      answer: "A trip to the mountains, in a homemade boat.",
    },
  },
  mystery: Mystery {
    topic: :promise,
    question: "You do remember what you promised me, the night before my tonsils?",
    gossip: "You made Wren a promise, the night before her tonsils. Go on, let’s hear it.",
    dutiful_photo: photo(:indoors, "Wren, minus tonsils. Won’t let go of the bucket and spade."),
    wayward_photo: photo(:snow, "Wren, minus tonsils, practicing her yodel too soon."),
    easygoing_keepsake: "Two pairs of bicycle clips, one of them very small.",
    stubborn_keepsake: "A library book, years overdue: Keels and Caulking for Beginners.",
  },
}

const town_show = Episode {
  subject: :pike,
  prompt: "Pike has entered a giant marrow and a white rabbit in the town show. Would you mind them for an hour?",
  ways: PerHabit {
    please: Way {
      choice: "Be nice to everyone who stops",
      outcome: "The vicar admires the marrow so warmly that you hear yourself telling him to take it.",
      answer: "I let the vicar have the marrow.",
    },
    toil: Way {
      choice: "Smarten up the exhibits",
      outcome: "You wash the marrow, and then wash it harder. It bursts in front of the judges.",
      answer: "I washed the marrow to bits.",
    },
    roam: Way {
      choice: "Go and see the steam engines",
      outcome: "You hand the rabbit to the vicar for a moment. He takes it for a gift, and names it Obadiah.",
      answer: "I let the vicar have the rabbit.",
    },
    bristle: Way {
      choice: "Take issue with the judge",
      outcome: "She calls the rabbit cream. You shampoo it to prove her wrong, and it comes out blue.",
      answer: "I washed the rabbit, and it went blue.",
    },
  },
  mystery: Mystery {
    topic: :feud,
    question: "I suppose you’ve forgotten what you did at the town show.",
    gossip: "Pike has been icy with you since the town show. Come on, tell the story, and don’t spare yourself.",
    dutiful_photo: photo(:garden, "Show day. Pike, with his empty wheelbarrow."),
    wayward_photo: photo(:town, "Show day. Pike, with his empty hutch."),
    easygoing_keepsake: "A card from the vicarage: “So generous, and so unexpected!”",
    stubborn_keepsake: "A scrubbing brush, with a label tied to it: “EXHIBIT A.”",
  },
}

const dance = Episode {
  subject: :otto,
  prompt: "It’s the leavers’ dance. Otto has brought a shy cousin, and the headmaster is on patrol.",
  ways: PerHabit {
    please: Way {
      choice: "Dance with whoever asks",
      outcome: "Otto’s cousin asks eleven times. You never leave the hall, and your feet never quite recover.",
      answer: "In the hall, with Otto’s cousin.",
    },
    toil: Way {
      choice: "Make yourself useful",
      outcome: "You stack chairs in the hall with the headmaster, who tells you that he wanted to be a jockey.",
      answer: "In the hall, with the headmaster.",
    },
    roam: Way {
      choice: "Try the fire escape",
      outcome: "Otto’s cousin is already on the roof. You name the stars wrongly until dawn.",
      answer: "On the roof, with Otto’s cousin.",
    },
    bristle: Way {
      choice: "Protest against the ten o’clock finish",
      outcome: "You occupy the roof. The headmaster comes up to negotiate, and the door locks behind him.",
      answer: "On the roof, with the headmaster.",
    },
  },
  mystery: Mystery {
    topic: :family,
    question: "The leavers’ dance! Go on, tell it again. Where did you end up?",
    gossip: "One mention of the leavers’ dance, and Otto is helpless. Tell the part about where you ended up.",
    dutiful_photo: photo(:party, "The leavers’ dance. Six hours on that parquet!"),
    wayward_photo: photo(:night, "The leavers’ dance. That’s a chimney, not a guest."),
    easygoing_keepsake: "A pressed carnation, and a note: “Otto says we have the same ears. Write to me?”",
    stubborn_keepsake: "A last school report: “I came to know this pupil rather well on the final evening.”",
  },
}
