// The Long Commute: ages 35 to 46.
import ../habits { PerHabit }
import ./scene { Episode, Mystery, Scene, Way, dull, photo }

pub const years: List<Scene> = [
  dull("The 7:42.", "A season ticket"),
  :eventful(pet),
  dull("The 7:42. You learn which door stops by the stairs.", "A railway timetable"),
  dull(
    "The 7:42 is now the 7:44. It’s all that anyone talks about.",
    "A notice of altered services",
  ),
  :eventful(parking),
  dull("A replacement bus.", "A claim form for delays"),
  dull("Your department is reorganized into the same department.", "An organization chart"),
  dull("You attend a course on managing your time.", "A certificate of attendance"),
  :eventful(holiday),
  dull("Leaves on the line.", "A railway’s letter of apology"),
  dull("The 7:44 is the 7:42 again. You feel nothing.", "A half-done crossword"),
]

const pet = Episode {
  subject: :nell,
  prompt: "Nell is eight, and has prepared a presentation on why she needs an animal.",
  ways: PerHabit {
    please: Way {
      choice: "Give in at the first slide",
      outcome: "You promise her a dog for her birthday. She shows you the other thirty slides anyway.",
      answer: "A dog, for her birthday.",
    },
    toil: Way {
      choice: "Set her a target",
      outcome: "You promise her a dog when she passes grade five violin. The whole street now wants her to have it.",
      answer: "A dog, once she masters the violin.",
    },
    roam: Way {
      choice: "Nod, while thinking of Peru",
      outcome: "You seem to have said “llama” aloud, and just after she said “birthday.”",
      answer: "A llama, for her birthday.",
    },
    bristle: Way {
      choice: "Name an impossible condition",
      outcome: "“You can have a llama when you can play that violin.” She has your jaw, and starts practicing.",
      answer: "A llama, once she masters the violin.",
    },
  },
  mystery: Mystery {
    topic: :promise,
    question: "I was eight, and I got it in writing. What did you promise me?",
    gossip: "You owe Nell an animal. Let’s hear you recite the terms.",
    dutiful_photo: photo(:garden, "Nell, throwing a stick for nobody. Just to be ready."),
    wayward_photo: photo(:hills, "Nell, learning some Spanish so that it will feel at home."),
    easygoing_keepsake: "A used cake candle, and a note in crayon: “STILL NOT THIS YEAR?”",
    stubborn_keepsake: "A lump of rosin, worn right down, and a family pack of earplugs.",
  },
}

const parking = Episode {
  subject: :pike,
  prompt: "There’s one parking space outside the two houses. Pike regards it as a member of his family.",
  ways: PerHabit {
    please: Way {
      choice: "Offer to park his car for him",
      outcome: "You wave so nicely that you forget the handbrake. Pike’s car rolls into the river.",
      answer: "His car ended up in the river.",
    },
    toil: Way {
      choice: "Mark out two proper bays",
      outcome: "You work by night, to avoid the traffic. The yellow line goes straight over Pike’s car.",
      answer: "I painted his car yellow.",
    },
    roam: Way {
      choice: "Go and sit in his caravan",
      outcome: "It’s peaceful, and then it’s moving. You step out just before the river.",
      answer: "His caravan ended up in the river.",
    },
    bristle: Way {
      choice: "Make your position clear",
      outcome: "You paint NO PARKING on Pike’s caravan, in yellow. It takes two coats.",
      answer: "I painted his caravan yellow.",
    },
  },
  mystery: Mystery {
    topic: :feud,
    question: "My insurers would like your account of the parking incident. So would I.",
    gossip: "Pike has put cones round his house. Let’s have your version of the parking incident.",
    dutiful_photo: photo(:town, "Pike at the bus stop, for the first time in his life."),
    wayward_photo: photo(:seaside, "Pike on holiday, in a boarding house, under protest."),
    easygoing_keepsake: "A bill for the hire of one winch and one diver.",
    stubborn_keepsake: "A stiff brush, the color of custard.",
  },
}

const holiday = Episode {
  subject: :spouse,
  prompt: "You have two weeks off, for the first time in years. $spouse says that it’s your turn to arrange things.",
  ways: PerHabit {
    please: Way {
      choice: "Ask what everyone else would like",
      outcome: "You go to your in-laws’, where you lose all the luggage. You wear their clothes, and laugh for a fortnight.",
      answer: "We went to the in-laws’, and lost the luggage.",
    },
    toil: Way {
      choice: "Go where you can be useful",
      outcome: "You fix your in-laws’ roof, and come off it. $spouse reads aloud to you and your broken leg.",
      answer: "We went to the in-laws’, and I broke my leg.",
    },
    roam: Way {
      choice: "Take the first train that comes",
      outcome: "You get to the Alps, and the luggage gets to Lisbon. It sends a postcard.",
      answer: "We went to the Alps, and lost the luggage.",
    },
    bristle: Way {
      choice: "Insist that you can ski",
      outcome: "You can’t. You see the Alps from a stretcher, while $spouse holds your hand and says nothing, beautifully.",
      answer: "We went to the Alps, and I broke my leg.",
    },
  },
  mystery: Mystery {
    topic: :family,
    question: "That was the happiest fortnight of my life, in spite of everything. Which bit do you think of?",
    gossip: "$spouse goes misty about that holiday. Go on, tell the story, and leave the disaster in.",
    dutiful_photo: photo(:indoors, "The holiday. $spouse’s old bedroom hasn’t changed a bit."),
    wayward_photo: photo(:snow, "The holiday. Melted cheese for the ninth night running."),
    easygoing_keepsake: "A lost property ticket, and a toothbrush bought in an emergency.",
    stubborn_keepsake: "A curved piece of plaster, signed by the whole family.",
  },
}
