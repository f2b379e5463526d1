// The Bottom Rung: ages 20 to 27.
import ../habits { PerHabit }
import ./scene { Episode, Mystery, Scene, Way, dull, photo }

pub const years: List<Scene> = [
  dull("You are shown how the photocopier works.", "An induction booklet"),
  :eventful(venture),
  dull("You are shown how the new photocopier works.", "A requisition for toner"),
  :eventful(housewarming),
  dull("You save up for a sofa, and sit on the floor.", "A sofa catalog"),
  :eventful(wedding),
  dull("You write two hundred thank-you letters, mostly for towels.", "A list of towels"),
]

const venture = Episode {
  subject: :otto,
  prompt: "Otto has two ideas for a business, and nobody else to tell.",
  ways: PerHabit {
    please: Way {
      choice: "Love the first one instantly",
      outcome: "It’s a pie shop. By the second pint you have promised him your savings.",
      answer: "My savings, for the pie shop.",
    },
    toil: Way {
      choice: "Check his figures",
      outcome: "The pie shop could work, if someone worked. You promise him all your Saturdays.",
      answer: "My Saturdays, for the pie shop.",
    },
    roam: Way {
      choice: "Pick the one that leaves the ground",
      outcome: "Balloon rides! You promise him your savings, on condition that you needn’t come down.",
      answer: "My savings, for the balloon rides.",
    },
    bristle: Way {
      choice: "Tell him that he’ll get himself killed",
      outcome: "He’s going ahead with the balloon rides. You promise to come every Saturday and check the ropes.",
      answer: "My Saturdays, for the balloon rides.",
    },
  },
  mystery: Mystery {
    topic: :promise,
    question: "I hate to bring it up, partner, but what did we shake hands on?",
    gossip: "Otto calls you his partner. Let’s hear what you promised him, with a straight face.",
    dutiful_photo: photo(:town, "Otto outside the premises. Flour in his eyebrows already."),
    wayward_photo: photo(
      :hills,
      "Otto, waiting for the wind to drop. The basket is just out of shot.",
    ),
    easygoing_keepsake: "Your bank book, with the whole balance circled, and “O.” beside it.",
    stubborn_keepsake: "A calendar with one day of each week crossed out, and “O.” beside it.",
  },
}

const housewarming = Episode {
  subject: :pike,
  prompt: "Mum has moved to a bungalow and left you the house, so you’re giving a party. Pike’s bedroom is four feet from it.",
  ways: PerHabit {
    please: Way {
      choice: "Let everyone bring a friend",
      outcome: "One of the friends is a brass band. There’s no room, so you put them on Pike’s lawn.",
      answer: "My brass band played on the lawn.",
    },
    toil: Way {
      choice: "Tidy up as you go",
      outcome: "You burn the rubbish in a neat pile. In daylight, the pile turns out to have been on Pike’s lawn.",
      answer: "My bonfire ruined the lawn.",
    },
    roam: Way {
      choice: "Leave your own party early",
      outcome: "A brass band follows you out, and you all hide in Pike’s shed. They can’t resist a march.",
      answer: "My brass band played in the shed.",
    },
    bristle: Way {
      choice: "Have a bonfire, whatever he says",
      outcome: "You light it one inch inside your boundary. The wind takes no notice of this, or of Pike’s shed.",
      answer: "My bonfire ruined the shed.",
    },
  },
  mystery: Mystery {
    topic: :feud,
    question: "I’m still waiting for an apology for your housewarming. Do you even know what for?",
    gossip: "Pike won’t say good morning to you. Let’s have your side of that housewarming.",
    dutiful_photo: photo(:garden, "The morning after. Pike, with a packet of grass seed."),
    wayward_photo: photo(:night, "Four in the morning. Pike, carrying his mower to safety."),
    easygoing_keepsake: "The mouthpiece of a trombone, in an envelope marked “YOURS, I BELIEVE.”",
    stubborn_keepsake: "A leaflet from the fire brigade, called “Next Time.”",
  },
}

const wedding = Episode {
  subject: :wren,
  prompt: "Wren says that it’s time you married, and that there are four people who would have you.",
  ways: PerHabit {
    please: Way {
      choice: "Say yes to the first who asks",
      outcome: "It’s Ines, who has red hair and keeps bees. You said it to be polite, and it’s the best thing you ever said.",
      answer: "Ines, the red-haired beekeeper.",
    },
    toil: Way {
      choice: "Marry whoever else works late",
      outcome: "It’s Callum, who has red hair and mends clocks. The wedding starts exactly on time.",
      answer: "Callum, the red-haired clock mender.",
    },
    roam: Way {
      choice: "Catch a train to think it over",
      outcome: "Sunil is on the train, with black hair and a box of bees. You elope at the end of the line.",
      answer: "Sunil, the black-haired beekeeper.",
    },
    bristle: Way {
      choice: "Refuse to marry anybody",
      outcome: "So does Marit, who has black hair and mends clocks. You argue about who refused first, all the way up the aisle.",
      answer: "Marit, the black-haired clock mender.",
    },
  },
  mystery: Mystery {
    topic: :wedding,
    question: "I’m addressing your anniversary card. Go on, whose name goes next to yours?",
    gossip: "Someone is singing in your bath. Go on, say out loud whom you married. I like to see you blush.",
    dutiful_photo: photo(
      :party,
      "The big day! Your other half is all confetti, apart from one ginger curl.",
    ),
    wayward_photo: photo(
      :seaside,
      "The big day! Your other half has blown out of shot, apart from one inky lock.",
    ),
    easygoing_keepsake: "A tube of sting cream, with a ribbon on it: “For better, for worse.”",
    stubborn_keepsake: "A tiny brass cog, with a ribbon on it: “All the time in the world.”",
  },
}
