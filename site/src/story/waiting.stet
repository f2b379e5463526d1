// Waiting Rooms: ages 64 to 75.
import ../habits { PerHabit }
import ./scene { Episode, Mystery, Scene, Way, dull, photo }

pub const years: List<Scene> = [
  dull("You are given a clock, now that you don’t need one.", "A retirement card"),
  dull("The doctor is running a little behind.", "An appointment letter"),
  :eventful(grandchild),
  dull("You look for your glasses.", "An optician’s prescription"),
  dull("You are on a list for a knee.", "A leaflet about knees"),
  :eventful(last_quarrel),
  dull("It’s the same magazine as last year.", "A magazine about yachts"),
  dull("You go upstairs for something.", "A note to yourself"),
  dull("White ones in the morning, and pink ones at night.", "A chart of pills"),
  :eventful(long_married),
  dull("The afternoons are long, and then it’s Christmas.", "A television guide"),
]

const grandchild = Episode {
  subject: :nell,
  prompt: "Nell has a son of her own. She asks if there’s anything that you’d like to hand on to him.",
  ways: PerHabit {
    please: Way {
      choice: "Offer her everything",
      outcome: "She only wants the family stories. You promise to tell them to him, every Sunday.",
      answer: "To give him the family stories, on Sundays.",
    },
    toil: Way {
      choice: "Start on an index",
      outcome: "You promise to put the family stories in a book for him. There are some gaps, and you number them.",
      answer: "To give him the family stories, in a book.",
    },
    roam: Way {
      choice: "Carry him down to the water",
      outcome: "You promise to show him the whole river, a little every Sunday. He’s sick on your collar.",
      answer: "To teach him the river, on Sundays.",
    },
    bristle: Way {
      choice: "Say that schools teach nothing",
      outcome: "You promise to write him a proper book about the river, since all the others are wrong.",
      answer: "To teach him the river, in a book.",
    },
  },
  mystery: Mystery {
    topic: :promise,
    question: "He’s old enough now. What was it that you promised to do for him?",
    gossip: "You made Nell a promise for that boy of hers. Say it out loud, so that I can hold you to it.",
    dutiful_photo: photo(:indoors, "The new grandson. He’s already heard the one about the ladle."),
    wayward_photo: photo(:seaside, "The new grandson, being introduced to a heron."),
    easygoing_keepsake: "A small boy’s napkin ring, and a standing order for a weekly roast.",
    stubborn_keepsake: "A typewriter ribbon, and a page that says “Chapter One.”",
  },
}

const last_quarrel = Episode {
  subject: :pike,
  prompt: "Pike has had a fall. He’s lying on his path, and says that he’s perfectly all right and is inspecting it.",
  ways: PerHabit {
    please: Way {
      choice: "Make a fuss of him",
      outcome: "You bring soup every day, and tell the whole street that he’s your best friend. He may never forgive you.",
      answer: "I brought him soup, and called him my friend.",
    },
    toil: Way {
      choice: "Take over his housekeeping",
      outcome: "You bring soup, and tidy up. You throw out sixty years of notes on your own offenses.",
      answer: "I brought him soup, and threw out his grudge book.",
    },
    roam: Way {
      choice: "Lie down next to him",
      outcome: "You watch the stars come out until the ambulance arrives. You tell the driver that he’s your friend, and Pike hears.",
      answer: "I lay down beside him, and called him my friend.",
    },
    bristle: Way {
      choice: "Refuse to get up until he does",
      outcome: "You lie there till dark. He reads out his notes on your offenses, and you throw them over the wall.",
      answer: "I lay down beside him, and threw out his grudge book.",
    },
  },
  mystery: Mystery {
    topic: :feud,
    question: "You took advantage of a man who was inspecting his path. Admit it.",
    gossip: "Pike has got over his fall, but not over what you did about it. Go on, tell it your way.",
    dutiful_photo: photo(:indoors, "Pike, convalescing. Says that he is sick of leek and potato."),
    wayward_photo: photo(:night, "Taken by the ambulance driver, who had expected only one."),
    easygoing_keepsake: "A note from Pike: “I will thank you not to use that word. We are ACQUAINTED.”",
    stubborn_keepsake: "A note from Pike: “I have had to start again from memory. Item 1: the ball.”",
  },
}

const long_married = Episode {
  subject: :spouse,
  prompt: "You’ve been married for forty-eight years. $spouse asks which of them you’d keep, if you could keep just one day.",
  ways: PerHabit {
    please: Way {
      choice: "Give the answer that’s hoped for",
      outcome: "You say the wedding day, and find that it’s true. You dance round the kitchen, carefully.",
      answer: "I chose our wedding day, and we danced.",
    },
    toil: Way {
      choice: "Go through them in order",
      outcome: "It takes until morning, and the wedding day wins. You plant an apple tree that neither of you will pick.",
      answer: "I chose our wedding day, and we planted a tree.",
    },
    roam: Way {
      choice: "Say the first that drifts by",
      outcome: "It’s a wet Tuesday when nothing happened. $spouse remembers it too. You dance, carefully.",
      answer: "I chose a wet Tuesday, and we danced.",
    },
    bristle: Way {
      choice: "Object to the question",
      outcome: "The dull ones were the marriage, you say, and pick a wet Tuesday. You plant an apple tree to settle it.",
      answer: "I chose a wet Tuesday, and we planted a tree.",
    },
  },
  mystery: Mystery {
    topic: :family,
    question: "I asked you which day you’d keep. Tell me again. I like to hear it.",
    gossip: "One day to keep, out of all your years with $spouse. Tell the story of the one you chose, and what came next.",
    dutiful_photo: photo(
      :party,
      "Forty-eight years. We got out the old outfits, and they nearly did up.",
    ),
    wayward_photo: photo(
      :town,
      "Forty-eight years. We went back to that bus shelter, and it rained again.",
    ),
    easygoing_keepsake: "A record of a slow waltz, and a tube of liniment.",
    stubborn_keepsake: "A nursery’s label: “Cox’s Orange Pippin. Fruits in ten years.”",
  },
}
