// The Small Hours: ages 27 to 35.
import ../habits { PerHabit }
import ./scene { Episode, Mystery, Scene, Way, dull, photo }

pub const years: List<Scene> = [
  dull("You compare mortgages.", "A mortgage offer"),
  :eventful(birth),
  dull("It is four in the morning, all year.", "A chart of feeding times"),
  dull("You read the book about the duck. Again. Again.", "A book about a duck"),
  :eventful(anniversary),
  dull("Everybody has the same cold, in turns.", "The leaflet from a cough mixture"),
  :eventful(boundary),
  dull("You look for the other shoe.", "A receipt for one small pair of shoes"),
]

const birth = Episode {
  subject: :spouse,
  prompt: "The baby is coming three weeks early, and the hospital is across the river. $spouse is looking at you.",
  ways: PerHabit {
    please: Way {
      choice: "Offer to share the only taxi",
      outcome: "Nell is born in the taxi, delivered by the nun whom you let in first.",
      answer: "In a taxi, delivered by a nun.",
    },
    toil: Way {
      choice: "Follow the plan that you laminated",
      outcome: "The taxi sticks in traffic, which is page nine. You deliver Nell yourself, from the diagram.",
      answer: "In a taxi, and I delivered her.",
    },
    roam: Way {
      choice: "Take the scenic route",
      outcome: "Nell is born on the ferry, delivered by a passing nun. The view is wonderful.",
      answer: "On the ferry, delivered by a nun.",
    },
    bristle: Way {
      choice: "Commandeer the ferry",
      outcome: "You tell everyone on board that they’re doing it wrong, and deliver Nell yourself in midstream.",
      answer: "On the ferry, and I delivered her.",
    },
  },
  mystery: Mystery {
    topic: :family,
    question: "Nell wants the story of how she was born. You tell it so well.",
    gossip: "Now, start from the beginning. How was little Nell born?",
    dutiful_photo: photo(:town, "Nell, ten minutes old. The meter was still running."),
    wayward_photo: photo(
      :seaside,
      "Nell, ten minutes old. They didn’t charge her for the crossing.",
    ),
    easygoing_keepsake: "Knitted bootees, from Sister Benedict: “I so rarely get to use my hands.”",
    stubborn_keepsake: "A newspaper cutting: “‘I Just Rolled Up My Sleeves,’ Says New Parent.”",
  },
}

const anniversary = Episode {
  subject: :spouse,
  prompt: "At three in the morning, over a basket of washing, $spouse asks when the two of you will ever do anything again.",
  ways: PerHabit {
    please: Way {
      choice: "Say “Anything you like”",
      outcome: "It’s the tango. You promise to go every Friday, and you mean it at the time.",
      answer: "Tango lessons, every Friday.",
    },
    toil: Way {
      choice: "Consult the family calendar",
      outcome: "There’s one free evening a year. You promise tango lessons each midwinter, in ink.",
      answer: "Tango lessons, every midwinter.",
    },
    roam: Way {
      choice: "Point out of the window",
      outcome: "You promise a night in a tent on that hill, every Friday. You both look at it until the kettle boils.",
      answer: "A night in a tent, every Friday.",
    },
    bristle: Way {
      choice: "Deny that you’ve gone soft",
      outcome: "To prove it, you promise a night in a tent every midwinter. $spouse calls your bluff.",
      answer: "A night in a tent, every midwinter.",
    },
  },
  mystery: Mystery {
    topic: :promise,
    question: "You made me a promise over the washing. I’d like to hear you say it again.",
    gossip: "I’m to babysit, so that you can keep your promise to $spouse. My fee is to hear you say it out loud.",
    dutiful_photo: photo(:party, "Trying on the shoes. The rose was $spouse’s idea."),
    wayward_photo: photo(:hills, "Choosing a flat bit. $spouse has the mallet."),
    easygoing_keepsake: "A babysitter’s quote, with a discount for fifty-two bookings.",
    stubborn_keepsake: "A diary with one heart in it, on the twenty-first of December.",
  },
}

const boundary = Episode {
  subject: :pike,
  prompt: "Pike’s pear tree and Pike’s hedge have both come over the fence, and your garden gets no sun.",
  ways: PerHabit {
    please: Way {
      choice: "Say nothing, and mind a friend’s goat",
      outcome: "You couldn’t say no to the goat either. It eats the pear tree from the bottom up.",
      answer: "My goat ate the pear tree.",
    },
    toil: Way {
      choice: "Do a little pruning",
      outcome: "You even up one side of the pear tree, and then the other. By evening it’s a very even stump.",
      answer: "I sawed down the pear tree.",
    },
    roam: Way {
      choice: "Go and find some sun elsewhere",
      outcome: "You come home with a goat, and leave the gate open. It eats eleven yards of hedge.",
      answer: "My goat ate the hedge.",
    },
    bristle: Way {
      choice: "Look up your rights",
      outcome: "You saw the hedge back to the legal line. Its roots turn out to have been on your side.",
      answer: "I sawed down the hedge.",
    },
  },
  mystery: Mystery {
    topic: :feud,
    question: "You’ll have noticed how much light you get these days. Would you care to say why?",
    gossip: "Pike turns his back when you go into the garden. Let’s hear how you tell that one.",
    dutiful_photo: photo(:garden, "September. Pike, with nothing to bottle."),
    wayward_photo: photo(
      :town,
      "Pike, buying net curtains. Says that he can be seen from the road now.",
    ),
    easygoing_keepsake: "A small bell, on a collar that has been partly eaten.",
    stubborn_keepsake: "A pair of gloves full of sawdust, and a plaster for a blister.",
  },
}
