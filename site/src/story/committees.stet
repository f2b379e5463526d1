// Any Other Business: ages 46 to 55.
import ../habits { PerHabit }
import ./scene { Episode, Mystery, Scene, Way, dull, photo }

pub const years: List<Scene> = [
  dull("You are co-opted onto a subcommittee.", "An agenda"),
  :eventful(leaving_home),
  dull("The minutes of the last year are read and approved.", "A set of minutes"),
  dull("There is something wrong with the gutter.", "A quote for guttering"),
  :eventful(election),
  dull("You do your taxes, and then it’s time to do your taxes.", "A tax return"),
  dull("You are on hold. Your call is important.", "A pad from beside the phone"),
  :eventful(ashes),
  dull("It wasn’t the gutter.", "A surveyor’s report"),
]

const leaving_home = Episode {
  subject: :nell,
  prompt: "Nell is leaving home. She’s in the hall with a rucksack, and can’t decide between two futures.",
  ways: PerHabit {
    please: Way {
      choice: "Tell her that either would be lovely",
      outcome: "She picks medicine. You give her Mum’s ladle, and cry only once the train has gone.",
      answer: "She went to study medicine, with Mum’s ladle.",
    },
    toil: Way {
      choice: "Draw up a table of pros and cons",
      outcome: "Medicine wins by two points. You can’t find the words, so you give her your toolbox.",
      answer: "She went to study medicine, with my toolbox.",
    },
    roam: Way {
      choice: "Tell her what you’d have done",
      outcome: "She joins the circus. You run along the platform and pass Mum’s ladle through the window.",
      answer: "She went to join the circus, with Mum’s ladle.",
    },
    bristle: Way {
      choice: "Forbid the circus",
      outcome: "She joins the circus. You drive all night to bring her your toolbox, and tighten the trapeze.",
      answer: "She went to join the circus, with my toolbox.",
    },
  },
  mystery: Mystery {
    topic: :family,
    question: "I still have what you gave me on the day I left. Do you remember that day?",
    gossip: "Tell the one about where Nell went off to, and what you sent her away with. I’ve brought a hanky.",
    dutiful_photo: photo(:town, "Nell’s first day. The skeleton in the box is called Gerald."),
    wayward_photo: photo(:party, "Nell’s first day. The right way up, for once."),
    easygoing_keepsake: "A postcard from Nell: “Everyone here gets soup from me now.”",
    stubborn_keepsake: "A postcard from Nell: “Everyone here borrows my pliers now.”",
  },
}

const election = Episode {
  subject: :pike,
  prompt: "Pike has waited twenty years to chair either the allotments or the choir. This year, both posts are open.",
  ways: PerHabit {
    please: Way {
      choice: "Agree to make up the numbers",
      outcome: "You stand for the allotments as a favor, and beat Pike by one vote.",
      answer: "I beat him to the chair of the allotments.",
    },
    toil: Way {
      choice: "Help by checking the accounts",
      outcome: "You find a hole going back to 1911. The allotment society is wound up on the eve of Pike’s victory.",
      answer: "I got the allotments closed down.",
    },
    roam: Way {
      choice: "Miss the meeting",
      outcome: "The choir elects you in your absence, as you’ve annoyed nobody. Pike comes second.",
      answer: "I beat him to the chair of the choir.",
    },
    bristle: Way {
      choice: "Raise a point of order",
      outcome: "It splits the tenors. The choir is dissolved, with Pike halfway through his acceptance speech.",
      answer: "I got the choir closed down.",
    },
  },
  mystery: Mystery {
    topic: :feud,
    question: "Twenty years I waited for that election. Say what you did.",
    gossip: "Pike has been calling you Brutus since the election. Let’s hear the case for the defense.",
    dutiful_photo: photo(:garden, "Election day. Pike, canvassing among the leeks."),
    wayward_photo: photo(:indoors, "Election day. Pike, canvassing the altos."),
    easygoing_keepsake: "A small gavel, with your initials on it.",
    stubborn_keepsake: "A notice: “Following a member’s intervention, there will be no further meetings.”",
  },
}

const ashes = Episode {
  subject: :wren,
  prompt: "Mum has died. Wren is holding the urn, and says that she can’t be the one to decide.",
  ways: PerHabit {
    please: Way {
      choice: "Ask what would comfort her",
      outcome: "You promise to scatter Mum by the old well, and to sing. Wren leans on you for a long time.",
      answer: "To scatter Mum by the old well, and sing.",
    },
    toil: Way {
      choice: "See to the arrangements",
      outcome: "You promise to scatter Mum by the old well, and to build a bench there. It’s how you cry.",
      answer: "To scatter Mum by the old well, and build a bench.",
    },
    roam: Way {
      choice: "Take them both for a drive",
      outcome: "The road ends at the cliffs. You promise to scatter Mum there one day, and to sing.",
      answer: "To scatter Mum off the cliffs, and sing.",
    },
    bristle: Way {
      choice: "Overrule the aunts",
      outcome: "Mum hated the churchyard. You promise her the cliffs, and a bench there, with or without permission.",
      answer: "To scatter Mum off the cliffs, and build a bench.",
    },
  },
  mystery: Mystery {
    topic: :promise,
    question: "I think I’m ready now, about Mum. Will you still do what you said?",
    gossip: "Wren still has that urn on her piano. It might help to say your promise to her out loud.",
    dutiful_photo: photo(:garden, "This is the spot. You can still hear a pebble land."),
    wayward_photo: photo(:seaside, "This is the spot. Check which way the wind is blowing."),
    easygoing_keepsake: "The music for Mum’s favorite song, with the high note circled in dread.",
    stubborn_keepsake: "An order for six oak slats and a small brass plate.",
  },
}
