// The Quiet House: ages 55 to 64.
import ../habits { PerHabit }
import ./scene { Episode, Mystery, Scene, Way, dull, photo }

pub const years: List<Scene> = [
  dull("You can hear the fridge.", "The manual for the fridge"),
  dull("You sort out the loft, into a different part of the loft.", "A list of boxes"),
  :eventful(bypass),
  dull("You train your replacement, who is twelve.", "A set of handover notes"),
  :eventful(hobby),
  dull("You are advised to eat more bran.", "A diet sheet"),
  dull("You reset your password. It can’t be your old password.", "A page of passwords"),
  :eventful(parcel),
  dull("You wait in for a man about the boiler.", "A card that says “Sorry we missed you”"),
]

const bypass = Episode {
  subject: :otto,
  prompt: "Otto’s heart needs mending. On the trolley, he asks what you’ll do if he pulls through.",
  ways: PerHabit {
    please: Way {
      choice: "Say “Whatever you want”",
      outcome: "He wants to rebuild the raft, and for you to wear a sailor suit. He pulls through out of sheer anticipation.",
      answer: "To rebuild the raft, in a sailor suit.",
    },
    toil: Way {
      choice: "Give him a project",
      outcome: "You promise to rebuild the raft, and to give up puddings with him. He wakes up asking about timber.",
      answer: "To rebuild the raft, and give up puddings.",
    },
    roam: Way {
      choice: "Talk about somewhere far away",
      outcome: "You promise to walk to Spain with him. “In a sailor suit,” he murmurs, going under. It counts.",
      answer: "To walk to Spain, in a sailor suit.",
    },
    bristle: Way {
      choice: "Forbid him to die",
      outcome: "You’ll march him to Spain, and neither of you will see a pudding again. He’s too frightened not to recover.",
      answer: "To walk to Spain, and give up puddings.",
    },
  },
  mystery: Mystery {
    topic: :promise,
    question: "Well, I pulled through. What did you say we’d do?",
    gossip: "Otto is looking well on that promise of yours. Let’s hear it, word for word.",
    dutiful_photo: photo(:garden, "Otto, home from hospital, and already collecting doors."),
    wayward_photo: photo(:hills, "Otto, home from hospital, breaking in his boots. ¡Vamos!"),
    easygoing_keepsake: "A round white cap with a ribbon, in your size.",
    stubborn_keepsake: "A tin of custard powder, taped shut and signed by two people.",
  },
}

const hobby = Episode {
  subject: :spouse,
  prompt: "The house is very quiet. $spouse suggests that something could be done with Nell’s old room.",
  ways: PerHabit {
    please: Way {
      choice: "Offer it to anyone in need",
      outcome: "You get a lodger, a Norwegian poet. The three of you stay up talking, and you fall for $spouse all over again.",
      answer: "We let it to a Norwegian poet.",
    },
    toil: Way {
      choice: "Make it pay its way",
      outcome: "You let it to a retired jockey, your old headmaster. You and $spouse get the giggles every breakfast.",
      answer: "We let it to a retired jockey.",
    },
    roam: Way {
      choice: "Open the window and forget about it",
      outcome: "Owls move in. You and $spouse sit on the landing at night, reading poetry to them.",
      answer: "Owls moved in, and we read them poetry.",
    },
    bristle: Way {
      choice: "Refuse to change a thing",
      outcome: "Not even the broken pane, so owls move in. You and $spouse race them, and bet on it, and feel young.",
      answer: "Owls moved in, and we raced them.",
    },
  },
  mystery: Mystery {
    topic: :family,
    question: "I’m so glad about what we did with Nell’s room. Aren’t you? Say it.",
    gossip: "That back bedroom is never quiet now. Go on, tell the story of what you did with it.",
    dutiful_photo: photo(:indoors, "The back bedroom, with clean towels and a rent book."),
    wayward_photo: photo(:night, "The back bedroom, from outside. No flash, as it upsets them."),
    easygoing_keepsake: "A slim book of verse, left on the landing.",
    stubborn_keepsake: "A stopwatch, and a sheaf of old betting slips.",
  },
}

const parcel = Episode {
  subject: :pike,
  prompt: "Two parcels have come for Pike, who is stuck up a ladder. One is ticking over gently, and the other has air holes.",
  ways: PerHabit {
    please: Way {
      choice: "Take them in, and be generous",
      outcome: "One holds a model railway. A woman is collecting for the raffle, and you hate to send her away with nothing.",
      answer: "I gave his model railway to the raffle.",
    },
    toil: Way {
      choice: "Deal with them promptly",
      outcome: "His initial is wrong on the model railway, so you send it back. It had taken nine years to come from Japan.",
      answer: "I sent his model railway back.",
    },
    roam: Way {
      choice: "Put them down somewhere",
      outcome: "You leave the one with the tortoise on a table in the church hall. It’s third prize in the raffle.",
      answer: "I gave his tortoise to the raffle.",
    },
    bristle: Way {
      choice: "Point out that you aren’t a depot",
      outcome: "You refuse to sign for the tortoise. It goes back to Greece, faster than it has ever gone anywhere.",
      answer: "I sent his tortoise back.",
    },
  },
  mystery: Mystery {
    topic: :feud,
    question: "One sees a great deal from a ladder. Tell me what became of my parcel.",
    gossip: "Pike has his post sent to the library now. Let’s have your side of the business with his parcel.",
    dutiful_photo: photo(:indoors, "Pike, beside a very small station at which nothing stops."),
    wayward_photo: photo(:garden, "Pike, and all that lettuce gone to seed."),
    easygoing_keepsake: "A strip of pink tickets, and a note: “Thanks for the super prize!”",
    stubborn_keepsake: "A customs form, stamped RETURN TO SENDER.",
  },
}
