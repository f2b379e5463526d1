// Ages 9 to 12, above the first bend. These years give you your first habits.
import ../habits { PerHabit }
import ./scene { Episode, Scene, Way }

pub const years: List<Scene> = [:eventful(ladle), :eventful(raft), :eventful(ball)]

const ladle = Episode {
  subject: :wren,
  prompt: "Your sister Wren has dropped Mum’s best ladle down the well, and is looking at you.",
  ways: PerHabit {
    please: Way {
      choice: "Say that it was you",
      outcome: "You take the blame. Wren gives you half a toffee, and you find out what it is to be liked.",
    },
    toil: Way {
      choice: "Rig up a hook and line",
      outcome: "It takes all summer. You bring up two buckets, a boot and somebody else’s ladle.",
    },
    roam: Way {
      choice: "Be up a tree when Mum asks",
      outcome: "From the top of the beech, you and Wren see that the river goes on past the town. Nobody had mentioned this.",
    },
    bristle: Way {
      choice: "Blame the well",
      outcome: "You argue that an open well is a disgrace. It gets a lid. You get no pudding, and it’s worth it.",
    },
  },
}

const raft = Episode {
  subject: :otto,
  prompt: "A new boy called Otto has built a raft out of doors, and he needs a crew.",
  ways: PerHabit {
    please: Way {
      choice: "Tell him that it looks seaworthy",
      outcome: "It sinks in a foot of water. You both salute, and are friends for life.",
    },
    toil: Way {
      choice: "Tar every keyhole first",
      outcome: "It floats for eleven minutes. Otto will call this the best day of his life, even at his own wedding.",
    },
    roam: Way {
      choice: "Untie it and see what happens",
      outcome: "You’re found at dusk, two villages down. Otto has never been so happy or so grounded.",
    },
    bristle: Way {
      choice: "Insist on being captain",
      outcome: "There’s a mutiny, and then a treaty. Otto keeps the treaty in his sock drawer.",
    },
  },
}

const ball = Episode {
  subject: :pike,
  prompt: "Your ball has gone over the fence. Pike, who is your age and already owns a cardigan, is holding it.",
  ways: PerHabit {
    please: Way {
      choice: "Tell him that he can keep it",
      outcome: "Pike is offended by charity. But he loves a grievance, and is fond of anyone who turns up for one.",
    },
    toil: Way {
      choice: "Weed his path to earn it back",
      outcome: "Those were not weeds. But Pike loves a grievance, and is fond of anyone who turns up for one.",
    },
    roam: Way {
      choice: "Go round by the gap in the hedge",
      outcome: "Pike writes down the time of the trespass. He loves a grievance, and is fond of anyone who turns up for one.",
    },
    bristle: Way {
      choice: "Demand it back",
      outcome: "You shout until teatime. Pike loves a grievance, and is fond of anyone who turns up for one.",
    },
  },
}
