// What's said when a promise falls due.
import ../habits { PerHabit }
import ../promises { Promise }

// Only `kept` knows what the promise was. The rest have to suit all four versions.
pub data Words { prompt: Text, kept: PerHabit<Text>, botched: Text, dropped: Text }

pub fn about(promise: Promise) -> read Words {
  match promise {
    :trip => trip
    :venture => venture
    :night_out => night_out
    :pet => pet
    :ashes => ashes
    :recovery => recovery
    :heirloom => heirloom
  }
}

const trip = Words {
  prompt: "Wren has a week off, and has packed. “It’s ten years since my tonsils. I think I’m well enough to travel.”",
  kept: PerHabit {
    please: "It’s sixty miles to the seaside by tandem. Wren rides at the back with her feet up, and says that it was no effort at all.",
    toil: "You launch the boat on Monday, and bail it to the seaside by Thursday. Wren stays awake for every rivet.",
    roam: "You push the tandem up most of the mountains. At the top, Wren unwraps a ten-year-old biscuit, and gives you half.",
    bristle: "You row your own boat to the mountains, against the current and all advice. Wren catches a cold, and is thrilled with it.",
  },
  botched: "You make all the arrangements. Wren looks at them for some time, and goes to unpack.",
  dropped: "You say that this isn’t a good year for it. Wren says that she’d only packed for practice.",
}

const venture = Words {
  prompt: "Otto rings from a phone box. “The bank has said yes, partner! It only took nine years. Now, about your end of it.”",
  kept: PerHabit {
    please: "You bring your savings to the pie shop in a carrier bag. Otto names a pie after you. It’s mostly crust.",
    toil: "You turn up at the pie shop on Saturday, with the pram. By noon there’s a system for the gravy, and a queue.",
    roam: "Your savings go up in a balloon, and so do you. It’s the first quiet that you’ve had since the baby.",
    bristle: "On Saturday you check every rope on the balloon, and find the bad one. Otto lives, and you never let him forget it.",
  },
  botched: "You arrive, beaming, with something that he never asked for. Otto has to go back to the bank.",
  dropped: "You say that things are a bit much just now. Otto says that of course they are, and then his coins run out.",
}

const night_out = Words {
  prompt: "$spouse rings you at the office. “I’ve got to the bottom of the washing. It took ten years. You said that we’d do something.”",
  kept: PerHabit {
    please: "On Friday you tango, and the Friday after that. You tread on $spouse in a way that the teacher calls passionate.",
    toil: "It’s midwinter, and there it is in ink. You tango with $spouse in an unheated hall, and have both been practicing in secret.",
    roam: "On Friday you pitch the tent on the hill. You and $spouse lie looking down at your own kitchen window, and miss it a little.",
    bristle: "At midwinter the tent freezes shut. Neither you nor $spouse will be the first to mention it, and you’ve never been closer.",
  },
  botched: "You book it as a surprise, and it is one. $spouse asks whom you were thinking of.",
  dropped: "You say that you may be late tonight. There’s a pause, and then you hear the machine go on again.",
}

const pet = Words {
  prompt: "Nell is twenty-one, and has updated the presentation. “I think you’ll find that my animal is overdue. Next slide.”",
  kept: PerHabit {
    please: "The dog arrives on her birthday, in a bow. Nell says that she’s far too old for this, with her face in its neck.",
    toil: "Nell plays the violin right through without a slip, and you bring in the dog. It sings along. The street sends a card.",
    roam: "On her birthday you lead a llama up three flights of stairs. It spits at her landlord, and Nell has never loved you more.",
    bristle: "She plays the violin at you, perfectly, without blinking. You go out and fetch the llama. It has your jaw as well.",
  },
  botched: "You deliver, on the terms as you recall them. Nell goes back to slide four, which has your signature.",
  dropped: "You propose that it be held over to a future meeting. Nell switches off the projector.",
}

const ashes = Words {
  prompt: "Wren rings early. “I’ve been dusting Mum for seven years, and she always hated a fuss. Could it be today?”",
  kept: PerHabit {
    please: "You scatter Mum by the old well, and sing. You miss the high note, just where she did, and Wren takes your arm.",
    toil: "You scatter Mum by the old well, and bolt down the bench. Then, for once, you sit, and Wren sits with you.",
    roam: "You scatter Mum off the cliffs, and sing. The wind brings some of her back, and Wren says that she always did forget something.",
    bristle: "You scatter Mum off the cliffs, and put up the bench by night. When the council writes, Wren answers. You’re so proud.",
  },
  botched: "You explain what you’ve arranged. Wren holds the urn a little tighter, and carries it back to the piano.",
  dropped: "You say that there’s no hurry. Wren says no, she supposes not, and goes to find the duster.",
}

const recovery = Words {
  prompt: "Otto calls round, without knocking. “Eleven years! The surgeon says that I’ve definitely pulled through. So when do we start?”",
  kept: PerHabit {
    please: "You board the new raft in a sailor suit. It sinks in the same foot of water, and you both salute.",
    toil: "The new raft floats for twelve minutes. Otto puts the extra one down to all the puddings that you’ve both refused.",
    roam: "You walk to Spain in a sailor suit, with Otto and his pills. At the border, somebody pipes you aboard.",
    bristle: "You march Otto to Spain, past nine hundred miles of puddings. He’s never been fitter, and tells everyone whose fault that is.",
  },
  botched: "You turn up ready, for something else. Otto says that he stayed alive for this, you know.",
  dropped: "You say that perhaps you’re both a bit past it. Otto, for the first time, looks it.",
}

const heirloom = Words {
  prompt: "You have one foot in the boat when Nell calls from the bank, with her boy. “He’s nine now. Wasn’t there something, before you go?”",
  kept: PerHabit {
    please: "The tide can wait a few Sundays. You tell him the family stories, and he stops you whenever you get the ladle wrong.",
    toil: "You hand him the book of family stories, with its gaps all numbered. He asks if he may fill them in.",
    roam: "The tide can wait a few Sundays. You show him the river, right up to where it starts, and he asks what’s round the bend.",
    bristle: "You hand him the only correct book about the river. He finds a mistake on page two, and you know that he’ll be all right.",
  },
  botched: "You give him what you think it was. He thanks you nicely, as he’s been taught to, and looks at his mother.",
  dropped: "You say that you mustn’t miss the tide. Nell says no, and does up the boy’s coat, which was done up.",
}
