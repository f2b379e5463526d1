# Reviews

## 2027-01-09, at 85ae4d8

**No bug found.** I tried the released site in Chromium, with real clicks, taps and keys:

- Twelve random lives, by mouse and on phone-sized screens, against a model written from README.md.
  Years, hearts, spark, verdicts, cards, reminders and the shore all agreed, and so did reloads.
- Two tabs: 80 jumps from one life's screen to another's, and five presses in a tab that was behind.
- 56 runs of quick presses into a call, a neck or the sea. Enter held or pressed twice on each
  button that asks first. Holding a neck, letting go early, and sliding off and back.
- All seven calls with each habit, at five window sizes. Everything is in sight at 1280 by 800.
- Storage that's full or blocked, and saves that are cut short or hold an unknown move.
- I read all 84 clues against their answers.

### For the owner to decide

None of these breaks a written rule, but each could hurt a player. The worst is first.

1. **A run of taps can answer a question unread, and so erase a life.** At sea, on a 390 by 844
   screen, scroll until "Live again" is 470 pixels from the top. Tap it four times, 290 pixels from
   the left and 0.2 seconds apart. The fourth tap lands on "Begin a new life", and the life and its
   diary are gone. Two or three taps leave the question open. Four taps can also sail without a lake,
   or spend the one visit, which needs no scrolling. README.md says that a dialog's answer is never
   ignored. Should a yes wait for a pause?
2. **A save that can't be read is replaced without a word.** Cut the last nine characters off a save
   of a life at 40, and reload. The first screen comes up with no notice, and "Set off" begins a new
   life without asking. The old text is kept under `life.unread`, but the page never offers it. I
   found no way to spoil a save by playing. Should the page say so, and ask first?
3. **At a neck, the reminder is out of sight.** Pinch off Double Maths, tell Otto a story, and go back
   to the river. At 1280 by 800 the reminder begins 795 pixels down, though the neck is where the
   ticket says that it's needed. Should the list move up there, as it does for a call?
4. **Asking for less motion doesn't stop the kitchen's blur.** With that setting on, the map and the
   figures hold still, but each kitchen still arrives out of a bright blur that lasts 1.4 seconds.
   Should that stop too?
