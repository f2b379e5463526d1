# Reviews

## 2027-01-09, at 85ae4d8

**No bug found.** I tried the released site in Chromium, with real clicks, taps and keys:

- Twelve random lives, by mouse and on phone-sized screens, against a model written from README.md.
  Years, hearts, spark, verdicts, cards, reminders and the shore all agreed, and so did reloads.
- Two tabs: 80 jumps from one life's screen to another's, and five presses in a tab that was behind.
- 56 runs of quick presses into a call, a neck or the sea. Enter held or pressed twice on each
  button that asks first. Holding a neck, letting go early, and sliding off and back.
- All seven calls with each habit, at five window sizes. Everything is in sight at 1280 by 800.
- Storage that's full or blocked, and saves that are cut short or hold an unknown move.
- I read all 84 clues against their answers.

### For the owner to decide

None of these breaks a written rule, but each could hurt a player. The worst is first.

1. **A run of taps can answer a question unread, and so erase a life.** At sea, on a 390 by 844
   screen, scroll until "Live again" is 470 pixels from the top. Tap it four times, 290 pixels from
   the left and 0.2 seconds apart. The fourth tap lands on "Begin a new life", and the life and its
   diary are gone. Two or three taps leave the question open. Four taps can also sail without a lake,
   or spend the one visit, which needs no scrolling. README.md says that a dialog's answer is never
   ignored. Should a yes wait for a pause?
2. **A save that can't be read is replaced without a word.** Cut the last nine characters off a save
   of a life at 40, and reload. The first screen comes up with no notice, and "Set off" begins a new
   life without asking. The old text is kept under `life.unread`, but the page never offers it. I
   found no way to spoil a save by playing. Should the page say so, and ask first?
3. **At a neck, the reminder is out of sight.** Pinch off Double Maths, tell Otto a story, and go back
   to the river. At 1280 by 800 the reminder begins 795 pixels down, though the neck is where the
   ticket says that it's needed. Should the list move up there, as it does for a call?
4. **Asking for less motion doesn't stop the kitchen's blur.** With that setting on, the map and the
   figures hold still, but each kitchen still arrives out of a bright blur that lasts 1.4 seconds.
   Should that stop too?

## 2027-01-09, a second look, at 2fe3e2a

**One small bug found.** I tried the released site in Chromium, where the first review hadn't:

- Five whole lives: two by keyboard alone, one of them by the old rules, and three on small or
  sideways phone screens. After each move I checked what was in sight, and where the focus was.
- The Back button, a killed browser, storage that fills and is then freed, and a tab of an old build.
- "Start over" during a pinch, a neck held until the kitchen appears, presses on grayed-out choices,
  and a new life begun in another tab while the diary is open.
- The map's words, dark mode, high contrast, and two minutes left idle, in which memory stayed flat.
- The order of each promise's answers, over 20,000 seeds. It gives nothing away, at the door or in a
  call.

The phones were emulated. I had no real one, and no other browser.

### Bug

**On a phone, the neck after a kitchen can offer "Pinch it off" with its warning out of sight.**

- **Input.** On a touch screen with 390 by 664 for the page, begin a life and live three years by
  "Keeping busy". Pinch off Double Maths. Turn over all three photographs, and search the tin, the
  drawer and the coat. Admit to each visitor that you don't remember, scrolling only as far as the
  next button needs. Tap "Back to the river".
- **Right answer.** "Your promise to Wren falls due at 24. Pinch off this bend and you'll miss it,
  which costs a heart" is on the screen with the choice. README.md says "The neck warns you", and the
  ticket for promises said "The neck warns me first".
- **What it did.** The screen begins at "Go the long way round", with "Pinch it off" under it. The
  warning, the bend's name and the map are all above the top edge, and neither button mentions the
  promise. Pinching takes Wren from 2 hearts to 1, and can't be taken back. It did this with all three
  seeds that I tried at that size, and at 375 by 635. At 390 by 844 the warning is in sight.

### For the owner to decide

The worst is first. The first review's four questions are still open.

1. **A tab left open from before the calls can overwrite a newer life.** README.md names this gap,
   and it does lose moves. I kept a build of bfe6204 open beside today's, with a life at 23. One press
   in the old tab took away the list and the calls. Then I gave the new tab a life at 40. The old tab
   stayed at 24, and one press there put both tabs at 25, by the old rules. Neither asked or said
   anything. The lost text is kept under `life.unread`. Could such a tab still be open anywhere?
2. **A crash takes moves back.** Live to 19 at under a second a move, wait eight seconds, and kill the
   browser. It reopens at 15, with no notice. An ordinary quit loses nothing. `stet doc storage.slot`
   says that a killed browser can undo a minute of saves, but README.md says that the life is saved
   after each move. Should it outlast a crash?
3. **On a phone held sideways, the diary is a slot.** At sea, at 640 by 280, "Read what you remember"
   shows an age and one half-faded line at a time. At 844 by 340 it shows four lines. Should it fill
   the screen?
4. **On a phone, a visitor's verdict can lose its heading.** With seed 2, at 390 by 664, pinch off
   Double Maths and tell Otto a false story. "Otto knows better." is above the top edge, though the
   rest of the verdict is in sight. Should it be brought into view, as a call's verdict is?
