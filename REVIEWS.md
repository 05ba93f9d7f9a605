# Reviews

## 2027-01-08, at ec12864

One small bug was found. No wrong verdict, grade or spare clue turned up, and no lost work or panic.

### The bug

**Edit on the bench misses your draft once a clue has been changed and changed back.**

- Input: on an empty bench, press "Start with sudoku boxes". Give 2 at A1 and 5 at B1, pin the 5, and copy
  Share's link. Give 3 at A1, and then 2 at A1 again. Open the link, and press "Edit on the bench".
- Right answer: your draft, with the 5 still pinned. README.md says that the button "goes back to your latest
  draft with that title and those clues", and this draft has the same title and the same eight clues.
- What it did: it opened a second copy with no pins, and moved the draft to the New menu, as "Untitled
  (8 clues, 1 pinned)". Nothing is lost, but the 5 on the bench is no longer safe from Trim or an offer.
  Without the two edits at A1, the pin is there.

### For the owner to decide

README.md gives both of these as limits. They're listed since they could hurt a friend who plays.

- **A puzzle that no grid fits can be shared as merely undecided.** Draw the regions
  `aaaadd abbbbd accbbd eccccd effffd eeeeff`, and the bench says that no grid fits. Give 1 at A1, and it
  only says that the search gave up, and that the clues may contradict each other. Share then says "your friend
  may have to guess", and the friend's page says "it may not have just one answer". Neither says that there may
  be none. Finish it for me searches for 30 seconds, and says that "there may be one".
- **A link with one wrong character can open as another puzzle.** Of 1,500 such changes to Warm Spell's link,
  24 opened with other clues, and 73 with another title. Of the 24, 22 were shown as contradictory or
  undecided, and 2 as an ordinary Gentle puzzle.

### What was tried

The built site was served from a subfolder to Chromium, at desktop and phone sizes. No real phone or other
browser was tried, and nor was a browser's crash.

- Drawing by mouse, keys and touch, double clicks, boxes that are redrawn or erased, and a bench of 90 clues
  with its link, Trim and Undo.
- Titles with a byte order mark, half an emoji, a NUL, markup and right-to-left text, through a reload and a
  link. Every cut-short form of one link was refused.
- Two tabs, with one frozen or brought back by the Back button while the other changed puzzles. Full storage,
  saved text that's cut short, and a search thread that can't load.
- Finish it for me on an empty grid at each level, and on a puzzle that's too hard for the chosen skill.
- Crooked House played to a win by hints alone, in two tabs, and then restarted, undone and reloaded.
- In throwaway tests, 4,000 random puzzles, 1,105 of them contradictory, were solved with no panic and read
  back from their links. In 240 trimmed puzzles only regions were spare, and a hint had a next step at each
  stage of a random right fill. The search never gave up on 250 jigsaws that have an answer and one given
  digit, with four seeds each.

## 2027-01-08, a second look, at e4ff6ee

Three more bugs were found, and the first can put a wrong clue on the bench. No wrong verdict or grade turned
up, and no panic. The code hasn't changed since the review above, so its bug and its two questions stand.

### The bugs, worst first

**1. When part of the grid is out of the window, a press on it draws in the wrong cells.**

- Input: in a window of 1366 by 800, press "Start with sudoku boxes", and then the Chain tool. Scroll to the foot
  of the page, as you would to read the techniques. Drag straight across C5, D5 and E5, which are in full view.
- Right answer: the chain C5 D5 E5, since those are the cells that were dragged through.
- What it did: the page jumped by about a row as the button went down, and it added the chain C5 C4 D4 E4.
- A click does it too, if the mouse moves by one pixel while it's down. With the Digit tool, a click on C5 asked
  "Which digit goes in C4?". With the Region tool, it added the region C4 C5, which replaced two of the six
  boxes. Undo brings them back.
- It needs no scrolling on a phone that's held sideways, at 844 by 390. There a finger's drag across B2, C2 and D2
  added the chain B2 B3 C3 D3. It didn't happen with the whole grid in view, or if the grid had the focus already.

**2. A friend's Undo is lost on a visit to the bench, so Start again can't be taken back.**

- Input: open Warm Spell's link, write 2 at B1, 3 at C1 and 4 at D1, and press "Start again". Click "The Puzzle
  Setter's Bench" at the top, and then the browser's Back button.
- Right answer: Undo brings the three digits back, as it does without that visit. README.md says that "Undo lasts
  until the page is reloaded, or another tab makes a change", and neither happened.
- What it did: Undo was disabled, and the digits were gone for good.

**3. The rule of 21 gives a total that the grid doesn't show, if a cage has a filled cell outside the line.**

- Input: take the boxes, a cage of 10 at A1 B1 C1, a cage of 16 at D1 E1 F1 E2 F2, and 2 at E2. Go to step 5 in
  Explain.
- Right answer: a sum that a reader can follow. The row's cages make 26, and both E2 and F2 stick out, so F2 is
  26 less 21, less the 2 at E2.
- What it did: it said "Row 1 adds up to 21. Its cages and digits make 24, and only F2 sticks out." It never
  mentions the 2, and it fades E2 as having no part in the step. What it rules out is right. This is rare: the
  solves of 2,500 random trimmed puzzles had five steps with a cell that sticks out, and two were like this.

### What was tried

The released site was driven in Chromium, with emulated phones. No real phone or other browser was tried.

- Drawing on a page that's scrolled, at six desktop sizes, and by touch in four small windows.
- The three examples, and 127 offers from Finish it for me, from six starts and with four mixes of ticks. A
  separate solver found exactly one answer to each, and all 6,551 steps of Explain agreed with it. Each offer kept
  its level and technique once it was taken. Six more requests had no offer within the eight seconds allowed them.
- In a throwaway test of those 2,500 puzzles, hints at twelve stages of a right fill never stalled, or went
  above the puzzle's level. One more true clue never made the solver stall.
- Storage that the browser blocks, which gets a notice. Coming back to an uncached bench after another tab changed
  the skill and the ticks. A double click on "Start again", Ctrl+Z behind Share, a tool's letter in the New menu,
  a burst of "Other ideas", and the bench in forced colors.

## Since those reviews

All four bugs above are fixed, and so is the first question for the owner. On the second, the owner has decided
that links stay without a checksum.
