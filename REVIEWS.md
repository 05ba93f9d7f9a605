# Reviews

## 2027-01-08, at ec12864

One small bug was found. No wrong verdict, grade or spare clue turned up, and no lost work or panic.

### The bug

**Edit on the bench misses your draft once a clue has been changed and changed back.**

- Input: on an empty bench, press "Start with sudoku boxes". Give 2 at A1 and 5 at B1, pin the 5, and copy
  Share's link. Give 3 at A1, and then 2 at A1 again. Open the link, and press "Edit on the bench".
- Right answer: your draft, with the 5 still pinned. README.md says that the button "goes back to your latest
  draft with that title and those clues", and this draft has the same title and the same eight clues.
- What it did: it opened a second copy with no pins, and moved the draft to the New menu, as "Untitled
  (8 clues, 1 pinned)". Nothing is lost, but the 5 on the bench is no longer safe from Trim or an offer.
  Without the two edits at A1, the pin is there.

### For the owner to decide

README.md gives both of these as limits. They're listed since they could hurt a friend who plays.

- **A puzzle that no grid fits can be shared as merely undecided.** Draw the regions
  `aaaadd abbbbd accbbd eccccd effffd eeeeff`, and the bench says that no grid fits. Give 1 at A1, and it
  only says that the search gave up, and that the clues may contradict each other. Share then says "your friend
  may have to guess", and the friend's page says "it may not have just one answer". Neither says that there may
  be none. Finish it for me searches for 30 seconds, and says that "there may be one".
- **A link with one wrong character can open as another puzzle.** Of 1,500 such changes to Warm Spell's link,
  24 opened with other clues, and 73 with another title. Of the 24, 22 were shown as contradictory or
  undecided, and 2 as an ordinary Gentle puzzle.

### What was tried

The built site was served from a subfolder to Chromium, at desktop and phone sizes. No real phone or other
browser was tried, and nor was a browser's crash.

- Drawing by mouse, keys and touch, double clicks, boxes that are redrawn or erased, and a bench of 90 clues
  with its link, Trim and Undo.
- Titles with a byte order mark, half an emoji, a NUL, markup and right-to-left text, through a reload and a
  link. Every cut-short form of one link was refused.
- Two tabs, with one frozen or brought back by the Back button while the other changed puzzles. Full storage,
  saved text that's cut short, and a search thread that can't load.
- Finish it for me on an empty grid at each level, and on a puzzle that's too hard for the chosen skill.
- Crooked House played to a win by hints alone, in two tabs, and then restarted, undone and reloaded.
- In throwaway tests, 4,000 random puzzles, 1,105 of them contradictory, were solved with no panic and read
  back from their links. In 240 trimmed puzzles only regions were spare, and a hint had a next step at each
  stage of a random right fill. The search never gave up on 250 jigsaws that have an answer and one given
  digit, with four seeds each.
