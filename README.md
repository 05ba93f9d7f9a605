# The Puzzle Setter's Bench

A web page for designing six-by-six number puzzles. After each edit, a solver that uses twelve named
human techniques colors the cells by how late they fall, and hatches those that it can't decide. When
you're happy, you send a friend a link that opens the puzzle to play, with notes and hints.

It's written in Stet, whose pages are experimental. It has only been tried in Chromium.

    stet run --watch    # serves the page, and prints its address
    stet prove          # proves the claims
    stet test           # runs the tests, some of them in Chromium
    stet release        # writes the site to site/dist, which works from any folder of a static host

## Using it

Every row and column holds 1 to 6. The rest is up to you.

- **Draw clues** by dragging, by clicking cell after cell, or from the keyboard (press `?`). Each digit
  or total on offer shows what it would do before you choose it.
- **Take a suggestion.** The bench tries a sample of clues of each kind, and offers the best that it found.
- **Explain** replays the solve a step at a time. Click a cell, a wave or a technique to jump to it.
- **Lower the solver's skill** to set an easier puzzle. The verdict and the advice follow it.
- **The six boxes are one item** in the list of clues, and so is a jigsaw. One click takes all six off.
- **Pin** a digit, cage or chain in the list of clues, and the bench never takes it away.
- **Tick the kinds of clue** that the bench may propose. You can still draw any kind by hand.
- **Finish it for me** looks for a finished puzzle at exactly the solver's skill, and shows it before anything
  changes. Take it, dismiss it, or ask for another.
- **Trim** the spare clues once it's solved, and **Share** it. The link holds the whole puzzle.

Your bench, and a friend's progress, are kept in the browser. When you open another puzzle, the one that you
had waits in the **New** menu, with a small picture of its clues, until you go back to it and throw it away.
Only the puzzle on the bench can be thrown away, by an item that stands apart from the drafts. Undo lasts
until the page is reloaded, or another tab makes a change. A friend has an Undo for each link, which outlasts a
visit to the bench or to another link. Only a reload, or another tab's change to that game, ends it.

## Limits

- **Links have no checksum,** since they're copied and not retyped, and one format is simpler. One that's
  cut short is refused, but about 1 in 100 with a single wrong character opens as a different puzzle.
- **Saved work may not outlast a browser's crash,** which can lose the last minute of edits.
- **The search by trial and error can give up,** and the bench then says so. It never does on a bare jigsaw, which
  is six regions of six cells and no other clue, nor when six such regions fit no grid by themselves. If no answer
  was found, there are no suggestions, and Share and the friend's page warn that there may be no answer at all.
  - Where there is an answer, that's rare, and **Other ideas** tries afresh. It found an answer to each of
    5,000 random puzzles of boxes and small cages.
  - Where no grid fits, it gives up if showing that takes 4,000 guesses, and Other ideas won't help. Five
    regions of an impossible jigsaw can be such a puzzle.
- **If the browser can't load the search's thread,** either screen pauses while it searches. Finish it for me
  says so instead, and doesn't start.
- **Finish it for me can find nothing,** even where a puzzle exists. With every kind ticked, the boxes and a
  jigsaw got an offer in each of 20 tries at each level, in Chromium on a desktop. That usually took about a
  second or less, and at most five. A phone will be slower, and wasn't timed. These requests often fail:
  - Only digits on the boxes, at Tricky (3 of 5 tries failed) or Steady (2 of 9).
  - Only cages on the boxes, at Fiendish (2 of 6).
  - Only cages at Gentle. That never works from regions alone, since no Gentle technique can start on a cage.
  - A hard level, when the clues that must stay nearly finish the puzzle already.

## What was decided where the brief is silent

- A region, a cage or a chain has two to six cells, and never repeats a digit. Regions and cages join
  at edges, and a chain may also go through corners.
- Two clues of one kind can't share a cell, so a new one replaces those that it overlaps.
- Six regions of six cells are one item in the list, wherever they came from. It's "Sudoku boxes" if all are
  two rows by three columns, or all are three by two, and otherwise "Jigsaw". Any other clue is an item by
  itself. Removing an item takes its clues and nothing else, as one step for Undo. The heading and the New
  menu still count six clues, and on the grid each region is still erased or redrawn alone.
- On the bench, keys act on the cursor's cell only while the grid has the focus. A finger draws with the
  Region, Cage and Chain tools. Otherwise its drag scrolls the page, and changes nothing.
- Pressing, drawing or typing on the grid never moves the page, on either screen, and nor does a click on a digit
  or a total in the tray. If that leaves the panels shorter, there's a gap below them until you next scroll. Tab
  brings the grid into view, and so does a key that presses a button in the tray to end a sketch.
- If the saved puzzles can't be read, the bench opens empty, under a notice that outlasts edits and reloads
  until it's dismissed. The first edit moves the unreadable text to the storage key `bench.unread`. Until
  then it's left alone, so each visit tries it again, and shows the notice again.
- The solver takes the easiest technique that finds anything, and uses it everywhere at once. The cells
  that fall together are a wave, and share a color.

  | Level | Techniques, from the easiest |
  |-|-|
  | Gentle | Naked single, hidden single, cage remainder, chain squeeze |
  | Steady | Cage combinations, pointing digit, naked pair |
  | Tricky | Hidden pair, rule of 21, naked triple |
  | Fiendish | X-wing, Y-wing |

- When a sum of the rule of 21 uses a filled cell outside its row, column or region, the step gives the cages' whole
  total, names that cell and its digit, and doesn't fade it. That goes for Explain and for hints.
- Only a solved puzzle has a grade or spare clues. Each spare clue can go alone, but perhaps not with
  another, so Trim checks again after each one. It leaves the regions and the pinned clues, which
  are still marked if they're spare.
- "Sudoku boxes" or "Jigsaw" is spare only if the solver finishes with all six regions gone, since that's what
  its button does. Its tip gives that grade, and the Spare clues panel counts it once. One of the six that
  could go alone isn't marked or counted, so when nothing is spare, the panel says that it took them as one.
- Pinning or unpinning is a step for Undo. A clue that's erased or replaced by hand loses its pin. Pins are
  saved with their draft, and are no part of a link. So **Edit on the bench** goes back to your latest draft with
  that title and those clues, if you have one, while an example always opens with no pins.
- The same title and the same clues make the same puzzle, in whatever order they were drawn. With the same pins
  too, they're the same draft, which isn't put in the New menu a second time. A link still has the clues in their
  order, so two links to one puzzle can differ, and a friend's progress goes with the link.
- The ticked kinds are saved, as the skill is, and at least one is always ticked. Suggestions keep to them.
- An offer from Finish it for me is Solved, with a grade of exactly the chosen level. It keeps the title and
  all your clues, or with **May remove unpinned clues** at least the regions and the pinned ones. That
  starts unticked on each visit. The clues that it adds are of the ticked kinds, are never regions or diagonal
  chains, and aren't spare. Taking it is one step for Undo, and pins nothing new.
- Any change to the puzzle, pins, skill or ticks, in any tab, ends that search and withdraws its offer. It
  gives up after 30 seconds. It stops sooner if the clues that must stay are already solved at the chosen
  skill, whatever their grade, or are found to fit no grid, or if only regions are ticked and no clue may be
  removed.
- With leave to remove clues, it first tries keeping them all, and then fewer and fewer. It never offers the
  puzzle that's on the bench, and **Another** never repeats an offer that it has passed over.
- When the solver stalls, a limited search by trial and error says whether there are several answers,
  one or none, or that it gave up, with or without finding one. Six regions of six cells are also searched
  by themselves, with no limit. If they fit no grid, the bench, Share, the friend's page and Finish it for me all
  say so, whatever other clues there are. The verdict stays Undecided whatever the search finds.
- An undecided or contradictory puzzle can be shared, and both you and your friend are warned. The
  friend's page grades with all twelve techniques, and any grid that obeys the clues wins.
- If the solver stalls, the friend's page runs the bench's search while they play, and says if no grid fits,
  or if it gave up without an answer. The puzzle is still Undecided, with no grade, and the hints don't use the
  search.

## The rules that it keeps

The rules in the table are proved. They share three gaps:

- **The page is only tested.** No proof says that it asks about the puzzle and the skill that you see, or shows
  the answer truly. The same goes for the pointer, scrolling, the keys, Undo, saving, the waves and their colors, and
  writing and rubbing out in play.
- **The definitions that the rules use are only tested:** a right answer, the techniques' order and levels, how
  cells and candidates are counted, and what counts as a bare jigsaw, a diagonal chain or the same clues.
- **A proof says what an answer is, if one comes.** It doesn't rule out a panic, which is an internal error that
  gives no answer. A solve is proved to end, but for the searches that's only tested, as is all speed.

| Proved | Only tested | In site/src |
|-|-|-|
| Every clue is in exactly one item of the list. Six regions of six cells always share an item, and no other clues do. Removing an item takes its clues and their pins, and nothing else. | The item's name. | rules/listing.stet |
| An item is called spare only if the solver, at the chosen skill, still finishes without all of its clues. In a solved puzzle, every such item is found. | | advice/spare.stet, advice/review.stet |
| A trimmed puzzle still finishes at that skill, gains no clue, and keeps its title, regions, pinned clues and pins. If any other clue is spare, Trim removes at least one. | That afterward only regions and pinned clues are spare. The proof says less: each other clue that stays is needed in the puzzle with some or none of the trimmed clues put back. | advice/spare.stet, advice/review.stet |
| Spare clues and suggestions are never reused for another puzzle, or for other pins, skill or ticked kinds. | The same, for the figures on digits and totals. | advice/review.stet |
| A solve that leaves a cell blank is Undecided, or else a Contradiction. It's Undecided only when no technique within the skill finds anything more. | That a technique finds all that it should. | solver/solver.stet |
| A solve starts from the given digits alone, and records every change as a step. Each step changes something, and comes from the technique that it names. The solver turns to a technique only when no easier one finds anything. | That a technique does what its name says, and explains it truly. | solver/solver.stet |
| The grade is the hardest technique among those steps. It's within the skill, and at some point nothing easier found anything. | That a skill below the grade stalls, and any other gives the same grade. | solver/report.stet, solver/solver.stet |
| When the search by trial and error says that there are several answers, at least one, just one or none, that's true. So is the warning, in Share or on the friend's page, that no grid fits. On a bare jigsaw, the search never gives up. If six regions of six cells fit no grid by themselves, it always finds that none fits, whatever other clues there are. | That it settles other puzzles, and reports an answer that it found before giving up. The tests have 400 random puzzles of cages, and a harder one with 300 seeds. Any other impossible puzzle may only get a warning that there may be no answer: see Limits. | advice/search.stet, advice/renaming.stet, advice/review.stet |
| A suggestion is of a ticked kind, replaces none of your clues, and leaves the puzzle an answer. Its figures, and those on digits and totals, are what the solver does with that clue at the chosen skill. | That any are offered, and their order. | advice/suggest.stet, advice/review.stet, advice/forecast.stet |
| When Finish it for me says that the clues that must stay are already solved, or fit no grid, that's true. It always notices if the solver finishes them at the chosen skill, or if six regions of six cells fit no grid. | Picking out those clues, and noticing that other clues fit no grid, which it can miss. | advice/wish.stet |
| Every pin is on one of the puzzle's clues, and goes when that clue is erased or replaced. Pinning one clue changes no other. At least one kind of clue is always ticked. | | rules/puzzle.stet, advice/style.stet |
| The code in a link reads back as exactly the same clues and title. It has no pins, and pinning doesn't change it. Giving a title changes no clue or pin. | Putting the code into an address and taking it out, and that links which were already sent still open. | rules/link.stet, rules/puzzle.stet |
| A hint never calls a digit a mistake if some answer has it there. While the player's digits fit an answer, they get no dead end or conflict, and each digit that a hint places or rules out agrees with that answer. A grid wins exactly when it's full and obeys the clues. | A hint's wording, that real mistakes and conflicts are pointed out, and that hints lead to a win. | advice/hint.stet, rules/game.stet |
| Opening another puzzle loses no draft that has a clue, on the bench or in the New menu, nor its pins, and leaves no copy of the opened one in that menu. A link leads to the latest draft with its title and its clues, in any order. | That Edit on the bench opens that draft, and that an example isn't listed as a draft. | rules/desk.stet |

**The verdict is checked on every solve.** Each deduction goes to a small proved referee, which tries
every way to fill the cells that it cites, and a finished grid is checked against the clues. If either
check failed, the solver would panic and give no verdict. Given those checks, it's proved that Solved
means there's exactly one answer, which is the one found, that Contradiction means there's none, and that
no digit of any answer is ever struck out. The rules on the search and on hints rest on them too.

**Every offer from Finish it for me is checked before it's shown.** The search for one isn't proved, and that
it finds any is only tested. The check, in advice/wish.stet and advice/hunt.stet, is proved to pass a puzzle
only if:

- It's Solved, with a grade of exactly the level that you asked for.
- It keeps your title, regions, pinned clues and pins, and removes no other clue without your leave.
- Each clue that it adds is of a ticked kind, and isn't a region, a diagonal chain or spare.
- It differs from the bench's puzzle, and from the offers that Another has passed over.

**The techniques themselves are only tested,** and so is never tripping the referee. Each is compared with
a plain definition, in solver/textbook.tests, on boards from random solves. The random puzzles have fresh
grids, with boxes, a full set of irregular regions or neither, and clues of every kind and size.

## The code

| In site/src | |
|-|-|
| rules/ | The grid, clues, puzzles, the list's items, links and play. `solves`, in clue.stet, defines a right answer. |
| solver/ | The techniques, the referee and the record of a solve |
| advice/ | Spare clues, suggestions, forecasts, hints and Finish it for me |
| drawing/ | The SVG that both screens share, and the frame that keeps it still while it's in use |
| bench/, play/ | The setter's screen and the friend's |

The first three have no vars or views. The page uses Stet's look, icons, dialogs, menus, toasts, tooltips,
shortcuts and undo. It leaves out extra/data_table, since the clues and techniques are short lists with
nothing to sort, and tabs, since every panel should stay in sight while you draw. An offer isn't
in a dialog, since you can go on drawing beside it, and the four ticks are plain checkboxes and not a
MultiSelect, so that they all show. The notice of unreadable work isn't a toast, which would cover part
of the bench for as long as it stayed. Digits, and the player's few keys, are read directly, since they're
typing and not commands to list.
