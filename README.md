# The Puzzle Setter's Bench

The bench is a web page for making a six-by-six number puzzle for a friend. You draw clues on an empty grid,
and after each one a solver shows how far a person could get without guessing. When you're happy, you send
your friend a link that opens the puzzle to play.

## Running it

It's written in Stet, whose pages are experimental, and it has only been tried in Chromium.

    stet run --watch    # serves the page, and prints its address
    stet prove          # proves the claims
    stet test           # runs the tests, some of them in Chromium
    stet release        # writes the site to site/dist, which works from any folder of a static host

## Setting a first puzzle

Every row and column holds 1 to 6. The columns are A to F, and the rows are 1 to 6.

1. Open the page and press **Start with sudoku boxes**. No digit repeats in a box.
2. Choose **Chain** and drag from A1 to F1. Digits rise along a chain, so the solver fills in that row.
3. Drag from A5 to E5. The verdict reads "Undecided, 12 of 36 cells", and the other cells are hatched.
4. Choose **Cage**, drag from C2 to D2, and press **9**. Those two digits now have to add up to 9.
5. Choose **Digit**, click C3 and press **2**. Then click A4 and press **5**. The verdict is now Solved, and
   Steady.
6. Press **Share** and then **Copy link**. Whoever opens the link can play your puzzle, with notes and hints.

For the link to work on a friend's machine, make it on a hosted copy of the site. Press `?` on the bench for
help.

## How far the proofs go

Each section below gives its rules, and says which are **proved** for every puzzle. The rest are only tested.
The proofs share three gaps:

- The page itself is only tested. No proof says that it asks about the puzzle and skill that you see, or shows
  the answer truly.
- The definitions that the proofs use are only tested too, such as a right answer, the techniques' order and
  levels, the counting of cells and candidates, and what makes a jigsaw, a diagonal chain or the same clues.
- A proof says what an answer is if one comes, and doesn't rule out a panic, which is an internal error. A
  solve is proved to end, but for the searches that's only tested, as is all speed.

## Clues

A region, a cage or a chain has two to six cells, and never repeats a digit. Regions and cages join at edges,
and a chain may also go through corners. Two clues of one kind can't share a cell, so a new one replaces any
that it overlaps.

Each clue is an *item* in the list beside the grid, except that six regions of six cells make one item. That's
called "Sudoku boxes" if all are two by three, or all three by two, and otherwise "Jigsaw". It still counts as
six clues, and each region can be erased alone on the grid. You can *pin* a digit, cage or chain in the list,
and the bench then never takes it away.

**It's proved** that every clue is in exactly one item, grouped that way, and that removing an item takes its
clues and their pins and nothing else. Every pin is on one of the puzzle's clues, and goes when that's erased
or replaced. Pinning one clue changes no other, and giving a title changes no clue or pin.

## The solver

The solver takes the easiest technique that finds anything, and uses it everywhere at once. The cells that
fall together are a *wave*, and share a color. You can lower the solver's *skill* to any level, and the
verdict and the advice follow it. Only a solved puzzle has a grade or spare clues.

| Level | Techniques, from the easiest |
|-|-|
| Gentle | Naked single, hidden single, cage remainder, chain squeeze |
| Steady | Cage combinations, pointing digit, naked pair |
| Tricky | Hidden pair, rule of 21, naked triple |
| Fiendish | X-wing, Y-wing |

**Explain** replays the solve, and jumps to any cell, wave or technique that you click. If the rule of 21 uses
a filled cell outside its row, column or region, the step or hint gives the cages' whole total, and names and
shows that cell.

**It's proved** that a solve starts from the given digits alone, and records every change as a step. Each step
changes something, and comes from the technique that it names. The solver turns to a technique only when no
easier one finds anything. The grade is the hardest technique among those steps, and is within the skill. A
solve that leaves a blank is Undecided or a Contradiction, and it's Undecided only when no technique within
the skill finds more.

**The verdict is checked on every solve.** A small proved referee checks each deduction, and a finished grid
is checked against the clues. If either failed, the solver would panic. Given that, it's proved that Solved
means the answer found is the only one, that Contradiction means there's none, and that no answer's digit is
ever struck out. The proofs about trial and error and hints rest on this too.

It's only tested that each technique does all that its name says, explains it truly and never trips the
referee, and that a skill below the grade stalls while any other gives the same grade.

## Trial and error

When the solver stalls, a search by trial and error looks for answers, on the bench and on the friend's page
while they play. The verdict stays Undecided whatever it finds, and hints don't use it. If it finds that no
grid fits, the bench, Share and the friend's page all say so.

The search can give up, and the bench then says that. If it had found no answer, there are no suggestions, and
Share and the friend's page warn that there may be no answer at all. That's rare where an answer exists, and
**Other ideas** tries afresh. Where none exists, it gives up if showing that takes 4,000 guesses, whatever you
try. Five regions of an impossible jigsaw can be such a puzzle.

**It's proved** that when the search reports several answers, at least one, just one or none, that's true. It
never gives up on six regions of six cells with no other clue. If six such regions fit no grid by themselves,
it always finds that none fits, whatever the other clues are. That it settles other puzzles is only tested.

## Suggestions and spare clues

You tick the kinds of clue that the bench may propose, though you can draw any kind by hand. For a stalled
puzzle, it tries a sample of each kind and suggests the best. Each digit or total that you could choose also
shows what it would do.

In a solved puzzle, each spare item can go alone, but perhaps not with another, so **Trim** checks again after
each clue. It leaves regions and pinned clues, which are still marked if they're spare. The boxes or a jigsaw
are spare only if all six can go, and count once. A spare item's tip gives the grade without it. If nothing is
spare, the panel says that it took them as one.

**It's proved** that:

- At least one kind is always ticked. A suggestion is of a ticked kind, replaces none of your clues, and
  leaves the puzzle an answer. Its figures, and those on digits and totals, are what the solver does with that
  clue at your skill.
- In a solved puzzle, an item is called spare exactly when the solver, at your skill, still finishes without
  it.
- A trimmed puzzle still finishes, gains no clue, and keeps its title, regions, pinned clues and pins. If any
  other clue is spare, Trim removes at least one.
- Spare items and suggestions are never reused for another puzzle, or for other pins, skill or ticks.

It's only tested that any suggestions are found, that the best comes first, that the figures on digits and
totals are never stale, and that Trim leaves nothing spare but regions and pinned clues.

## Finish it for me

This button looks for a finished puzzle at exactly the solver's skill. What it finds is an *offer*, which
changes nothing until you take it. It keeps all your clues unless you tick **May remove unpinned clues**,
which starts unticked on each visit. Even then, it first tries keeping them all, and then fewer and fewer.

It stops after 30 seconds, or sooner if the clues that must stay are already solved at that skill, whatever
their grade, or are found to fit no grid, or if only regions are ticked and no clue may go. Any change to the
puzzle, pins, skill or ticks, in any tab, ends it and withdraws its offer. It usually takes about a second on
a desktop, but it can miss a puzzle that exists. That's common at a hard level with one kind ticked, or with a
nearly finished puzzle. With only regions drawn and only cages ticked, there's never a Gentle one.

**Every offer is checked before it's shown.** Finding one is only tested, but the check is proved to pass it
only if:

- It's Solved, with a grade of exactly the level that you asked for.
- It keeps your title, regions and pinned clues, pins nothing new, and removes no other clue without your
  leave.
- Each clue that it adds is of a ticked kind, and isn't a region, a diagonal chain or spare.
- It differs from the bench's puzzle, and from the offers that **Another** has passed over.

**It's proved** that when it says the clues that must stay are already solved, or fit no grid, that's true. It
always notices if the solver finishes them, or if six regions of six cells fit no grid. Picking out those
clues is only tested.

## Links and play

A link holds the whole puzzle, with its clues in the order they were drawn. So two links to one puzzle can
differ, and a friend's progress goes with the link. A link that's cut short is refused. There's no checksum,
so about 1 in 100 with one wrong character opens as another puzzle. An undecided or contradictory puzzle can
be shared, and you're both warned. The friend's page grades with all twelve techniques.

**It's proved** that the code in a link reads back as exactly the same clues and title, and that pins are no
part of it. A grid wins exactly when it's full and obeys the clues. A hint never calls a digit a mistake if
some answer has it there. While the player's digits fit an answer, they get no dead end or conflict, and each
digit that a hint places or rules out agrees with that answer.

It's only tested that the code gets into and out of an address, that links which were already sent still open,
that real mistakes and conflicts are pointed out, and that hints are worded truly and lead to a win.

## Saving and Undo

The browser keeps your puzzles, pins, skill and ticks, and a friend's progress, though a crash can lose the
last minute. When you open another puzzle, the one that you had waits as a *draft* in the **New** menu, with a
small picture. Only the puzzle on the bench can be thrown away, by a command that stands apart from the
drafts. An example opens with no pins, and isn't listed as a draft. **Edit on the bench**, on a link's page,
opens your own draft of that puzzle if there is one.

**It's proved** that opening a puzzle loses no draft that has a clue, nor its pins, and leaves no copy of the
opened one in the menu. A copy has the same title, clues and pins, in any order. A link leads to the latest
draft with its title and clues, in any order. Saving itself, and Undo, are only tested.

Removing an item, changing a pin and taking an offer are each one step for Undo. The bench has one Undo and
each link has its own, which outlasts a visit elsewhere. Only a reload, or another tab's change to that bench
or game, ends it.

If the saved puzzles can't be read, the bench opens empty, under a notice that outlasts edits and reloads
until it's dismissed. The first edit moves the unreadable text to the storage key `bench.unread`. A second,
different text goes to `bench.unread.2`, and so on. Until that edit the text is left alone, and each visit
tries it again and shows the notice again.

One press of **Dismiss** closes the notice in that tab, and never changes or moves unreadable text. It covers
every loss so far, so your next edit there doesn't bring the notice back, then or on a later visit. A new loss
does, and so does an edit in another tab that still has the notice. But a tab that says your changes couldn't
be saved stops following the other tabs, so it may only tell of a new loss once it's reloaded.

## The pointer, the keys and the browser

You can draw by dragging, by clicking cell after cell, or from the keyboard. On the bench, keys act on the
cursor's cell only while the grid has the focus. A finger draws with Region, Cage and Chain, and otherwise its
drag only scrolls.

Using the grid never moves the page, on either screen, and nor does clicking a digit or a total in the tray.
That can leave a gap below the panels until you next scroll. Tab brings the grid into view, and so does a key
that presses a button in the tray to end a half-drawn clue.

Searches run on another thread. If the browser can't load it, either screen pauses while it searches, and
Finish it for me says that it can't start.

## The code

| In site/src | What it holds |
|-|-|
| rules/ | The grid, clues, puzzles, drafts, links and games. `solves`, in clue.stet, defines a right answer. |
| solver/ | The techniques, the referee and the record of a solve. |
| advice/ | Trial and error, suggestions, spare items, hints and Finish it for me. |
| drawing/ | The SVG that both screens share, and the frame that keeps it still. |
| bench/, play/ | The setter's screen and the friend's. |

The first three have the claims, and no vars or views. Tests sit beside the code that they test, and share the
puzzles in samples.tests and the page steps in driving.tests. Spec functions and slow models, such as
solver/textbook.tests, stay separate from the code that they check, however alike they look.

The page uses Stet's look, icons, dialogs, menus, toasts, tooltips, shortcuts and undo. It leaves out
extra/data_table, since its lists are short and have nothing to sort. It leaves out tabs and MultiSelect, so
that every panel and tick stays in sight. An offer isn't a dialog, since you can go on drawing beside it, and
the notice of unreadable work isn't a toast, which would cover the bench. Digits and the player's few keys are
read directly, since they aren't commands to list.
