# The Lizard That Regrows

This is a puzzle for the browser, about how a body can grow and heal by simple rules. You get one
living cell, a silhouette and a short stack of rule cards. You write cards that grow the cell into a
lizard, and then the game snips off its tail and legs to see whether the same cards heal it. There
are nine lizards, and you can draw your own and send them to friends. It's written in Stet, whose
pages are experimental. It has been tried only in Chromium.

## Your first win

With Stet and Node 22.15 or later, run this in the project's folder, and open the address it prints:

    stet run --watch

1. The page opens on the Hatchling. Two cards have grown most of it, and the line under the dish
   says "It stopped growing with 2 cells missing."
2. Press *Add a card*. You get card 3, which is for a yellow cell and does nothing yet.
3. In that card's *Then* picture, click the square to the left of the middle, and choose *A pink
   daughter*. The line now says "That's the shape, and it holds still. But can it heal?"
4. Press *Run the test*, and watch the tail and a front leg be cut off and grow back. After about
   seven seconds the page says "It regrows!", and the Hatchling gets a star.

## How to play

A card's *When* picture shows a cell among its eight neighbors, and *Then* says whether it divides,
changes color or dies. Click a card's squares to change them, and drag its handle to move it. The
dish shows at once what the cards lead to. You can run the test, or step through it on the timeline.

To see which cards produced a square, click it or use the arrow keys on the dish. *Make a card from
it* starts a card from what that cell sees. After a win, take the scissors to cut anywhere, by a
click or by the arrow keys and Enter. A click on a marked square still shows its cards.

## The rules

### Cells and cards

- All cells read the same old generation, and each obeys only its first matching card, even if that
  card does nothing. A mirrored card also applies upside down.
- One card may make several daughters, each of its own color. A daughter is born only in a square
  that was empty. Squares beyond the rim count as empty, but nothing is born there.
- If births compete, the card nearer the top wins, and within one card green beats yellow, then
  blue, then pink. That order is shown above the stack.

### The test and the medals

- Every level is open from the start. Each limits the number of cards, the colors and mirroring.
- A body is grown or healed only when it matches the silhouette cell for cell, in any colors, and
  the next generation is exactly the same, colors included.
- Growth and each healing get 60 generations, and a body that needs more fails. Each cut is made in
  the body that the last one left.
- With no cards, the dish shows the silhouette and the first cell, with no marks and no failure.
- Healing every wound wins a medal. A stack as short as the level's solution earns a star, even if
  it came from the hint. The nine's targets stay as they are, even where a shorter stack is known.

### Undo and Earlier stacks

- Ctrl+Z undoes any change to the cards, until you leave the level, press *Edit* or reload, or
  another tab edits them. On the drawing board it undoes all but the name, until you leave the
  drawing or reload, or another tab changes it.
- If you start over or take a solution from the hint, your stack is kept under *Earlier stacks*.
  Those can't be deleted. One that the limits now forbid is listed, but can't be brought back.
- A double click counts as one click on any button that removes something.

### What a square tells you

A square's history goes back to the first cell. A birth, past or coming next, names every card that
sent a daughter there in that generation: the winner, the rivals of other colors that it beat, and
the other cards that sent its own color, once each and in stack order. Those last are highlighted
along with the winner. The thread on the dish follows the winner's parent.

A square that's marked missing also has an explanation, above its history. Its *stump* is found by
following its births back, to the first whose parent's square holds a living cell now. The stump is
ringed on the dish, and the card of that birth is named, with the first of these that's true:

1. The stump isn't that card's color. The card that gave it its color is named: the one that last
   recolored it, or else the one that won its birth.
2. The picture doesn't match. Each neighbor that differs is named as it lies on the dish, with
   what's wanted and what's there. A mirrored card is judged only the ways up that would send that
   color to that square. If both would and both fail, both are given.
3. The cell obeys a card nearer the top, which is named.
4. Nothing stops it, and it sends that daughter in the next generation. A rival may still beat it.

With no stump, each living neighbor's cards that draw a daughter of any color in the square are
listed in stack order, with reason 2, 3 or 4. If no neighbor has such a card, their colors are
named. If no neighbor is alive, the page says so, unless it has explained a stump. The cards that an
explanation names are labeled *Explains the gap*, in place of *Led to this square*.

### Idle cards

A card is *idle* if it changes no cell in the growth or in any healing: it wins no birth, gives no
cell a different color, and kills none. Your own cuts don't count.

- While a win is on show, each idle card is labeled, unless a clicked square has labeled it. If any
  can go, a button beside *It regrows!* says how many. Nothing is removed until you click it.
- If the stack passes without all of its idle cards, they all go, even if the body then grows in
  another way. The shorter stack may have idle cards of its own, which take another click.
- Otherwise they're tried one at a time, from the bottom up, until no other can go without losing
  the win. The rest are labeled *Idle, but needed*, and stay even where several could go together.
- The cards that remain are saved as your stack. The win stays on show and counts for them at once,
  for the star and for a maker's solution. Nothing goes to *Earlier stacks*. One Undo puts the cards
  back in their places, and takes away no medal or record.

An idle card is needed when it keeps a cell from obeying a lower one. On a row of four, "green makes
blue on both sides", "blue with blue on its right stays blue" and "blue makes blue on its left" win.
The second is idle, but without it the tail grows too long.

### Drawing your own lizard

- *Draw* starts a blank, with the first cell in the middle, the widest limits and one cut, the tail.
  *Copy* takes any lizard's drawing, limits, cuts and cards on show, but no medal or solution.
- The grid is 14 wide and 7 high, and the first cell can be moved but not erased. The dish is the
  smallest rectangle around the drawing and the first cell, plus a border of one square.
- A lizard has a limit of 1 to 14 cards, colors that include green, mirroring or none, and one to
  five cuts. Its name has 1 to 30 Unicode code points, so some emoji count as several. While the
  field is empty or too long, it keeps the name that it had.
- It's playable when it has a trunk, the body is one piece (diagonals join), the first cell is on
  the trunk or outside the body, and every cut takes a square. Otherwise it's a draft, which nothing
  passes, and the page lists all that's wrong.
- The grid keeps still from a stroke's press to its release, and a wheel over it doesn't scroll. It
  and the preview follow the stroke, and the list of what's wrong catches up at the release.
- Each change is saved at once, and other tabs show the drawing until it's left. A reload comes back
  to it, and opening a link keeps it to be finished later.
- Your shortest winning stack is its solution and its star's target. In a tie, the first stays.
- While you draw, the medal shows only if the solution is still allowed and passes. If you leave
  when it doesn't, the medal goes and that stack moves to *Earlier stacks*. Cards on show that the
  new limits forbid move there too, leaving none.
- If leaving would cost the medal, the page asks first, by any control and in any tab, and a no
  changes nothing. The question closes as a no if it's settled meanwhile, as by another tab's Undo.

### Sharing and deleting

- Any lizard with a solution can be shared, including the nine. Its link holds both in under 2,000
  characters, and is the same wherever the lizard lies on the grid.
- Opening a link tests its solution, and adds a received lizard with no cards or medal, even for its
  own maker. The same lizard with the same solution is added only once, even by two tabs at once,
  and each tab shows the lizard of its own link.
- A link that's unreadable, breaks a rule or has a failing solution is refused, and changes nothing.
- A received lizard can be copied and passed on, but not edited, and its target never changes.
- Deleting a made or received lizard asks first. The nine can't be edited or deleted.
- A dialog or a menu closes when its lizard is deleted, and never shows or acts on another.

### The save

- Cards, medals and lizards are kept in the browser, which has room for 5 MB. A stack of nine cards
  takes 2 KB. A solved lizard of 14 cards takes 7 KB, or 9 KB if it came by a link.
- A damaged save isn't salvaged. One unreadable card starts all nine levels afresh, with no notice,
  and the old text stays under `progress.unread`. Own lizards are saved apart, under `lizards`,
  where damage hides them all in the same way but leaves the nine alone.
- A link's lizard waits under a key of its own, which starts with `arrival/`, until you next change
  any own lizard. Moving it to `lizards` briefly takes room for both copies.
- A browser that's killed may lose the last minute. If your changes in two tabs are saved within a
  few milliseconds, one can be lost with no notice. Opening a link doesn't count as such a change.

### What must always hold

- Clearing idle cards never removes one that changes a cell in the test. The cards that remain are
  unchanged, in the same order, and still pass.
- Every lizard that's shared or accepted can be won within its own limits, and a link gives back
  exactly the lizard that was shared.
- Opening a link never loses or replaces another lizard, however many are opened at once.
- A medal stands only for a stack that passes that lizard as it is now, in whichever tab, and none
  is taken for good without the player's yes.
- Making, editing, receiving or deleting a lizard never changes another's drawing, cards or medal,
  and older saves load with nothing lost.

## What's proved

These hold for every stack and every dish, within the limits under *Where the proofs stop*. The
claims are in the files named here, which are in site/src/rules, apart from app.stet. Working out a
generation, tracing a square and finding a gap's reasons are proved never to panic. The rest is
proved to be right whenever it gives an answer. A *trial* is one run of the test. Its *stages* are
the growth and the healing of each cut, and a *frame* is one step on the timeline.

- **Pictures** (card.stet). A card matches exactly when the cell has its color and each of the eight
  neighbors is what the picture asks for there, or would be with a mirrored card upside down. Its
  daughters go where they're drawn, for each way up that it matches.
- **Generations and births** (growth.stet). Each square of a new generation is worked out from the
  old dish alone. A living cell does what its first matching card says. Only a matching card that
  recolors or kills can change it, and no cell appears without a living neighbor. The births that
  compete for a square are exactly those that its neighbors' first matching cards send there. If
  there are any, one wins, by the priority given above.
- **Stages** (stage.stet). A stage stops as soon as its next generation is one that it has shown, or
  else at generation 60. If its last generation would not change, it's *whole* when that fills the
  silhouette and has no other cells, and otherwise *misshapen*. It's *looping* exactly when an
  earlier generation would come next, and *out of time* in the one case that's left. A body that
  would be whole by generation 60 is always called whole, and one that's called looping or misshapen
  would never be whole, however long it ran.
- **Trials** (trial.stet). Each cut is made in the whole body that the last stage left, and removes
  just its own squares. A trial goes on until a stage fails, and passes exactly when the growth and
  the healing of every cut end whole.
- **Frames** (film.stet). A trial's generations are shown once each and in order, with each outcome
  on its stage's last frame. The win comes when the last wound is shown healed, and no sooner.
- **Traces** (lineage.stet). Every event in a square's trace happened in the frame that it names, by
  the card or the cut that it names. A birth names exactly the cards that sent a daughter there, as
  *What a square tells you* lists and orders them. No change is left out, from the cell's birth on,
  or from each ancestor's birth to its daughter's. The trace ends at a cell of the starting dish,
  whatever cuts lie between. It's empty only if nothing has lived in that square.
- **Gaps** (gap.stet, reason.stet). Every square of every frame can be explained. It has a stump
  exactly when a birth in its trace has a living cell in its parent's square, and the latest such
  birth is the one that's judged. The reason is the first of the four that's true of that frame. A
  picture that fails lists just the neighbors that differ, for just the ways up that draw the
  daughter. "Nothing stops it" is given exactly when that cell's card does send it. With no stump,
  the cards listed are just the neighbors' that draw a daughter there, or else the colors are just
  the neighbors'. A square that a daughter is sent to is never said to have no card or no neighbor.
- **Marks** (marks.stet). When a stage ends, just these are marked: cells outside the shape, gaps in
  it, and other squares that would change. So on a dish that holds the silhouette, a body has no
  marks exactly when it's whole. Until then, marks are just on empty squares where colors compete.
- **Idle cards** (idle.stet, stack.stet). A card is called idle exactly when it fits the definition
  above. Only idle cards are picked for removal, and all are if the stack passes without them. The
  others stay unchanged and in order. This holds a click at a time: the shorter stack is judged
  afresh, so a second click can remove a card that was at work before the first.
- **The nine's medals** (progress.stet). A record is set only by a passed trial of its level's
  silhouette and all its cuts, with allowed cards, and only to their number. Every such win that the
  page reports counts, and a longer stack never replaces a record. A level has a medal exactly when
  it has a record, and a star exactly when that's no longer than our solution.
- **The nine's saved cards** (progress.stet). An edit is saved unless the level's saved cards are no
  longer the ones that were edited, as when another tab has changed them. It changes nothing else in
  the save. An allowed stack is given back as it was saved. A stack that's put under *Earlier
  stacks* stays there for good, though the level's starting cards aren't put there.
- **Levels and stacks** (level.stet, stack.stet). A stack never has more cards than it's allowed, or
  a color or a mirror that it isn't. It takes any allowed cards, in order. Adding, rewriting,
  removing or moving a card does just that, and leaves the others alone. Each cut takes exactly the
  parts that are listed for its injury, and never the head or the trunk.
- **Drawings** (drawing.stet, design.stet). A drawing's dish has the size given above. Cropping a
  drawing moves all of it together, and loses nothing. If it fits the grid, the problems that are
  listed are just the rules that it breaks, and it's playable exactly when there are none.
- **Own lizards' medals** (lizard.stet, app.stet). After any series of edits and wins, a lizard has
  a medal exactly when the player's best stack is allowed and passes it as it is now, and a star
  exactly when that's no longer than its solution. Off the drawing board, a winning stack becomes
  the best exactly when it's the shortest yet. Leaving the drawing keeps a solution that still wins,
  and cards that are still allowed. Otherwise they move to *Earlier stacks*, which are kept as long
  as the lizard is. A lizard that isn't deleted loses its medal for good only when its best stack no
  longer wins and is given up, and the page gives one up only after a yes. Until then, leaving does
  nothing to it. A received lizard and its target never change.
- **Keeping lizards apart** (collection.stet, app.stet). Within one tab, adding, receiving, changing
  or deleting a lizard changes no other. Receiving the same lizard with the same solution again
  changes nothing, and any other is added with no cards and no win. Taking in the lizards from links
  keeps them all, and replaces none that was there. The page deletes only after a yes.
- **Links** (puzzle.stet, link.stet). A link that's written for a lizard reads back as exactly that
  lizard and its solution. A link that can be read is accepted exactly when its lizard is playable
  and its solution is allowed and passes.

## Where the proofs stop

- **At the page.** Three things aren't proved, but the page tests check them after each event: the
  frames are a trial of the cards on show and the open level, the stack has that level's limits, and
  its cards are the saved ones. It's only tested that the page reports each win and puts a swapped
  stack under *Earlier stacks*, and that an own lizard's solution gives its target, hint and link.
- **At turning a drawing into a puzzle.** Counting a body's pieces, placing its squares in the dish,
  and that cropping it for a link leaves the same dish, are only tested. What's proved about
  drawings, own lizards' medals and links relies on these.
- **At checks that run on every call.** That a shared or received lizard can be won is checked each
  time, by running its solution. So is that a stack still passes without the idle cards that are
  picked for removal. `record_win` compares the trial with the level, and ignores one that doesn't
  solve it. Asking for the fate, the mark or the explanation of a square off the dish, or about a
  frame that the film doesn't have, panics. So does asking for a stack's idle cards with another
  stack's trial. It's only tested that the page never asks.
- **At the save.** What's proved about saved cards, medals and lizards is about one change at a
  time. Writing a link's lizard to the browser and reading it back aren't proved. That links which
  are opened at once lose nothing is only tested: in real tabs (test/links_at_once.mjs), and by
  merging the saves of tabs that couldn't see each other. Records and best stacks are read back from
  the browser on trust, so an edited save can earn a medal or a star, though not a link.

## What's only tested

- **The nine.** Tests cover reading their drawings and cards, which parts each injury takes, and
  that each starts from just one cell, lists its colors by priority, and can be solved within its
  limits without touching the rim. The stars' targets came from a search, and at least two can be
  beaten: the chameleon and the thorny devil need only five cards (progress.tests).
- **Words and labels.** Tests cover the words for a verdict, a trace, a gap and a square's outlook,
  and which cards are highlighted or labeled for them. They check that the page explains the squares
  that are marked missing, and the order in which it lists their neighbors' cards.
- **Idle cards.** Tests check that one which stays is really needed, as the stack fails without it.
  They cover the labels, the button, its Undo, double clicks, and that your own cuts don't count.
- **Own lizards.** Tests cover painting, copying, and that the grid keeps still under a stroke, in
  seven windows. They check what the question about a medal says, that the yes is to that question,
  that a no keeps Undo, and that the longest link has under 1,500 characters after its `#`.
- **The right lizard.** Tests check that work on other lizards leaves the nine's save alone, that
  the page hands the right lizard to the rules above, also in a tab that has missed an edit, and
  that dialogs and menus close with their lizard.
- **The rest of the page.** Tests cover drawing, sharing, opening links, editing, where the editor
  draws each tile, playback, which squares a player's own cut takes, medals, saving, two tabs and a
  phone's layout. They read the cells, a trace's thread, all four marks and the picture with motion
  turned down from the canvas's pixels on the first level, and the stump's ring on the chameleon.
  The animations themselves were only looked at.

## The code

`stet prove` proves the claims, and `stet test --scripts` runs the tests, which need Chromium.
`stet release` writes the site to site/dist.

The code is in site/src, with each file's tests beside it. rules/ has the rules and the levels, with
no vars or views. canvas/ draws the dish, and views/ has the rest of the page. At the top, game.stet
says which lizard is open, and navigation.stet turns to another. desk.stet edits the cards,
workshop.stet the drawing, and playback.stet and inspection.stet follow the test. work.stet saves
through nine.stet or shelf.stet, and lifetime.stet closes a deleted lizard's dialogs.

The page uses Stet's look, icons, tabs, menus, dialog, tooltips, shortcuts, extra/sortable and
extra/undo. It leaves out toasts, since a verdict, a win or a refusal has to stay while it's true.
