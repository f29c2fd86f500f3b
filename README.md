# The Lizard That Regrows

A puzzle for the browser. You get one living cell, a silhouette and a short stack of rule cards.
Write cards that grow the cell into a lizard, and then watch the game snip off its tail and its legs
to see whether the same cards heal it. There are nine lizards, from a hatchling to a Komodo dragon,
and you can draw your own and send them to friends.

It's written in Stet, whose pages are experimental. It has been tried only in Chromium.

    stet run --watch    # serves the page, and prints its address
    stet prove          # proves the claims
    stet test --scripts # runs the tests, which need Node 22.15 or later and Chromium
    stet release        # writes the site to site/dist

## How to play

- **Add a card,** and click its squares. *When* is a cell among its eight neighbors. *Then* is what
  it does: divide, change color or die. The dish shows at once what the cards lead to.
- **Drag a card** by its handle to change the order. Ctrl+Z undoes any change to the cards, until
  you leave the level, press *Edit* or reload, or another tab edits it.
- **Start over, or take a solution from the hint.** Your stack is kept under *Earlier stacks*.
- **Run the test** to watch the growth and the cuts, or step through them on the timeline.
- **Click any square,** or use the arrow keys on the dish, to see the cards that produced it, all
  the way back to the first cell. *Make a card from it* starts a card from what that cell sees. A
  missing square also says why nothing grows there.
- **Heal every wound** to win, and then take the scissors and cut wherever you like, by a click or
  by the arrow keys and Enter. A click on a marked square still shows its cards. A stack as short as
  our solution earns a star. Cards and medals are kept in the browser.
- **Clear out idle cards** after a win, with the button beside *It regrows!*
- **Draw a lizard,** from a blank or from a *Copy* of any other. Solve it, and *Share* gives a link.

## The rules

1. All cells read the same old generation.
2. A cell obeys only its first matching card, even if that card does nothing.
3. A daughter is born only in a square that was empty. If births compete, the card nearer the top
   wins, and within one card green beats yellow, then blue, then pink. That order is shown above the
   stack.
4. A body counts as grown or healed only when it matches the silhouette cell for cell, and the next
   generation is exactly the same.
5. Each level limits the number of cards, the colors, and whether a card may be mirrored.

Where the brief is silent, we chose these:

- Colors don't count toward the shape, but a body whose colors keep changing isn't healed.
- One card may make several daughters, each of its own color. A mirrored card also applies upside
  down.
- Squares beyond the rim count as empty, and nothing is born there.
- Growth and each healing get 60 generations, and a body that needs more fails. Each cut is made in
  the body that the last one left.
- Every level is open from the start, and a solution taken from the hint earns its star too. The
  stars' targets stay as they are, even where a shorter stack is known.
- With no cards, the dish shows the silhouette and the first cell, with no marks and no failure.

### What a square tells you

A birth names every card that sent a daughter to that square in that generation: the winner, the
rivals of other colors that it beat, and the other cards that sent its own color, once each and in
stack order. Those last are highlighted along with the winner. The thread follows the winner's parent.
A birth that's coming next is worded in the same way.

A square that's marked missing also has an explanation, above its history. Its *stump* is found by
following the trace's births back, to the first whose parent's square holds a living cell now. The
stump is ringed on the dish, and the card of that birth is named, with the first of these that's true:

1. The stump isn't that card's color. The card that gave it its color is named: the one that last
   recolored it, or else the one that won its birth.
2. The picture doesn't match. Each neighbor that differs is named as it lies on the dish, with what's
   wanted and what's there. A mirrored card is judged only the ways up that would send this daughter,
   which we take to mean that color to that square. If both would and both fail, both are given.
3. The cell obeys a card nearer the top, which is named.
4. Nothing stops it, and it sends that daughter in the next generation. A rival may still beat it.

With no stump, each living neighbor's cards that draw a daughter of any color in the square are
listed in stack order, with reason 2, 3 or 4. If no neighbor has such a card, their colors are named,
and if no neighbor is alive, it says so. In the stack, the cards that an explanation names are labeled
*Explains the gap*, in place of *Led to this square*. Where a stump is explained, the page doesn't
also say that no cell is next to the square.

### Idle cards

A card is *idle* if it changes no cell in the whole test, growth and every healing included: it wins
no birth, gives no cell a different color, and kills none. The player's own cuts don't count.

1. While the win is on show, each idle card is labeled, unless a clicked square has labeled it. One
   button says how many it will remove, and removes them. With none to remove, there's no button.
2. The cards that remain are saved as the player's stack. The win stays on show, and counts at once
   for them, like any other win: for the star, and for a maker's solution.
3. One Undo brings the cards back in their places, and takes away no medal or record. Nothing goes to
   *Earlier stacks*, and nothing is removed without the click.
4. A double click counts as one click, here and on any other button that removes something. The
   button may come back for the shorter stack, and then takes a separate click.

These must always hold:

- The button never removes a card that changes a cell in the test.
- The cards that remain are unchanged, in the same order, and still pass the test.

An idle card that the win needs stays. A cell obeys only its first matching card, so a card that does
nothing can still keep a cell from a lower one. On a row of four, "green makes blue on both sides",
"blue with blue on its right stays blue" and "blue makes blue on its left" win. The second is idle,
but without it the tail grows too long.

- If the stack passes without all of its idle cards, they all go, even if the body then grows in
  another way. The shorter stack may then have idle cards of its own.
- Otherwise they're tried one at a time, from the bottom up, until no other can go without losing the
  win. Those that stay are labeled *Idle, but needed*, and the button doesn't count them. They stay
  even where several of them could go together.

### Your own lizards

A lizard is drawn on a grid 14 wide and 7 high. Its dish is the smallest rectangle around the drawing
and the first cell, plus a border of one square. It has a name of 1 to 30 characters, a limit of 1 to
14 cards, colors that include green, mirroring or none, and one to five cuts. A copy takes the
drawing, the limits, the cuts and the cards on show, but no medal or solution.

1. It's playable when it has a trunk, the body is one piece (diagonals join), the first cell is on
   the trunk or outside the body, and every cut takes a square. Otherwise it's a draft, and the page
   lists all that's wrong.
2. The maker's shortest winning stack is its solution, and its star's target.
3. Leaving the drawing tests the solution again. Unless it's still allowed and passes, the medal goes
   and the stack moves to *Earlier stacks*. So do cards on show that the new limits forbid, leaving
   none. A forbidden stack stays listed, but can't be brought back until it's allowed. If the medal
   would go, the page asks first, by any control and in any tab, and a no changes nothing. Opening a
   link or reloading leaves the drawing to be finished later.
4. A lizard with a solution can be shared, by a link of under 2,000 characters that holds both.
5. Opening a link tests its solution, and adds the lizard with no cards or medal. The same lizard
   with the same solution is added only once, even by two tabs at once, and each tab shows the lizard
   of its own link. A link that's unreadable, breaks a rule or has a failing solution is refused, and
   changes nothing.
6. A received lizard can be copied and passed on, but not edited, and its target never changes.
7. Deleting a made or received lizard asks first. The nine can't be edited or deleted.
8. A dialog or a menu about a lizard closes when that lizard is deleted, and never shows or acts on
   another.

These must always hold:

- Every lizard that's shared or accepted can be won within its own limits, and a link gives back
  exactly the lizard that was shared.
- Opening a link never loses or replaces another lizard, however many are opened at once.
- A medal stands only for a stack that passes that lizard as it is now, in whichever tab.
- No medal is taken for good without the player's yes.
- Making, editing, receiving or deleting a lizard never changes another's drawing, cards or medal,
  and older saves load with nothing lost.

Where the ticket is silent, we chose these:

- A blank starts with the first cell in the middle, the widest limits and one cut, the tail. The
  first cell can be moved, but not erased.
- The grid keeps still from a stroke's press to its release, and a wheel over it doesn't scroll. It
  and the preview follow the stroke, and the list of what's wrong catches up at the release.
- A name's characters are Unicode code points, so some emoji count as several. While the field is
  empty or too long, the lizard keeps the name that it had.
- Each change to a drawing is saved at once, and a reload comes back to it. Until the drawing is left,
  other tabs show it too, and its medal shows only while the solution passes. Undo covers all but the
  name, until you leave the drawing or another tab changes it.
- *Edit* ends Undo for the cards, and a reload ends every Undo.
- Nothing passes a draft, so leaving a lizard as a draft costs its medal.
- The question about a medal closes, as a no, if it's settled meanwhile, as by an Undo in another
  tab.
- Of two winning stacks of one length, the first stays the solution, so the link stays the same.
- Where a lizard lies on the grid is no part of its link.
- A maker who opens their own link gets a received lizard, as a friend would. The nine have
  solutions, so they can be shared too.

### Limits of the save

- A damaged save isn't salvaged. One unreadable card starts all nine levels afresh, with no notice.
  The old text stays in the browser, under `progress.unread`.
- A browser that's killed may lose the last minute.
- An edited save can earn a medal or a star.
- Made and received lizards are saved apart from the nine, under `lizards`. Damage there hides all
  that it holds in the same way, but leaves the nine alone. A solved one of 14 cards takes 7 KB, or 9
  KB if it came by a link.
- A link's lizard waits under a key of its own, which starts with `arrival/`, until the player next
  changes any made or received lizard. Moving it to `lizards` briefly takes room for both copies.
- If the player's own changes in two tabs are saved within a few milliseconds, one can be lost, with
  no notice. Opening a link doesn't count as one of those.
- Earlier stacks are all kept, and can't be deleted. One of nine cards takes 2 KB of the browser's 5
  MB.

## What's proved

These hold for every stack and every dish, within the limits under *Where the proofs stop*. The claims
are in the files named here, which are in site/src/rules, apart from app.stet. Working out a
generation, tracing a square and finding a gap's reasons are proved never to panic. The rest is proved
to be right whenever it gives an answer.

A *trial* is one run of the test. Its *stages* are the growth and the healing of each cut, and a
*frame* is one step on the timeline.

- **Pictures** (card.stet). A card matches exactly when the cell has its color and each of the eight
  neighbors is what the picture asks for there, or would be with a mirrored card upside down. Its
  daughters go where they're drawn, for each way up that it matches.
- **Generations** (growth.stet). Each square of a new generation is worked out from the old dish
  alone. A living cell does what its first matching card says. Only a matching card that recolors or
  kills can change it, and no cell appears without a living neighbor.
- **Births** (growth.stet). The births that compete for a square are exactly those that its
  neighbors' first matching cards send there. If there are any, one wins, in the order of rule 3.
- **Stages** (stage.stet). A stage stops as soon as its next generation is one that it has shown, or
  else at generation 60. If its last generation would not change, it's *whole* when that fills the
  silhouette and has no other cells, and otherwise *misshapen*. It's *looping* exactly when an
  earlier generation would come next, and *out of time* in the one case that's left. A body that
  would be whole by generation 60 is always called whole, and one that's called looping or misshapen
  would never be whole, however long it ran.
- **Trials** (trial.stet). Each cut is made in the whole body that the last stage left, and removes
  its own squares and no others. A trial goes on until a stage fails, and passes exactly when the
  growth and the healing of every cut end whole.
- **Frames** (film.stet). A trial's frames are all the generations of its stages, once each and in
  order, with each outcome on its stage's last frame. The win comes with the frame that shows the
  last wound healed, and no sooner.
- **Traces** (lineage.stet). Every event in a square's trace happened in the frame that it names, by
  the card or the cut that it names. A birth names exactly the cards that sent a daughter there: the
  winner, the rivals of other colors, and the other cards that sent its color, which come once each
  and in stack order. No change is left out, from the cell's birth on, or from each ancestor's birth
  to its daughter's. The trace ends at a cell of the starting dish, whatever cuts lie between. It's
  empty only if nothing has lived in that square.
- **Gaps** (gap.stet, reason.stet). Every square of every frame can be explained. It has a stump
  exactly when a birth in its trace has a living cell in its parent's square, and the latest such
  birth is the one that's judged. The reason is the first of the four that's true of that frame. A
  picture that fails lists just the neighbors that differ, for just the ways up that draw the
  daughter. "Nothing stops it" is given exactly when that cell's card does send it. With no stump,
  the cards listed are just the neighbors' that draw a daughter there, or else the colors are just
  the neighbors'. A square that a daughter is sent to is never said to have no card or no neighbor.
- **Marks** (marks.stet). When a stage ends, just these squares get a mark: cells outside the shape,
  gaps in it, and other squares that would change. So on a dish that holds the silhouette, a body has
  no marks exactly when it's whole. Until then, the marked squares are just the empty ones where
  births of different colors compete.
- **Idle cards** (idle.stet, stack.stet). A card is called idle exactly when it wins no birth, gives
  no cell a different color and kills none, in any generation of any stage of the trial. Only idle
  cards are picked for removal, and all of them are if the stack passes without them. Removing them
  leaves the others unchanged and in order. This holds a click at a time: the shorter stack is judged
  afresh, so a second click can remove a card that was at work before the first.
- **The nine's medals** (progress.stet). A level's record is set only by a passed trial of its
  silhouette and all its cuts, with cards that it allows, and only to the number of those cards.
  Every such win that the page reports counts, and a longer stack never replaces a shorter one's
  record. A level has a medal exactly when it has a record, and a star exactly when that's no longer
  than our solution.
- **The nine's saved cards** (progress.stet). An edit is saved unless the level's saved cards are no
  longer the ones that were edited, as when another tab has changed them. It changes nothing else in
  the save. An allowed stack is given back as it was saved. A stack that's put under *Earlier stacks*
  stays there for good, though the level's starting cards aren't put there.
- **Levels and stacks** (level.stet, stack.stet). A stack never has more cards than it's allowed, or
  a color or a mirror that it isn't. It takes any cards that are allowed, in order. Adding, rewriting,
  removing or moving a card does just that, and leaves the others as they were. Each of a level's
  cuts takes all of the parts that are listed for its injury and nothing else, and never the head or
  the trunk.
- **Drawings** (drawing.stet, design.stet). A drawing's dish is as large as the smallest rectangle
  around the body and the first cell, plus the border. Cropping a drawing moves all of it together,
  and loses nothing. If it fits the grid, the problems that are listed are just the rules that it
  breaks, and it's playable exactly when there are none.
- **Own lizards' medals** (lizard.stet, app.stet). After any series of edits and wins, a lizard has a
  medal exactly when the player's best stack is allowed and passes it as it is now, and a star
  exactly when that's no longer than its solution. Off the drawing board, a winning stack becomes the
  best exactly when it's the shortest yet. Leaving the drawing keeps a solution that still wins, and
  cards that are still allowed. Otherwise they move to *Earlier stacks*, which are kept as long as
  the lizard is. A lizard that isn't deleted loses its medal for good only when its best stack no
  longer wins and is given up, and the page gives one up only after a yes. Until then, leaving does
  nothing to it. A received lizard and its target never change.
- **Keeping lizards apart** (collection.stet, app.stet). Within one tab, adding, receiving, changing
  or deleting a lizard changes no other. Receiving the same lizard with the same solution again
  changes nothing, and any other is added with no cards and no win. Taking in the lizards that have
  arrived by links keeps them all, and replaces none that was there. The page deletes only after a
  yes.
- **Links** (puzzle.stet, link.stet). A link that's written for a lizard reads back as exactly that
  lizard and its solution. A link that can be read is accepted exactly when its lizard is playable
  and its solution is allowed and passes.

## Where the proofs stop

- **At the page.** Three things aren't proved, but are checked after each event in the page tests:
  the frames on show are a trial of the cards on show and the open level, the stack has that level's
  limits, and its cards are the saved ones. It's only tested that the page reports each win, that it
  puts a swapped stack under *Earlier stacks*, and that an own lizard's target, hint and link come
  from its solution.
- **At turning a drawing into a puzzle.** Counting a body's pieces, placing its squares in the dish,
  and that cropping it for a link leaves the same dish, are only tested. What's proved about drawings,
  own lizards' medals and links relies on these.
- **At checks that run on every call.** That a shared or received lizard can be won is checked each
  time, by running its solution. So is that a stack still passes without the idle cards that are
  picked for removal. `record_win` compares the trial with the level, and ignores one that doesn't
  solve it. Asking for the fate, the mark or the explanation of a square off the dish, or about a
  frame that the film doesn't have, panics. So does asking for a stack's idle cards with another
  stack's trial. It's only tested that the page never asks.
- **At the save.** What's proved about saved cards, medals and lizards is about one change at a time.
  Writing a link's lizard to the browser and reading it back aren't proved. That links which are
  opened at once lose nothing is only tested: in real tabs (test/links_at_once.mjs), and by merging
  the saves of tabs that couldn't see each other. Records and best stacks are read back from the
  browser on trust, so editing them gives a medal, though not a link.

## What's only tested

- Reading the levels' drawings and cards, which parts each injury takes, that each level starts from
  just one cell, and that it shows its colors in their order of priority.
- That each level can be solved within its limits, without touching the rim. The stars' targets
  came from a search, and at least two can be beaten: the chameleon and the thorny devil need only
  five cards (progress.tests).
- The words for a verdict, a trace, a gap and a square's outlook, which cards are highlighted or
  labeled for them, and which squares a player's own cut takes.
- That an idle card which stays is really needed: the stack that's left fails if that one goes too.
  The idle labels, the button, its Undo, double clicks, and that the page leaves the player's own
  cuts out of it.
- That the page explains the squares that are marked missing, and the order in which it lists their
  neighbors' cards. The stump's ring is read back from the canvas's pixels, on the chameleon.
- What the question about a medal says, that the yes is to that question, and that a no keeps Undo.
- Painting and copying a drawing, and that the grid keeps still under a stroke, in seven windows.
  That the longest link has under 1,500 characters after its `#`.
- That the page leaves the nine's save alone as it works on other lizards, and that it hands the
  right lizard to the rules above, also in a tab that has missed an edit. That dialogs and menus close
  with their lizard.
- All of the page: drawing, sharing, opening links, editing, where the editor draws each tile,
  playback, medals, saving, two tabs and a phone's layout. The cells, the thread of a trace and all
  four marks are read back from the canvas's pixels, on the first level, as is the picture after
  motion is turned down. The animations themselves were only looked at.

## The code

site/src/rules has the rules and the levels, with no vars or views. game.stet, playback.stet,
inspection.stet and workshop.stet hold the state, and shelf.stet saves the player's own lizards.
canvas/ draws the dish, and views/ has the rest of the page.

The page uses Stet's look, icons, tabs, menus, dialog, tooltips, shortcuts, extra/sortable and
extra/undo. It leaves out toasts, because a verdict, a win or a refused link has to stay for as long
as it's true.
