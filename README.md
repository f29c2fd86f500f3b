# The Lizard That Regrows

A puzzle for the browser. You get one living cell, a silhouette and a short stack of rule cards.
Write cards that grow the cell into a lizard, and then watch the game snip off its tail and its legs
to see whether the same cards heal it. There are nine lizards, from a hatchling to a Komodo dragon.

It's written in Stet, whose pages are experimental. It has been tried only in Chromium.

    stet run --watch    # serves the page, and prints its address
    stet prove          # proves the claims
    stet test           # runs the tests, which need Node 22.15 or later and Chromium
    stet release        # writes the site to site/dist

## How to play

- **Add a card,** and click its squares. *When* is a cell among its eight neighbors. *Then* is what
  it does: divide, change color or die. The dish shows at once what the cards lead to.
- **Drag a card** by its handle to change the order. Ctrl+Z undoes any change to the cards.
- **Run the test** to watch the growth and the cuts, or step through them on the timeline.
- **Click any square,** or use the arrow keys on the dish, to see the cards that produced it, all
  the way back to the first cell. *Make a card from it* starts a card from what that cell sees.
- **Heal every wound** to win, and then take the scissors and cut wherever you like. A stack as
  short as the best that we know earns a star. Cards and medals are kept in the browser.

## The rules

1. All cells read the same old generation.
2. A cell obeys only its first matching card, even if that card does nothing.
3. A daughter is born only in a square that was empty. If births compete, the higher card wins, and
   within one card green beats yellow, then blue, then pink. That order is shown above the stack.
4. A body counts as grown or healed only when it matches the silhouette cell for cell, and the next
   generation is exactly the same.
5. Each level limits the number of cards, the colors, and whether a card may be mirrored.

Where the brief is silent, we chose these:

- Colors don't count toward the shape, but a body whose colors keep changing isn't healed.
- One card may make several daughters, each of its own color. A mirrored card also applies upside
  down.
- Squares beyond the rim count as empty, and nothing is born there.
- Growth and each healing get 60 generations. Each cut is made in the body that the last one left.
- Every level is open from the start, and a solution taken from the hint earns its star too.

## What's proved

These hold for every stack and every dish. The claims are in site/src/rules, and are about calls
that return, so they don't rule out a panic.

- Each square of a new generation is worked out from the old dish alone.
- A living cell does what its first matching card says. Only a matching card that recolors or kills
  can change it, and no cell appears without a living neighbor.
- The births that compete for a square are exactly those that its neighbors' first matching cards
  send there. If there are any, one of them wins, and none outranks it.
- A stage is called whole exactly when its last generation fills the silhouette, has no other cells
  and would not change. A trial passes exactly when the growth and the healing of every cut end so.
  A cut removes its own squares and no others.
- The card that's named for a single birth, change of color or death is the one that was obeyed.
- A stack never has more cards than its level allows, and moving a card loses none.
- A later win never spoils the record of a shorter stack.

## What's only tested

- Whether a picture matches, and where a card's daughters go, mirrored or not. The proofs above take
  those as given. They're checked by examples, and against a separate model on generated stacks.
- Which colors and mirrors a level permits. It's proved that a stack holds only cards that pass
  that check.
- Following single changes back to the first cell, the marks on wrong squares, and which squares
  each cut takes.
- That each level can be solved within its limits, without touching the rim. The stars' targets
  came from a search, and aren't known to be the least possible.
- All of the page: editing, playback, medals, saving, two tabs, a phone's layout, and the cells and
  missing squares that the canvas shows. The animations and the other marks were only looked at.

## The code

site/src/rules has the rules and the levels, with no vars or views. game.stet, playback.stet and
inspection.stet hold the state. canvas/ draws the dish, and views/ has the rest of the page.

The page uses Stet's look, icons, tabs, menus, dialog, tooltips, shortcuts, extra/sortable and
extra/undo. It leaves out toasts, because a verdict or a win has to stay for as long as it's true.
