# The Lizard That Regrows

A puzzle for the browser. You get one living cell, a silhouette and a short stack of rule cards.
Write cards that grow the cell into a lizard, and then watch the game snip off its tail and its legs
to see whether the same cards heal it. There are nine lizards, from a hatchling to a Komodo dragon.

It's written in Stet, whose pages are experimental. It has been tried only in Chromium.

    stet run --watch    # serves the page, and prints its address
    stet prove          # proves the claims
    stet test           # runs the tests, which need Node 22.15 or later and Chromium
    stet release        # writes the site to site/dist

## Questions for the owner

1. **Should a gap show why nothing grew there?** Its trace is that of the cell that was lost. So the
   tip of the chameleon's missing tail highlights every card but the one at fault, which shows only
   on the stump. It could trace the neighbors too.
2. **Should a trace name a second card that sent the same color?** It names only the winner, so
   removing that card can leave the wrong cell where it was.
3. **Does "stays unchanged" include the colors?** We say yes, so a perfect shape that flickers fails.
   So does one that needs over 60 generations.
4. **Should the stars be harder?** The hint's solution earns one, and so does an edited save. The
   chameleon and the thorny devil can be done with five cards (progress.tests), but six earn a star.
   Lowering a target would take away stars that have been earned.
5. **Should a damaged save be salvaged?** One unreadable card starts all nine levels afresh, with no
   notice. The old text stays in the browser, under `progress.unread`.
6. **Should saves outlast a browser that's killed?** It can lose the last minute. Stet's `:unsent`
   area wouldn't, but an older build couldn't find a save that had moved there.
7. **Should earlier stacks be deletable?** They're all kept. A stack of nine cards takes 2 KB of the
   browser's 5 MB.

## How to play

- **Add a card,** and click its squares. *When* is a cell among its eight neighbors. *Then* is what
  it does: divide, change color or die. The dish shows at once what the cards lead to.
- **Drag a card** by its handle to change the order. Ctrl+Z undoes any change to the cards, until
  you leave the level or another tab edits it.
- **Start over, or take a solution from the hint.** Your stack is kept under *Earlier stacks*.
- **Run the test** to watch the growth and the cuts, or step through them on the timeline.
- **Click any square,** or use the arrow keys on the dish, to see the cards that produced it, all
  the way back to the first cell. *Make a card from it* starts a card from what that cell sees.
- **Heal every wound** to win, and then take the scissors and cut wherever you like, by a click or
  by the arrow keys and Enter. A click on a marked square still shows its cards. A stack as short as
  our solution earns a star. Cards and medals are kept in the browser.

## The rules

1. All cells read the same old generation.
2. A cell obeys only its first matching card, even if that card does nothing.
3. A daughter is born only in a square that was empty. If births compete, the card nearer the top
   wins, and within one card green beats yellow, then blue, then pink. That order is shown above the
   stack.
4. A body counts as grown or healed only when it matches the silhouette cell for cell, and the next
   generation is exactly the same.
5. Each level limits the number of cards, the colors, and whether a card may be mirrored.

Where the brief is silent, we chose these:

- Colors don't count toward the shape, but a body whose colors keep changing isn't healed.
- One card may make several daughters, each of its own color. A mirrored card also applies upside
  down.
- Squares beyond the rim count as empty, and nothing is born there.
- Growth and each healing get 60 generations. Each cut is made in the body that the last one left.
- Every level is open from the start, and a solution taken from the hint earns its star too.

## What's proved

These hold for every stack and every dish. The claims are in site/src/rules, in the files named
here. Working out a generation and tracing a square are proved never to panic. The other claims are
about calls that return.

- **Pictures** (card.stet). A card matches exactly when the cell has its color and each of the eight
  neighbors is what the picture asks for there, or would be with a mirrored card upside down. Its
  daughters go where they're drawn, for each way up that it matches.
- **Generations** (growth.stet). Each square of a new generation is worked out from the old dish
  alone. A living cell does what its first matching card says. Only a matching card that recolors or
  kills can change it, and no cell appears without a living neighbor.
- **Births** (growth.stet). The births that compete for a square are exactly those that its
  neighbors' first matching cards send there. If there are any, one wins, in the order of rule 3.
- **Stages** (stage.stet). A stage stops as soon as its next generation is one that it has shown, or
  else at generation 60. If its last generation would not change, it's *whole* when that fills the
  silhouette and has no other cells, and otherwise *misshapen*. It's *looping* exactly when an
  earlier generation would come next, and *out of time* in the one case that's left. A body that
  would be whole by generation 60 is always called whole, and one that's called looping or misshapen
  would never be whole, however long it ran.
- **Trials** (trial.stet). Each cut is made in the whole body that the last stage left, and removes
  its own squares and no others. A trial goes on until a stage fails, and passes exactly when the
  growth and the healing of every cut end whole.
- **Frames** (film.stet). A trial's frames are all the generations of its stages, once each and in
  order, with each outcome on its stage's last frame. The win comes with the frame that shows the
  last wound healed, and no sooner.
- **Traces** (lineage.stet). Every event in a square's trace happened in the frame that it names, by
  the card or the cut that it names, and a birth lists just the rivals of other colors that it beat.
  No change is left out, from the cell's birth on, or from each ancestor's birth to its daughter's.
  The trace ends at a cell of the starting dish, whatever cuts lie between. It's empty only if
  nothing has lived in that square.
- **Marks** (marks.stet). When a stage ends, just these squares get a mark: cells outside the shape,
  gaps in it, and other squares that would change. So on a dish that holds the silhouette, a body has
  no marks exactly when it's whole. Until then, the marked squares are just the empty ones where
  births of different colors compete.
- **Medals** (progress.stet). A level's record is set only by a passed trial of its silhouette and
  all its cuts, with cards that it allows, and only to the number of those cards. Every such trial
  that's handed in counts, and none spoils the record of a shorter stack. A level has a medal exactly
  when it has a record, and a star exactly when that's no longer than our solution.
- **Saved cards** (progress.stet). A level's cards are saved exactly when it still has the ones that
  the page says were on show, and that changes nothing else in the save. An allowed stack is given
  back as it was saved. One that's set aside is kept for good, unless the level starts with it.
- **Levels and stacks** (level.stet, stack.stet). A stack never has more cards than it's allowed, or
  a color or a mirror that it isn't. It takes any cards that are allowed, in order. Adding, rewriting,
  removing or moving a card does just that, and leaves the others as they were. Each of a level's
  cuts takes all of the parts that are listed for its injury and nothing else, and never the head or
  the trunk.

## Where the proofs stop

- **At the page's vars.** That the frames on show are a trial of the cards on show and the open
  level, that the stack has that level's allowance, and that its cards are the saved ones, are three
  `tested claim`s. They're checked after each event in the page tests. That the page hands in a trial
  once it's won, and sets aside a stack that it swaps, is only tested.
- **At checks that run on every call.** `record_win` compares the trial with the level, and ignores
  one that doesn't solve it. Asking for the fate or the mark of a square off the dish, or for a trace
  from a frame that the film doesn't have, panics. It's only tested that the page never asks.
- **At the save.** Records are read back from the browser on trust, so editing them gives a medal.

## What's only tested

- Reading the levels' drawings and cards, which parts each injury takes, that each level starts from
  just one cell, and that it shows its colors in their order of priority.
- That each level can be solved within its limits, without touching the rim. The stars' targets
  came from a search, and at least two of them can be beaten.
- The words for a verdict, a trace and a square's outlook, which cards are highlighted for a trace,
  and which squares a player's own cut takes.
- All of the page: editing, where the editor draws each tile, playback, medals, saving, two tabs and
  a phone's layout. The cells, the thread of a trace and all four marks are read back from the
  canvas's pixels, on the first level, as is the picture after motion is turned down. The animations
  themselves were only looked at.

## The code

site/src/rules has the rules and the levels, with no vars or views. game.stet, playback.stet and
inspection.stet hold the state. canvas/ draws the dish, and views/ has the rest of the page.

The page uses Stet's look, icons, tabs, menus, dialog, tooltips, shortcuts, extra/sortable and
extra/undo. It leaves out toasts, because a verdict or a win has to stay for as long as it's true.
