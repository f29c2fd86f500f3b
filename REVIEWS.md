# Reviews

The bugs below have been fixed, and the owner has settled the questions. README.md has today's rules.

## 2027-01-08, at a86a448

### What was tried

All of it was in the built page, in Chromium.

- 150 random winning lizards, against a model of the rules that was written for this review. The
  frame counts, idle labels, cleared stacks and saved solutions all agreed, as did 30 of their links,
  and the verdicts and clicked squares of 47 stacks that fail.
- Each of the nine, won, shared, received and won again. Clearing idle cards by mouse and keyboard,
  with Undo, at 1280 by 720 and at two phone sizes.
- Odd names, links that were cut short or had a wrong letter, and deleting a lizard and getting it
  back by its link.
- Undo during a drag and during a stroke, a stroke that ends off the grid, and full storage, which
  gives a notice.
- 4,300 random steps in pairs of tabs, with no panic and no unearned medal on an own lizard.
- Full stacks with a needed idle card, on bodies of up to 69 cells with five cuts. The labels took
  at most 0.14 s.

### Bugs

**1. Opening two links at once loses one of the lizards, and its tab shows the other.**

- *Input.* Make and solve two lizards, Newt and Eft, and share each. In a browser that has neither,
  open both links together, each in its own tab, as `chromium LINK1 LINK2` does.
- *Right answer.* Both are added, and each tab shows the lizard of its link. README.md says that
  opening a link adds the lizard, that a link gives back exactly the lizard that was shared, and that
  receiving one never changes another.
- *What happened.* Both tabs show Eft, or both show Newt, and only that one is saved. There's no
  notice. The link has already left the address bar, so a reload doesn't bring the other back, and the
  player has to find the link again.
- *How often.* In 5 of 6 starts of the browser with both links, and in 10 of 10 tries with two tabs
  opened together in a running browser. Four links at once lost one to three lizards, in 8 of 8
  tries. With 50 ms or more between two links, none was lost in 40 tries.

### For the owner to decide

Each of these was seen, and could hurt a player. README.md allows or hints at them all. The Newt and
cards A and B are those of TICKET.md, with a higher card limit where it's needed.

1. **Should one damaged lizard hide all the others?** One wrong letter in the save of two own lizards
   hid both, and one in a card of the nine took all nine medals. Neither gave a notice. I found no way
   for the page to write such a save.
2. **Should a double click be able to remove a card that worked in the test that was won?** Win the
   Newt with "green with blue on its right makes yellow on its left", A, B, "blue with green on its
   left stays blue" and "blue becomes pink". Only card 4 is idle, and card 1 heals the tail. Without
   card 4, card 1 is idle, and the button is back in the same place. So a double click on "Remove 1
   idle card" removes both, and one Undo brings back only card 1. The stack still wins.
3. **Should Edit end Undo for the cards?** Remove idle cards from a lizard that you made, and press
   Edit and then Play it, with no change. Undo is disabled, and the cards aren't in Earlier stacks, so
   they're gone. README.md says that Undo lasts "until you leave the level". A reload on the drawing
   board likewise ends Undo for the drawing, which has already been saved.
4. **Should a second tab be able to cost a drawing its medal?** Edit a solved Newt and lengthen its
   head. Open the game in another tab, which shows the same board and warning, and pick Gecko there.
   In the first tab, Undo and Play it now give the original Newt as "Not solved yet". It has to be won
   again before it can be shared. Pressing Copy on the changed drawing also costs the original its
   medal.
5. **Should the button leave idle cards that the win needs?** The ticket has it remove them all. This
   is README.md's open question, and its example behaves as it says. "Idle, but needed" can also be
   shown on cards that could go together. On a row of six (tip, tail, three of trunk with the first
   cell in their middle, head) whose tail is cut, cards 1 to 3 of the stack below have that label, and
   there's no button. It still wins without cards 1 and 3. The notation is notation.stet's.

       ???/?GY/??? divide .../.../...
       ???/?Y*/??? become Y
       ???/PG?/??? divide .../.../...
       ???/PP?/??? divide .../P.Y/...
       ???/GG?/??? become P
       ???/?G*/??? divide .../B../...
       ???/?BG/??? divide .../Y../...
       ???/?G_/??? divide .../G.Y/...
       ???/?Y?/??? become G

## 2027-01-08, at 5ba709b

The code is as it was for the review above, so its bug and its questions stand. This one looked
elsewhere.

### What was tried

All of it was in the built page, in Chromium. Touch was emulated, and there was no screen reader.

- Drawing by finger and mouse in windows of many sizes, at the top of the page and scrolled down.
  Dragging a card by finger, a menu of 60 earlier stacks, phones on their sides, and 320 by 256.
- 4,800 random steps on copies of the nine, 1,000 of them by touch, with the scissors and the
  inspector among them. After each, the tiles and the form agreed with the save. The timeline, the
  win and the saved solution agreed with a model of the rules that was written for this review.
- Back to a page that the browser had kept, and a frozen tab, after another tab's edit. A card held by
  the keyboard while another tab shortens the stack. Storage that's blocked, or full and then freed.
- Ctrl+Z with the focus in various places, and with a Russian layout. A name typed through an input
  method, and names with a byte order mark, a NUL or half an emoji, through a reload and a link.
- 1,900 links with a byte changed or dropped, or a huge number put in, and four of 400 KB. None gave
  a panic or took over 0.3 s. Links with a query, an escaped `=` or a line break opened as they should.
- 300 lizards that each fill the grid. The page loaded in 1.3 s, and an edit took under 0.5 s.

### Bugs

**1. When the page is scrolled to its end, the grid moves during a stroke, and the wrong squares are
painted.**

- *Input.* On a phone of 390 by 844, press Draw, and scroll to the end of the page, where the grid,
  the preview and the form are all in view. With the trunk's brush, which is already chosen, drag a
  finger straight along the middle of row 4, from column 5 to column 10.
- *Right answer.* Those six squares are painted, and no others. Rows 3 and 4 should be as on the left,
  where `O` is the first cell. That's what the same stroke gives at the top of the page.
- *What happened.* The grid dropped 19 pixels under the finger as it landed, and a square is 26. The
  stroke was painted and saved as on the right: five of the six squares were missed, and six that the
  finger wasn't aimed at were painted.

      ..............      ....######....
      ....###O##....      ....#..O......

- *How often.* In 6 of 6 tries at that size. It also happened at 412 by 915, and with a mouse at 1024
  by 690, 1024 by 600 and 960 by 700. At 1024 by 690, one click just above a square's middle, with a
  slip of one pixel, painted two squares. It didn't happen at the top of the page, or in windows 1180
  or more wide.
- *Harm.* It's small. The wrong squares can be seen, and one Undo takes them back.

### For the owner to decide

1. **Should a maker on a phone be able to lose a medal without seeing the warning?** In a window of
   390 by 664 or 375 by 553, edit a solved Newt (TICKET.md), and paint one more square of head. "Play
   it" and the painted square are in view, but "Your solution no longer wins it" is over 100 pixels
   below the window. "Play it" then takes the medal and the solution without asking, and Undo is
   disabled on going back to Edit. README.md allows this, and keeps the stack under Earlier stacks,
   but the old drawing has to be put back from memory. At 390 by 844 the warning is in view.
