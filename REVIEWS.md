# Reviews

## 2027-01-08, at a86a448

### What was tried

All of it was in the built page, in Chromium.

- 150 random winning lizards, against a model of the rules that was written for this review. The
  frame counts, idle labels, cleared stacks and saved solutions all agreed, as did 30 of their links,
  and the verdicts and clicked squares of 47 stacks that fail.
- Each of the nine, won, shared, received and won again. Clearing idle cards by mouse and keyboard,
  with Undo, at 1280 by 720 and at two phone sizes.
- Odd names, links that were cut short or had a wrong letter, and deleting a lizard and getting it
  back by its link.
- Undo during a drag and during a stroke, a stroke that ends off the grid, and full storage, which
  gives a notice.
- 4,300 random steps in pairs of tabs, with no panic and no unearned medal on an own lizard.
- Full stacks with a needed idle card, on bodies of up to 69 cells with five cuts. The labels took
  at most 0.14 s.

### Bugs

**1. Opening two links at once loses one of the lizards, and its tab shows the other.**

- *Input.* Make and solve two lizards, Newt and Eft, and share each. In a browser that has neither,
  open both links together, each in its own tab, as `chromium LINK1 LINK2` does.
- *Right answer.* Both are added, and each tab shows the lizard of its link. README.md says that
  opening a link adds the lizard, that a link gives back exactly the lizard that was shared, and that
  receiving one never changes another.
- *What happened.* Both tabs show Eft, or both show Newt, and only that one is saved. There's no
  notice. The link has already left the address bar, so a reload doesn't bring the other back, and the
  player has to find the link again.
- *How often.* In 5 of 6 starts of the browser with both links, and in 10 of 10 tries with two tabs
  opened together in a running browser. Four links at once lost one to three lizards, in 8 of 8
  tries. With 50 ms or more between two links, none was lost in 40 tries.

### For the owner to decide

Each of these was seen, and could hurt a player. README.md allows or hints at them all. The Newt and
cards A and B are those of TICKET.md, with a higher card limit where it's needed.

1. **Should one damaged lizard hide all the others?** One wrong letter in the save of two own lizards
   hid both, and one in a card of the nine took all nine medals. Neither gave a notice. I found no way
   for the page to write such a save.
2. **Should a double click be able to remove a card that worked in the test that was won?** Win the
   Newt with "green with blue on its right makes yellow on its left", A, B, "blue with green on its
   left stays blue" and "blue becomes pink". Only card 4 is idle, and card 1 heals the tail. Without
   card 4, card 1 is idle, and the button is back in the same place. So a double click on "Remove 1
   idle card" removes both, and one Undo brings back only card 1. The stack still wins.
3. **Should Edit end Undo for the cards?** Remove idle cards from a lizard that you made, and press
   Edit and then Play it, with no change. Undo is disabled, and the cards aren't in Earlier stacks, so
   they're gone. README.md says that Undo lasts "until you leave the level". A reload on the drawing
   board likewise ends Undo for the drawing, which has already been saved.
4. **Should a second tab be able to cost a drawing its medal?** Edit a solved Newt and lengthen its
   head. Open the game in another tab, which shows the same board and warning, and pick Gecko there.
   In the first tab, Undo and Play it now give the original Newt as "Not solved yet". It has to be won
   again before it can be shared. Pressing Copy on the changed drawing also costs the original its
   medal.
5. **Should the button leave idle cards that the win needs?** The ticket has it remove them all. This
   is README.md's open question, and its example behaves as it says. "Idle, but needed" can also be
   shown on cards that could go together. On a row of six (tip, tail, three of trunk with the first
   cell in their middle, head) whose tail is cut, cards 1 to 3 of the stack below have that label, and
   there's no button. It still wins without cards 1 and 3. The notation is notation.stet's.

       ???/?GY/??? divide .../.../...
       ???/?Y*/??? become Y
       ???/PG?/??? divide .../.../...
       ???/PP?/??? divide .../P.Y/...
       ???/GG?/??? become P
       ???/?G*/??? divide .../B../...
       ???/?BG/??? divide .../Y../...
       ???/?G_/??? divide .../G.Y/...
       ???/?Y?/??? become G
