# Reviews

## January 8, 2027, at c92d826

Three small bugs were found. None gives a wrong position, par or record.

### What was tried

All of it was on the release build, in Chromium.

- 90 random crossings as links, beside a model of the rules that was written apart from the program. The 83 that can be crossed took 3,652 random keys, half of them in trials. Dunes, water, hints, par, ways and the record after Keep all agreed, and no trial's play changed what was saved.
- 56 cut or changed links, forged ones with huge numbers or no stages, and odd titles.
- Two tabs, storage that's full or denied, being offline, and a link that comes during a trial or a question.
- Double clicks and taps on Try it, Keep and Leave, and a drag that ends off the picture.
- 21 window sizes from 320 by 320 up, with a title of 40 letters, and copies of a week's Mirages round February 29, 2028.

### Bugs, worst first

**1. The workshop's Undo can take back two edits at once, or not be offered.**

- Input: Start a blank draft, and press 5, which heaps a dune at (1, 7). In the title, select the last letter, "g", and type "gs". Press Undo once.
- Right answer: The title is "A New Crossing" again, and the dune stays. README.md says that edits can be undone, and these are two.
- What it did: The dune went as well, and there's no Redo. It also happens when an input method takes up the title's last word to add a letter (emulated, and not on a real phone). And on a fresh copy of The First Knot, pasting the same title over itself and typing "xy" leaves Undo disabled.

**2. A reload can open another crossing than the one that was last chosen.**

- Input: In one tab, blow east on The First Knot. In a second, choose The Last Wind from the list. In the first, choose The First Knot from the list, and reload.
- Right answer: The First Knot, with 1 wind used. README.md says "A reload opens the crossing that was last played or chosen in any tab".
- What it did: It opened The Last Wind.

**3. In a trial on a small phone held sideways, the top bar hides why the journey was lost.**

- Input: At 568 by 320, try a draft of The Salt Road, and blow east, south, west.
- Right answer: The card says "The waterskins are dry", as it does on the kept crossing in the same window. README.md supports windows from 320 by 320 up, and says that a trial plays exactly as the kept crossing does.
- What it did: The bar covers the upper half of those words, or two thirds without a touch screen. The card's buttons are clear of it, and so are the words at 667 by 375.

### For the owner to decide

These follow README.md, or it's silent on them. Each was seen, and each can cost a player something without warning.

- **A tab that's behind overwrites a longer journey.** With The Last Wind open in two tabs, blow five winds in one, and then east in the other. After a reload it has 1 wind used. Should a tab catch up when it's returned to?
- **A reload forgets a trial's stars, though the draft looks just the same.** Cross a trial at par, go back, reload and keep it: it has no stars. The ticket asks for this, and How to play says so, but the arrival's card shows the stars with no word that they're unsaved.
- **One slip and a reload lose a draft's road.** The workshop opens with the Road tool in hand, so a click on the road's start takes up all the rest, and its camps. That's saved at once, and Undo doesn't reach past a reload.
- **Two renamings are undone as one.** Title a draft "One", keep it, go on with the draft, title it "Two", and Undo. It gets the title that it had before "One".
- **A record that's damaged to less than par is believed.** A saved 1 for The Last Wind, whose par is 10, shows three stars.
