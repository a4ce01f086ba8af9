# Reviews

## January 8, 2027, a second look, at 453e53a

Three more small bugs were found, all in what can be seen or reached. None loses work, or gives a wrong position, par or record. The code is as it was for the review below, so that one's three bugs are still open.

### What was tried

All of it was on the release build, in Chromium. Touch, languages, clocks and high contrast were emulated.

- 1,800 random steps on the twelve chapters and twelve Mirages from 1969 to 2500, beside a new model of the rules. Dunes, water, par, hints, and the words of each forecast and day's report all agreed.
- 3,736 random keys, clicks, links and reloads in three tabs, two of them animated. There was no error, no chapter or Mirage lost its record, and no removed crossing left anything behind.
- Six languages with their time zones and calendars, and midnight while the list is open.
- Back and Forward after a link, and going Back to a page after another tab had changed its records, crossings and draft.
- Keys under a dialog or in a field, a held Enter, a pinch, a right click during a drag, and double clicks and taps in the list.
- 260 edits undone, a title of 100,000 characters, a damaged draft, and a search whose files are slow or missing.
- Forecasts with merges at the edges, the longest messages in small windows, large fonts and high contrast.

### Bugs, worst first

**1. In the smallest windows, a forecast's words hide the top of the desert.**

- Input: At 568 by 320, on The Two Sisters, blow west, and hold a drag to the north.
- Right answer: The forecast shows the 3 landing at (5, 1), as it does at 667 by 375. README.md says that the whole desert is in sight from 320 by 320 up.
- What it did: The words cover most of row 1, and that dune with it. At 320 by 320 they cover nearly three of the seven rows. They're clear of the squares at 360 by 560.

**2. With high contrast on, the workshop's numbers can't be read.**

- Input: At 1280 by 800, with `forced-colors: active`, light or dark, copy The First Knot.
- Right answer: The fields show 3 of each wind, 6 waterskins and a dune size of 1, as they do without it. Nothing else in the workshop gives the winds or the water.
- What it did: The dune size is blank, and the other five fields show only a sliver of their digit.

**3. In the smallest window, the workshop's message blocks taps on the squares under it.**

- Input: At 320 by 320, copy The First Knot. With the Road tool, tap (1, 4), which is refused, and then (5, 1).
- Right answer: The road goes on to (5, 1), as the message invites, and as it does without the first tap. README.md says that the whole desert is in sight at this size.
- What it did: Nothing. The message covers row 1 and half of row 2, including the road's end that it names, and neither waiting nor tapping it clears it. The same square can be tapped at 568 by 320 and 360 by 560.

### For the owner to decide

Each was seen. README.md is silent on them.

- **Coming back to the tab shows a forecast that nobody asked for.** Click East, move the pointer away, and visit another tab. On returning, the dunes stand where another east wind would put them, with its arrows.
- **Two rows can both say "The link is copied."** Copy one crossing's link and then another's. The first still says so, though the clipboard can hold only the second.
- **A damaged draft turns blank without a word.** Cut its saved text short, and reload. The old text is set aside in storage, but the page doesn't say so.
- **Z doesn't undo on a Russian keyboard,** where that key types "я".

## January 8, 2027, at c92d826

Three small bugs were found. None gives a wrong position, par or record.

### What was tried

All of it was on the release build, in Chromium.

- 90 random crossings as links, beside a model of the rules that was written apart from the program. The 83 that can be crossed took 3,652 random keys, half of them in trials. Dunes, water, hints, par, ways and the record after Keep all agreed, and no trial's play changed what was saved.
- 56 cut or changed links, forged ones with huge numbers or no stages, and odd titles.
- Two tabs, storage that's full or denied, being offline, and a link that comes during a trial or a question.
- Double clicks and taps on Try it, Keep and Leave, and a drag that ends off the picture.
- 21 window sizes from 320 by 320 up, with a title of 40 letters, and copies of a week's Mirages round February 29, 2028.

### Bugs, worst first

**1. The workshop's Undo can take back two edits at once, or not be offered.**

- Input: Start a blank draft, and press 5, which heaps a dune at (1, 7). In the title, select the last letter, "g", and type "gs". Press Undo once.
- Right answer: The title is "A New Crossing" again, and the dune stays. README.md says that edits can be undone, and these are two.
- What it did: The dune went as well, and there's no Redo. It also happens when an input method takes up the title's last word to add a letter (emulated, and not on a real phone). And on a fresh copy of The First Knot, pasting the same title over itself and typing "xy" leaves Undo disabled.

**2. A reload can open another crossing than the one that was last chosen.**

- Input: In one tab, blow east on The First Knot. In a second, choose The Last Wind from the list. In the first, choose The First Knot from the list, and reload.
- Right answer: The First Knot, with 1 wind used. README.md says "A reload opens the crossing that was last played or chosen in any tab".
- What it did: It opened The Last Wind.

**3. In a trial on a small phone held sideways, the top bar hides why the journey was lost.**

- Input: At 568 by 320, try a draft of The Salt Road, and blow east, south, west.
- Right answer: The card says "The waterskins are dry", as it does on the kept crossing in the same window. README.md supports windows from 320 by 320 up, and says that a trial plays exactly as the kept crossing does.
- What it did: The bar covers the upper half of those words, or two thirds without a touch screen. The card's buttons are clear of it, and so are the words at 667 by 375.

### For the owner to decide

These follow README.md, or it's silent on them. Each was seen, and each can cost a player something without warning.

- **A tab that's behind overwrites a longer journey.** With The Last Wind open in two tabs, blow five winds in one, and then east in the other. After a reload it has 1 wind used. Should a tab catch up when it's returned to?
- **A reload forgets a trial's stars, though the draft looks just the same.** Cross a trial at par, go back, reload and keep it: it has no stars. The ticket asks for this, and How to play says so, but the arrival's card shows the stars with no word that they're unsaved.
- **One slip and a reload lose a draft's road.** The workshop opens with the Road tool in hand, so a click on the road's start takes up all the rest, and its camps. That's saved at once, and Undo doesn't reach past a reload.
- **Two renamings are undone as one.** Title a draft "One", keep it, go on with the draft, title it "Two", and Undo. It gets the title that it had before "One".
- **A record that's damaged to less than par is believed.** A saved 1 for The Last Wind, whose par is 10, shows three stars.
