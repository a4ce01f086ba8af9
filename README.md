# Wells Under Walking Dunes

This is a puzzle that you play in a browser. You guide a caravan across a desert, and you carry a bag of winds. Each wind moves every dune, so it can open the road or block it, and uncover a well or bury it. The aim is to reach the town before the water runs out, with as few winds as you can.

There are twelve crossings, called chapters, and a new one, the Mirage, for each date. You can also make crossings of your own, and send them to friends.

## Starting the game

With Stet installed, run this in the project's folder, and open the address that it prints. The first crossing opens at once, and **Crossings** lists the others.

    stet run --watch

Stet's pages are experimental, and this one has only been tried in Chromium. Its search runs as WebAssembly, so the browser has to allow that.

## Playing

### How a day goes

The desert has 8 columns, counted from the west, and 7 rows, counted from the north, so (2, 7) is the second square of the bottom row. Camps cut the road into stages. Each day has three parts.

1. **You release a wind,** which leaves the bag. A wind is named for where it blows to. There's no calm day, and the bag has only a few winds for each direction.
2. **The caravan walks one stage** if none of that stage is under sand, and otherwise stays. A dune that lands on the caravan does no harm.
3. **Everyone drinks.** The caravan refills all of its waterskins if it stops by a well that's uncovered after that day's wind, even if it was only held up there. On any other day it uses one waterskin. A well stands beside a camp, since any well that could be reached on the road itself would be uncovered already.

The wind moves the sand by three rules.

- **Size alone decides how far a dune travels.** A 1 goes three squares straight downwind, a 2 goes two, and anything larger goes one.
- **A merged dune is the sum of its parts.** No dune passes through another. One that catches up with a larger dune becomes part of it, and the larger one goes its own full distance. That's the only way to stop short, so a 1 that's just behind a 3 goes two squares.
- **The total sand never changes.** Opposite edges of the map meet, so no sand is blown off it.

You can release any wind that's in the bag while the caravan is on the road with water left. The journey is lost if the water or the winds run out, but arriving on the last of either counts. Nothing is left to chance, so the same winds on the same crossing always end in the same position.

### A crossing from start to end

Open **Crossings**, and choose The Widow's Well. You have three waterskins, and three of each wind. On the left below, S is the start, + is road, C is a camp and W is the well. The town is beyond the top camp. The other maps give the size of each dune.

        The road           The dunes at first    After day 1           After day 2
        1 2 3 4 5 6 7 8    1 2 3 4 5 6 7 8       1 2 3 4 5 6 7 8       1 2 3 4 5 6 7 8
    1   . . . . . . C .    . . . . . . . .       . . . 1 . . . .       . . . . . . 1 .
    2   . . . . . . + .    . . . . . . 2 .       . . 1 . 3 . . .       . . . . . 4 . .
    3   . . . . . . + .    . . . . 3 . . .       2 . . . . 3 . .       . . 2 . . . 3 .
    4   . . . W C + C .    . . . 1 . 3 . .       . . . . 4 . . .       . . . . . 4 . .
    5   . + C + + . . .    2 . 1 . 4 . . .       . . . . . . . .       . . . . . . . .
    6   . + . . . . . .    . . . . . . . .       . . . . . . . .       . . . . . . . .
    7   . S . . . . . .    . . . . . . . .       . . . . . . 2 .       2 . . . . . . .

1. **Blow north.** The 1 on the first camp goes three squares, and so does the 1 that buried the well. The 2 at (7, 2) goes over the top edge and comes in at (7, 7). The caravan walks to (3, 5), and has 2 waterskins left.
2. **Blow east.** The 4 moves off the second camp. The 1 at (3, 2) catches up with the 3, and they make a 4 at (6, 2). The caravan walks to (5, 4), beside the uncovered well, and has 3 waterskins again.
3. **Blow north.** The 4 at (6, 4) moves off the road. The caravan walks to (7, 4), and has 2 waterskins left.
4. **Blow west.** A 3 had landed on the road at (7, 2), and this moves it off. The caravan reaches the town with 1 waterskin.

A card then shows three stars, and says "You crossed with 4 winds. No guide could use fewer."

### The controls

- **Release a wind** with its button, an arrow key, or a drag across the desert. Letting go of a drag releases its wind only if that's still the one that's aimed. So after a key such as H or Z, it releases nothing unless the pointer has moved again.
- **Foresee a wind** by pointing at its button, with Shift and an arrow, or by holding the drag. The forecast is exactly the day that the wind will bring. Each dune has its own arrow, a merge shows its parts, such as 1+3, clear of its numeral, and a well that will be open has nothing over its water.
- **Z undoes a day, and R starts over.** Start over can be undone too, but not after a reload, or after leaving the crossing.
- **H asks the hoopoe for a hint.** It gives the first wind and the length of a shortest way. If there's no way, it gives the fewest days to undo.

Leaving the tab or the window ends a drag, and ends the forecast of a wind that has the focus. Coming back never starts a forecast, unless the pointer is then on a wind.

### Stars and records

A crossing's par is the fewest winds that can cross it. Par earns three stars, one wind more earns two, and any more earns one. Undo, Start over and hints cost no star.

Each crossing has its own record, which is the fewest winds that you've arrived with. Only an arrival makes a record, and it changes no other crossing's.

### The Mirage

A date's Mirage never changes, since its saved journey and its record depend on that. Its par is one wind for each stage.

A Mirage takes thought. It isn't crossed by a hasty guide, who each day takes the wind that leaves the most water, then the one that gets farthest, and then the first clockwise from north. That check for haste can't change either, so a lucky guess, or a guide who breaks those ties another way, may still cross one.

Under today's Mirage, the list offers any other date's, newest first, while that has an unfinished journey of a day or more, or is the open one. That includes a later date's, as after a change of time zone.

## What the browser saves

- **Each crossing keeps its own unfinished journey,** and so does each date's Mirage. The list shows the winds used on it. Opening the crossing resumes it, and Undo steps back through its days. A lost journey counts as unfinished, and a crossing that was left after arriving starts afresh.
- **A reload opens the crossing that was last played or chosen** in any tab, as it was left, even if the caravan had arrived. Choosing the open crossing counts, and leaves its journey and its Undo as they are.
- **Tabs share** their records, their journeys and your own crossings. Play on one crossing never disturbs another's. If two tabs play the same crossing, the later move is kept, and the other tab catches up when that crossing is chosen from the list.
- **Damage costs only what's damaged,** whether that's a record, a journey or a crossing of your own. A crossing that was lost to damage gets its journey and its record back if it's kept or sent again.
- **If the browser won't save** a journey or a crossing of your own, that still lasts until the page is closed or reloaded, and the list says so.

## Crossings of your own

### Making one

Open **Crossings**, and press **Start a blank draft**, or **Copy the open crossing** for a copy of its outset. That opens the workshop. Pick a tool and then a square, or move with the arrow keys and press R for road, C for a camp, W for a well, 1 to 9 for a dune, and 0 to sweep one away. The fields set the title, the winds and the water.

A crossing has to keep these limits.

- The road starts in the bottom row, on no dune, and ends in the top row. It steps north, east, south or west, and never crosses itself or an edge.
- It has 1 to 12 stages, each of 1 to 3 squares, and each stage ends at a camp. So the road's end is always a camp, and its start is none.
- A camp may have one well, which is off the road and directly beside that camp and no other. A well may be beside the start as well.
- There are up to 24 dunes of sizes 1 to 9, 0 to 3 of each wind, and 1 to 6 waterskins.
- The title has 1 to 40 characters, after trimming. They're Unicode code points, so an emoji that's made of several counts as several.

The workshop refuses a road that would jump or start above the bottom row, a camp off the road and a 25th dune, and its fields offer only numbers within the limits. Choosing a square of the road with the Road tool cuts the road back to there, or takes that square up if it's the last.

**The verdict** names each other broken limit and its squares, or says that the draft can't be crossed, or gives its par and how many lists of winds make par. Editing never waits for it, and an earlier draft's is never shown.

**Undo** takes back exactly one edit, the latest, and every edit that changed the draft can be undone. Typing in the title is one edit, until you leave the field or make another edit, and going to another tab or window counts as leaving the field. Typing that ends with the title as it began is no edit, and nor is keeping the draft. Undo doesn't reach back past the draft's start, or past another tab's edit.

**You have one draft,** which tabs share. It survives a reload, and a reload stays in the workshop. Starting another asks first if that would lose work. A draft is work unless it's blank, or is still the same as the crossing that it was copied from or last kept as.

### Trying it

**Try it** and **Keep** are offered just when the draft is within the limits and can be crossed. Try it opens the draft as a trial, marked as one, with its title and par. A trial plays exactly as that crossing would once it's kept.

- **Back to the workshop** stays at the top of the page even if that's scrolled, and in a small window it takes the place of the game's name. An arrival's card offers it in place of "All crossings". It finds the draft and its Undo as they were left, and counts as leaving the trial's crossing.
- **Trying again** picks the trial up, even if it's lost, or starts afresh if it had arrived. A trial and its best arrival go by the crossing. So a new title keeps them, any other edit has a trial of its own, and undoing that edit brings the earlier one back.
- **A trial changes nothing that's saved,** and adds nothing to the list. It belongs to its tab, so a reload forgets it and opens the workshop.
- **The crossing that was open before still counts as the open one.** The workshop's Leave returns to it, and "Copy the open crossing" copies it and not the trial.
- **You leave a trial** by choosing from the list or opening a link too, and the list's three buttons for drafts lead to the workshop. A trial goes on if another tab edits the draft, if a crossing is removed, or if a link is refused.

### Keeping, renaming and removing it

**Keep** opens the crossing, and lists it under "Your crossings", newest first. Its stars aren't among the chapters' 36. The draft stays in the workshop.

Keep also makes your best arrival in a trial of that crossing its record, unless you have a better one already. The arrival is handed over once, so it doesn't come back if the crossing is removed and kept again. Opening a link to the same crossing doesn't take it, and an unfinished trial isn't carried over.

Two of your crossings are the same just when their roads, camps, wells, dunes, winds and waterskins are, whatever order the dunes were placed in. Keeping the same one again only renames it, and it keeps its place in the list. So to rename a crossing, copy it, change its title and keep it.

**Remove** asks first, and takes the crossing's journey and record with it. In any tab that had it open, The First Knot opens instead, which doesn't count as choosing The First Knot.

### Sending it

Press **Copy link** on the crossing's row in the list, and send that to a friend. A link holds the crossing and its title, and none of your play. Opening it adds the crossing and opens it, or resumes it under the friend's own title if they have it already. Par is always worked out afresh. A link acts once, so a reload doesn't open it again.

A link that's cut short or changed, or whose crossing breaks a limit or can't be crossed, is refused with the reason, and changes nothing that's saved.

Today's links have to work in later versions. One ends in `#crossing=1.CODE.TITLE.CHECK`. TITLE is the title in URL-safe base64, and CHECK is the CRC-32 of `CODE.TITLE` in hex. CODE is the same base64 of some JSON, which has the start, each stage's squares and well, each dune's square and size, the winds clockwise from north, and the waterskins. The square (4, 7) is 47, so a crossing of three stages that starts there looks like this:

    [47,[[[46,45],null],[[55,54,53],63],[[52,51],null]],[[31,2],[23,1],[54,3],[64,3],[46,4]],[2,1,1,1],3]

## Seeing and reading the desert

- **A screen reader** can read the journey's present position in words. They give the caravan's square, the squares of each stage still to walk, each well's square and camp and whether it's buried, and each dune's size and square. They aren't announced with each wind.
- **The whole desert is in sight** without scrolling, in any window from 320 by 320 up. The water, the winds and Undo are in sight with it from 360 by 560 up, and sideways from 667 by 375 up. In a small window the story and the lesson go below them. A title that's too wide for two lines is cut short there, and is whole in the list.
- **Words hide no square** in any of those windows, and take no touch that's meant for one. A forecast's words, the workshop's messages and a loss's card stand in the sky, and the desert doesn't move for them. On a small picture that card leaves out the storyteller's line. The notice of a failed save goes in the window's lower right corner, and so does the word on a missing wind once the journey is over.
- **An arrival's card and the dialogs may lie over the desert,** since there's then no square to choose. The card keeps the town in view where there's room.
- **With high contrast on,** the workshop's winds, water and dune size each show whole.

## Known limits

- A tab that's behind overwrites a longer journey on the same crossing.
- A reload forgets a trial's stars, which its card doesn't say. It forgets the workshop's Undo too.
- A record that's damaged to less than par is believed, and a damaged draft turns blank without a word.
- Two rows of the list can both say "The link is copied.", though the clipboard holds only the later link.
- Z doesn't undo on a Russian keyboard.
- A title may consist of invisible characters.

## What is proved, and what is only tested

### Proved

These hold for every desert and every wind, short of an integer overflow. One gap runs through them all. It's only tested that the page gives each rule the right crossing and winds, that its keys and buttons lead to the right rule, and that the answer is then shown, saved and read back.

- **A day goes as described above.** That covers the three rules of the sand, the walk, the water, when a wind can be released and what it costs, and that nothing is left to chance.
- **A forecast comes true.** It has a part for every dune that lands in a merge, and they add up to the merged dune.
- **The solver is right.** A way that it finds reaches the town, and none is shorter. If it finds none, there's none with the winds that are left.
- **Hints are right,** and if a crossing can be crossed at all, there's a hint until the caravan arrives.
- **The stars are right for the winds used, and a record is the best arrival's.** No other crossing's record is changed or invented, even when one is forgotten.
- **No two crossings share a record or a saved journey,** and nor do two dates' Mirages. Saving one journey doesn't overwrite another, and a journey is offered for resuming unless it has arrived.
- **A Mirage can be crossed in its par, and in no fewer.** The search for one isn't proved to end. Every Mirage has passed the check for haste, but that the check is right is only tested.
- **The right Mirages of other dates are listed,** in the right order. Finding the unfinished ones is only tested.
- **A crossing from the workshop, a link or storage keeps the limits,** and can be crossed in its par and in no fewer. The check that they all go through accepts any that keeps the limits and can be crossed, and names a limit just when it's broken. Which squares it blames is only tested.
- **A draft with no fault keeps the limits.** That every sound draft can be tried and kept is only tested. So are the steps before that check, which turn its road, camps and wells into stages, and fault a stray or second well.
- **A verdict is right** when it gives a par and a number of ways, or says that there's no way. A draft never gets one that was found for a different crossing.
- **The workshop's Undo has one step for each edit that changes the draft,** however many there are, and none for more typing. It takes back just the latest, which always changes the draft. When a run of typing ends, and that another tab's edit is noticed, are only tested.
- **A link that arrives whole is never read as another crossing or title** than it was written for. That it does open, and that a cut or changed one is refused, are only tested.
- **Two of your crossings are saved as one just when they're the same.** Saving or removing one doesn't overwrite another.
- **Playing a trial saves nothing, and leaves the draft alone.** That covers starting it, its winds, forecasts, hints, Undo and Start over, and going back to the workshop. Each crossing's trial remembers its own winds until it arrives, and its own best arrival, and changes no other's.
- **Only Keep makes a record of a trial,** and it's given the best arrival on that same crossing, once. That it then saves the record, and leaves other trials alone, is only tested.
- **The numeral that's sent to be painted on a dune is that dune's size.** Nothing else about the picture is proved.

### Checked as the page runs

A saved journey, or a crossing of your own, is checked on every read, and ignored if it's filed under another crossing's name. A number's range or an index is checked wherever the compiler can't prove it safe.

### Only tested

Everything else is at most tested, including the page's words, figures, endings, gestures and keys. The tests go this far.

- **The crossings.** Every chapter, every Mirage of 2027 and those of some random dates are well laid out, and have the solver's answer as their par. The hasty guide crosses none of those Mirages. All of 2027's are pinned, and no other year's. The crossing above is played as it's shown.
- **The picture.** Every chapter's road, camps and wells are read from the canvas's pixels, with the camp that each well is joined to, and the open wells in its first forecasts. In a few chapters, so are the dunes and their numerals, the caravan, the next stage, and a forecast's arrows, sums and marks. For random lines of dunes, each arrow joins its dune's two squares, keeps off any well's water, and runs along no other arrow.
- **Saving.** Two tabs play at random beside a plain model, which says after every step what each should show and what a reload would open. Other tests cover what players have already saved, damage, and a list of 365 unfinished Mirages.
- **The desert in words** is compared with that model, and with answers that were worked out by hand. No real screen reader has been tried.
- **Layout.** What's painted and what's in sight are tested in windows from 320 by 320 up. In seventeen of them, no words lie over a square during a forecast, a refused wind, a loss, a failed save or a message in the workshop, and the newest can be read without scrolling. The workshop's numbers are read from their pixels, in light and dark high contrast too, which is emulated.
- **Coming back** from another real tab is tested after random clicks, taps, keys and drags.
- **The workshop** is used by keys alone, and by touch at 360 by 560. After random edits, typing and pastes, Undo goes back through each draft that they made.
- **Keeping, renaming, sending and removing** are tested with several tabs, with damage, and with a browser that won't save or copy. One link of the first version is pinned, which was worked out apart from the program.
- **Trials.** A trial and the kept crossing share their code, and two tabs take the same random keys on them and show the same words and figures. Other tests cover going back and trying again, small phones, and what other tabs, links, removals and a reload do to a trial.
- **After every event in the page tests,** the journey is on its tale's crossing, which for a trial or one of your own is the one that its code names. Any hint, or day that's being acted out, is up to date.

The scenery was checked by eye. Nobody has listened to the sound, and the tests only show that it raises no error.

### Timed by hand

These are the slowest cases that were found, in Chromium. Twelve winds have only 369,600 orders, and the slowest crossings have most or all of them tried. One has twelve stages and no sand, and the other has three rows full of dunes and can't be crossed.

| | Time | With the processor slowed four times |
|-|-|-|
| A verdict | 0.1 s | 0.35 s |
| A hint | 0.04 s | 0.15 s |
| Try it, on the one with twelve stages | 0.1 s | 0.45 s |
| Opening a link, with the page's load | 0.2 s | 0.55 s |
| Refusing a forged link of 1.3 MB | 0.9 s | 2.7 s |
| The list with 100 of the slowest crossings, first in a visit | 1.9 s | 7.6 s |
| The same list after that | 0.15 s | 0.45 s |

The list with 365 unfinished Mirages opens in about a third of a second.

## The code

    stet prove --thorough
    stet test --thorough --scripts    # the page tests need Chromium, and the scripts Python too
    stet release                      # writes the site to site/dist

The code is in site/src.

- rules/ has the rules, the solver and the crossings, with no vars or views. The fast search is bits.stet, and scout.stet proves that it follows the game's rules.
- state/ has what the page remembers. game.stet plays the trial, or else the open crossing, and open_crossing.stet decides what a reload opens.
- picture/ paints the canvas. Its measures are in layout.stet, which app.stet passes on to the styles.
- views/ has the markup, and aiming.stet there has all that the pointer and the focus do to a wind.
- tests/ has the page's tests, in a file for each subject, and a rule's own tests stand beside it. Their models and their figures for the picture are kept apart from the code that they check.

The scripts in test/, at the project's top, drive the built site in Chromium for what a page test can't do.

The page uses Stet's look, icons, dialog, shortcuts and extra/undo. The workshop's Undo is a plain list instead, since a step there has to be dropped if its typing is rubbed out, and so that its rules can be proved. The page leaves out tooltips and toasts, since a forecast has to follow a drag or a key too, and a day's report has to stay until the next. The crossings are a grid of buttons with nothing to sort, so they don't use extra/data_table, and nor do the workshop's squares, which are bare buttons over the picture. Its tools are buttons and not tabs, since they share one picture. Each journey, and each of your own crossings, has its own key in `Storage`, and isn't in `storage.records`, because a crossing has to resume at once, and records load a moment after the page.
