# Wells Under Walking Dunes

A puzzle on a canvas. You guide a caravan, and carry a bag of winds. Each day you release one, and every dune in the desert moves. If that leaves the next stage of the road clear, the caravan walks it. Reach the town before the water runs out, with as few winds as you can.

There are twelve crossings, and a new one, the Mirage, for each date. The browser keeps your stars, and your unfinished journey on each of them. In the workshop you can make crossings of your own, try them, and send them to friends as links.

- **Release a wind** with its button, an arrow key, or a drag across the desert.
- **Foresee it** first by pointing at its button, with Shift and an arrow, or by holding the drag.
- **Z** undoes, **R** starts over, and **H** asks the hoopoe for a hint. None of them costs a star.

It's written in Stet, whose pages are experimental, and has only been tried in Chromium. Its search runs as WebAssembly, so a browser has to allow that.

    stet run --watch                  # serves the page
    stet prove --thorough
    stet test --thorough --scripts    # the page tests need Chromium, and the scripts Python too
    stet release                      # writes the site to site/dist

## The rules

These are proved, for every desert and every wind, short of an integer overflow.

One gap runs through them all. It's only tested that the page gives each rule the right crossing and winds, that its keys and buttons lead to the right rule, and that the answer is then shown, saved and read back.

Sand and water:

- **The total sand never changes,** in one wind or over a whole journey.
- **A merged dune is the sum of its parts.** After a wind, each square holds exactly the sand that was blown to it.
- **Size alone decides how far a dune travels:** three squares for a 1, two for a 2, and one for anything larger, straight downwind and round the edges. It only stops short by catching up with a larger dune and becoming part of it, and that one goes its own full distance. No dune passes through another.
- **The caravan refills just when it stops by a well that's uncovered** after that day's wind. On any other day it uses one waterskin.
- The caravan walks one stage if none of it is under sand, and otherwise stays.
- A wind can be released just when it's in the bag and the caravan is on the road with water left. It leaves the bag, and adds one day to the journey.
- The same winds on the same crossing always end in the same position.

Forecasts, hints and stars:

- A wind's forecast is exactly the day that it brings. For each merge it has a part for every dune that lands there, and they add up to the merged dune.
- A way that the solver finds reaches the town, and none is shorter. If it finds none, there's none with the winds that are left.
- A hint gives the first wind and the length of a shortest way. If there's no way, it gives the fewest days to undo. If the crossing can be crossed at all, there's a hint until the caravan arrives.
- Par earns three stars, one wind more earns two, and any more earns one.
- A Mirage can be crossed in its par, which is a wind for each stage, and in no fewer. The search for one isn't proved to end.

Records and journeys:

- Only an arrival makes a record. The record becomes the lesser of the old one and the winds used, and no other crossing's record is changed or invented. Forgetting one record changes no other.
- No two crossings share a record or a saved journey, and nor do two dates' Mirages. Saving one journey doesn't overwrite another.
- A journey is offered for resuming unless it has arrived.
- Another date's Mirage is listed just when it's unfinished or open, newest first. Finding the unfinished ones is only tested.

Your own crossings:

- **A crossing from the workshop, a link or storage keeps the limits, and can be crossed in its par and in no fewer.**
- The check that they all go through accepts any title and crossing that keep the limits and can be crossed, and names a limit just when it's broken. Which squares it blames is only tested.
- A draft has some steps before that check, which are only tested: turning its road, camps and wells into stages, and faulting a stray or second well. So it's only tested that every sound draft can be tried and kept.
- A verdict says that a crossing can't be crossed only if that's so. Otherwise it gives the par, and exactly how many lists of winds make par. A draft never gets a verdict that was found for a different crossing.
- Each edit that changes the draft adds one step of Undo, however many there are, and more typing in the title adds none. Undo takes back just the latest step, which always changes the draft. When a run of typing ends, and that another tab's edit is noticed, are only tested.
- **A link that arrives whole is never read as another crossing or title than it was written for.** That it does open, and that a cut or changed one is refused, are only tested.
- **Two of your crossings are saved as one just when they're the same crossing,** whatever order their dunes were placed in. Saving or removing one doesn't overwrite another.

Trials:

- **Playing a trial changes nothing that's saved, the draft included.** That covers starting it, its winds, forecasts, hints, Undo and Start over, and going back to the workshop.
- Each crossing's trial remembers its own winds, unless it has arrived, and its own best arrival. Playing one trial changes no other.
- Only Keep makes a record of a trial. It's given the best arrival on that same crossing, and only once. That it then saves the record, and leaves other trials alone, is only tested.

One rule is checked on every read: a saved journey, or a crossing of your own, is ignored if it's filed under another crossing's name.

Of the picture, just one thing is proved: the numeral that's sent to be painted on a dune is that dune's size. Where the dunes are put, and what's then painted, are only tested.

These are only tested.

- Every chapter, every Mirage of 2027 and those of some random dates are well laid out, and have the solver's answer as their par.
- **A Mirage takes thought.** None of those Mirages is crossed by a hasty guide, who each day takes the wind that leaves the most water, then the one that gets farthest, and then the first clockwise from north. Every Mirage is proved to have passed a check for this, but that the check is right is only tested. A guide who breaks those ties another way may be lucky (see below).
- **A date's Mirage stays the same,** since its saved winds and record depend on that. All of 2027's are pinned, and no other year's.
- What the canvas shows, read from its pixels: every chapter's road, camps and wells, and which camp each well is joined to. In a few chapters, the dunes and their numerals, the caravan, the next stage, and a forecast's arrows, sums and marks. In each chapter's first forecasts, that every well that will be open shows clear water.
- For random lines of dunes, each arrow joins its dune's two squares, keeps off any well's water, and runs along no other arrow.
- **The desert in words is the journey's present position,** after every step of two tabs' random play, and against answers worked out by hand. No real screen reader has been tried.
- In windows from 320 by 320 up, the whole desert is painted, and is in sight without scrolling, and a loss's card hides no square. From the sizes given below, the water, the winds and Undo are in sight with it.
- In seventeen windows, no words lie over a square during a forecast, a refused wind, a loss, a failed save or a message in the workshop, and the newest can be read without scrolling.
- The page's words and figures, its three endings, gestures, keys and Undo.
- Coming back from another real tab starts no forecast, after random clicks, taps, keys and drags.
- Letting go of a drag releases its wind only if that's still the one that's aimed. So after a key such as H or Z, it releases nothing unless the pointer has moved again.
- **Nothing done on one crossing changes another's journey, and a resumed journey is where its winds lead from the outset.** Two tabs play at random beside a plain model, which also says after every step what a reload would open.
- That what players have already saved is still understood, and that damage to one record or journey costs no other.
- The list with 365 unfinished Mirages. Its speed was measured by hand, at about a third of a second.
- The workshop, by keys alone and by touch at 360 by 560: its edits, Undo, picture, words and verdicts, and when it asks before starting another draft.
- That the workshop's numbers show whole, read from their pixels, in light and dark high contrast too. High contrast is emulated.
- After random edits, typing and pastes, Undo goes back through each draft that they made.
- Keeping, renaming, sending and removing, with several tabs, with damage, and with a browser that won't save or copy. That removing asks first.
- **A trial plays exactly as the kept crossing does.** They share their code, and two tabs take the same random keys and show the same words and figures.
- Going back and trying again, by keys too, and the trial's layout on small phones. That the open crossing waits as it was, and what other tabs, links, removals and a reload do to a trial.
- That Copy link gives its own row's crossing, and not the open one.
- A link of the first version still opens. One is pinned, which was worked out apart from the program.
- After every event in the page tests: the journey is on its tale's crossing, which for a trial or one of your own is the one that its code names, and any hint or day that's being acted out is up to date.

The scenery was checked by eye. Nobody has listened to the sound, and the tests only show that it raises no error. A number's range or an index is checked at run time where the compiler can't prove it safe.

## Where the brief was silent

- Opposite edges of the map meet, so that sand is never blown off it.
- There's no calm day, and the bag has only a few winds for each direction. A wind is named for where it blows to.
- A well stands beside a camp. On the road itself, any well that could be reached would be uncovered already.
- A caravan that's held up by an uncovered well refills again. A dune that lands on the caravan does no harm.
- Arriving on the last of the water, or on the last wind, counts.
- A dune that catches a larger one joins it and stops with it. So a 1 that's just behind a 3 or more goes two squares, and not three.
- A date's Mirage never changes, so its check for haste doesn't either. A lucky guess can cross one.

## What's kept

- Each chapter, and each date's Mirage, keeps its own unfinished journey. Opening a crossing resumes it, and Undo steps back through its days. A lost journey counts as unfinished. A crossing that was left after arriving starts afresh.
- The list shows the winds used on each unfinished journey. Under today's Mirage it offers any other date's, newest first, while that has an unfinished journey of a day or more, or is the open one. That includes a later date's, as after a change of time zone.
- Tabs share their records and journeys. Play in one never disturbs another crossing's. If two play the same crossing, the later move is kept, and the other tab catches up when that crossing is chosen from the list.
- A reload opens the crossing that was last played or chosen in any tab, as it was left, even if the caravan had arrived. Choosing the open crossing counts, and leaves its journey and its Undo as they are. The First Knot isn't chosen by opening in place of one that's removed.
- A record or a journey that can't be read costs only itself.
- A journey that the browser won't save still lasts until the page is closed or reloaded, and the list says so.
- Start over can be undone, but not after a reload, or after leaving the crossing.

## Making a crossing

- **The limits.** The road starts in the bottom row, on no dune, and ends in the top row. It steps north, east, south or west, and never crosses itself or an edge. It has 1 to 12 stages, each of 1 to 3 squares. Each stage ends at a camp, which may have one well, off the road and directly beside that camp and no other. There are up to 24 dunes of sizes 1 to 9, 0 to 3 of each wind, and 1 to 6 waterskins. The title has 1 to 40 characters, after trimming.
- **The draft.** There's one, which starts blank or as a copy of the open crossing's outset, and survives a reload. Starting another asks first if that would lose work.
- **Undo** takes back exactly one edit, the latest, and every edit that changed the draft can be undone. Typing in the title is one edit, until you leave the field or make another edit.
- **The verdict** names each broken limit and its squares, or says that the draft can't be crossed, or gives its par and how many lists of winds make par. Editing never waits for it, and an earlier draft's is never shown.
- **Keeping** takes a draft that's within the limits and can be crossed. It opens, and is listed under "Your crossings", newest first. It has its own journey, record and stars, which aren't among the 36.
- Two of your crossings are the same if their roads, camps, wells, dunes, winds and waterskins are. Keeping the same one again only renames it.
- **Removing** one asks first, and takes its journey and record with it. If it was open, The First Knot opens.
- The rules above for tabs, damage and a browser that won't save cover these crossings too.
- **A link** holds a crossing and its title, and none of your play. Opening it adds the crossing and opens it, or resumes it under your own title if you have it. Par is always worked out afresh.
- A link that's cut short, or whose crossing breaks a limit or can't be crossed, is refused with the reason, and changes nothing that's saved. A link acts once. Today's links have to work in later versions.

Where the ticket was silent:

- The road's end is always a camp, and its start is none, so a well may stand beside the start as long as it's beside one camp.
- A road that would jump or start above the bottom row, a camp off the road and a 25th dune are refused. The fields offer only numbers within the limits. Anything else is named in the verdict. Choosing a square of the road with the Road tool cuts the road back to there, or takes up its last square.
- A title's characters are Unicode code points, so an emoji that's made of several counts as several. A title that's too wide for two lines is cut short above the desert, and is whole in the list.
- A draft is work unless it's blank, or is still the same as the crossing that it was copied from or last kept as. It stays after it's kept. Tabs share it, and Undo doesn't reach back past its start, a reload or another tab's edit. A reload stays in the workshop.
- Going to another tab or window counts as leaving the title's field. Typing that ends with the title as it began is no edit, and nor is keeping the draft.
- To rename a crossing, copy it, change its title and keep it. It keeps its place in the list.
- If another tab removes the open crossing, The First Knot opens here too. A crossing that was lost to damage gets its journey and record back if it's kept or sent again.

A link ends in `#crossing=1.CODE.TITLE.CHECK`. TITLE is the title in URL-safe base64, and CHECK is the CRC-32 of `CODE.TITLE` in hex. CODE is the same base64 of some JSON, which has the start, each stage's squares and well, each dune's square and size, the winds clockwise from north, and the waterskins. The square (4, 7) is 47, so The Salt Road is:

    [47,[[[46,45],null],[[55,54,53],63],[[52,51],null]],[[31,2],[23,1],[54,3],[64,3],[46,4]],[2,1,1,1],3]

### The slowest that were found

These were timed by hand in Chromium. Twelve winds have only 369,600 orders, and the slowest crossings have most or all of them tried. One has twelve stages and no sand, and the other has three rows full of dunes and can't be crossed.

| | Time | With the processor slowed four times |
|-|-|-|
| A verdict | 0.1 s | 0.35 s |
| A hint | 0.04 s | 0.15 s |
| Try it, on the one with twelve stages | 0.1 s | 0.45 s |
| Opening a link, with the page's load | 0.2 s | 0.55 s |
| Refusing a forged link of 1.3 MB | 0.9 s | 2.7 s |
| The list with 100 of the slowest crossings, first in a visit | 1.9 s | 7.6 s |
| The same list after that | 0.15 s | 0.45 s |

## Trying a draft

- **Try it** is offered just when Keep is. It opens the draft as a trial, marked as one, with its title and par. A trial plays exactly as that crossing would once it's kept.
- **Back to the workshop** is in sight throughout, and an arrival's card offers it in place of "All crossings". The draft and its Undo are as they were left. Trying again picks the trial up, even if it's lost, or starts afresh if it had arrived.
- **Keeping the draft** makes the best arrival in a trial its record, unless you have that crossing already with a better one. An unfinished trial isn't carried over.
- Until then, trials add nothing to the list, and change nothing that's saved. They belong to their tab, and a reload forgets them, and opens the workshop.
- The crossing that was open before still counts as the open one, and Leave returns to it. Choosing from the list, or opening a link, leaves the trial.

Where the ticket was silent:

- A trial and its best arrival go by the crossing, as a journey and a record do. So a new title keeps them, any other edit has a trial of its own, and undoing that edit brings the earlier one back.
- Going back counts as leaving the crossing, so a Start over can't be undone after that.
- Keeping hands the best arrival over, so it doesn't come back if the crossing is removed and kept again. Opening a link to the same crossing doesn't take it.
- A trial goes on if another tab edits the draft, if a crossing is removed, or if a link is refused. The list's three buttons for drafts lead to the workshop, and "Copy the open crossing" copies that one, and not the trial.
- "Back to the workshop" is at the top of the page, where it stays if the page is scrolled. In a small window it takes the place of the game's name.

## Reading the desert

- **Without sight.** A screen reader can read the journey's present position in words: the caravan's square, the squares of each stage still to walk, each well's square and camp and whether it's buried, and each dune's size and square. Columns count 1 to 8 from the west, and rows 1 to 7 from the north. It isn't announced with each wind.
- **On a small phone.** The whole desert, the water, the winds and Undo are in sight together from 360 by 560 up, and sideways from 667 by 375 up. In a small window the story and the lesson go below them.
- **Words hide no square,** and take no touch that's meant for one, in any window from 320 by 320 up. A forecast's words and the workshop's messages stand in the sky, and the desert doesn't move for them. The notice of a failed save goes in the window's lower right corner, and so does the word on a missing wind once the journey is over.
- **An arrival's card and the dialogs do lie over the desert.** They're taken to be outside that rule, since there's then no square to choose, and the card keeps the town in view where there's room.
- **With high contrast on,** the workshop's winds, water and dune size each show whole.
- **After a loss,** its card hides no square. On a small picture it leaves out the storyteller's line.
- **Coming back to the tab or the window** never starts a forecast, unless the pointer is then on a wind. Leaving it ends a drag, and the forecast of a wind that has the focus.
- **In a forecast,** each dune has its own arrow, a merge shows its sum, such as 1+3, clear of its numeral, and a well that will be open has nothing over its water.

## Known limits

- A tab that's behind overwrites a longer journey on the same crossing.
- A reload forgets a trial's stars, which its card doesn't say. It forgets the workshop's Undo too.
- A record that's damaged to less than par is believed, and a damaged draft turns blank without a word.
- Two rows of the list can both say "The link is copied.", though the clipboard holds only the later link.
- Z doesn't undo on a Russian keyboard.
- A title may consist of invisible characters.

## The code

In site/src, rules/ has the rules, the solver and the crossings, with no vars or views. state/ has what the page remembers, picture/ paints the canvas, and views/ has the markup. The fast search is rules/bits.stet, and rules/scout.stet proves that it follows the game's rules. The scripts in test/ drive the built site in Chromium, for what a page test can't do.

The page uses Stet's look, icons, dialog, shortcuts and extra/undo. The workshop's Undo is a plain list instead, since a step there has to be dropped if its typing is rubbed out, and so that its rules can be proved. The page leaves out tooltips and toasts, since a forecast has to follow a drag or a key too, and a day's report has to stay until the next. The crossings are a grid of buttons with nothing to sort, so they don't use extra/data_table, and nor do the workshop's squares, which are bare buttons over the picture. Its tools are buttons and not tabs, since they share one picture. Each journey, and each of your own crossings, has its own key in `Storage`, and isn't in `storage.records`, because a crossing has to resume at once, and records load a moment after the page.
