# Wells Under Walking Dunes

A puzzle on a canvas. You guide a caravan, and carry a bag of winds. Each day you release one, and every dune in the desert moves. If that leaves the next stage of the road clear, the caravan walks it. Reach the town before the water runs out, with as few winds as you can.

There are twelve crossings, and a new one, the Mirage, for each date. The browser keeps your stars and the journey that you're on.

- **Release a wind** with its button, an arrow key, or a drag across the desert.
- **Foresee it** first by pointing at its button, with Shift and an arrow, or by holding the drag.
- **Z** undoes, **R** starts over, and **H** asks the hoopoe for a hint. None of them costs a star.

It's written in Stet, whose pages are experimental, and has only been tried in Chromium.

    stet run --watch                  # serves the page
    stet prove --thorough
    stet test --thorough --scripts    # the page tests need Chromium
    stet release                      # writes the site to site/dist

## The rules

These are proved, for every desert and every wind, short of an integer overflow.

- **The total sand never changes,** in one wind or over a whole journey.
- **A merged dune is the sum of its parts.** After a wind, each square holds exactly the sand that was blown to it.
- **Size alone decides how far a dune travels:** three squares for a 1, two for a 2, and one for anything larger. It only stops short by catching up with a larger dune and becoming part of it, and that one goes its own full distance. No dune passes through another.
- **The caravan refills just when it stops by a well that's uncovered** after that day's wind. On any other day it uses one waterskin.
- The caravan walks one stage if none of it is under sand, and otherwise stays.
- A wind can be released just when it's in the bag and the caravan is on the road with water left. Each one leaves the bag and counts in the score.
- A forecast is exactly the day that follows.
- A way that the solver finds reaches the town, and none is shorter. If it finds none, there's none with the winds that are left.
- Noting a result never loses a record, or makes one worse.

These are only tested.

- Which square lies downwind of which, including round the edges. The proofs take that as given.
- Every chapter, and every Mirage of 2027, is well laid out and has the solver's answer as its par. The search for a Mirage isn't proved to end.
- Turning the solver's answers into hints, and scores into stars.
- The page: its words and figures, where the canvas shows the dunes, the wells and the caravan, gestures, keys, Undo and saving.

The numerals on the dunes and the scenery were checked by eye. Nobody has listened to the sound, and the tests only show that it raises no error.

## Where the brief was silent

- Opposite edges of the map meet, so that sand is never blown off it.
- There's no calm day, and the bag has only a few winds for each direction. A wind is named for where it blows to.
- A well stands beside a camp. On the road itself, any well that could be reached would be uncovered already.
- A caravan that's held up by an uncovered well refills again. A dune that lands on the caravan does no harm.
- Arriving on the last of the water, or on the last wind, counts.
- Tabs share their records, and a reload resumes the journey that was last played in any of them.

## The code

In site/src, rules/ has the rules, the solver and the crossings, with no vars or views. state/ has what the page remembers, picture/ paints the canvas, and views/ has the markup.

The page uses Stet's look, icons, dialog, shortcuts and extra/undo. It leaves out tooltips and toasts, since a forecast has to follow a drag or a key too, and a day's report has to stay until the next. The crossings are a grid of buttons with nothing to sort, so they don't use extra/data_table.
