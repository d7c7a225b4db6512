# Worms in the Cheese

Five worms went into a cube of cheese at holes A to E, and came out at holes 1 to 5. Cut a few slices, work out which came out where, and melt the cheese to see if you were right.

It's a web page that draws on a 2D canvas, written in Stet. Stet's pages are experimental, and this one has only been tried in Chromium.

    stet run --watch    # serves it, and prints its address (needs Node 22.15 or later)
    stet test           # runs the tests, some of them in Chromium
    stet prove          # proves the claims
    stet release        # writes the site to site/dist

## How to play

1. **Cut.** Drag the cheese to turn it. Place the knife by its grip or the sliders, and cut. You get six slices of a mild cheese, and five of a mature or pungent one.
2. **Read.** The slices hang in the frame, and one lies flat beside it, with its parallel neighbors traced over it. Point at an oval to see how far its tunnel leans, and the two ways that it could be leaning.
3. **Follow.** Choose a worm, and tap openings to thread them together. These are only your notes.
4. **Melt.** Give each worm an exit, and melt the cheese.

"How to play" on the page lists the keys. The address names the cheese, so a friend who opens your link gets the same one. Rounds are saved in the browser, and a melted cheese stays melted. The bottom has no holes, and each other face has two.

## The rules that it keeps

A tunnel is a chain of overlapping balls at whole-number points. The generator only proposes tunnels, and reroutes any that come too close. Each cheese is checked as it's made, and the proofs are about every cheese that can pass that check.

**Proved**, in site/src/rules, and mostly in guarantees.stet:

- Every hole belongs to exactly one tunnel, and each exit's number to exactly one worm.
- A tunnel is open from end to end, and breaks the surface at its two holes and nowhere else.
- Two tunnels are everywhere at least 3% of the cube's side apart, so no plane can find them joined.
- Slicing never changes the tunnels or an earlier slice, and a new slice depends only on the cheese and the cut. This assumes that tracing a slice finishes. Marking, pairing and melting don't change the tunnels either.
- A round never has more slices than its limit, and no exit is given to two worms.
- The cheese melts only when every worm has an exit, and the answer can't change afterward. It scores 5 exactly when every pair is right.

**Only tested:**

- The generator finds a cheese for a label. The tests try about 140 labels, and all 29,997 were made in a one-off run. A tunnel also keeps clear of itself.
- A slice shows each tunnel that the plane goes through, once and in the right place. A graze of less than 2% of a tunnel's width is left out on purpose.
- When a slant is hinted, it's within 15° of the truth at least 19 times in 20. It's worked out from the oval alone, so a sharp bend can fool it.
- Which cuts are refused, scores below 5, the threads, the record, and saving, including from two tabs.
- The controls, and what the canvases show, which the tests sample pixel by pixel.

**Neither:** that a cheese's slices are always enough to be sure of the answer. A pungent one may take a guess.

## The code

In site/src, rules/ is the game, with no vars or views. state/ is what the page knows, draw/ paints the canvases, and views/ has the controls. Links and saved rounds hold only a cheese's label, so any change to the generator changes what they mean.

The page uses Stet's look, icons, dialog, tabs, toasts, shortcuts and extra/gestures. It leaves out extra/zoomable, which pans a flat picture and can't turn a camera, and extra/data_table, since the five rows of exits are toggles with nothing to sort or filter. An oval's reading is a caption and not a tooltip, which would cover the slice.
