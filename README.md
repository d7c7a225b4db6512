# Worms in the Cheese

Five worms went into a cube of cheese at holes A to E, and came out at holes 1 to 5. Cut a few slices, work out which came out where, and melt the cheese to see if you were right.

It's a web page that draws on a 2D canvas, written in Stet. Stet's pages are experimental, and this one has only been tried in Chromium.

    stet run --watch    # serves it, and prints its address (needs Node 22.15 or later)
    stet test           # runs the tests, some of them in Chromium
    stet prove          # proves the claims
    stet release        # writes the site to site/dist

## How to play

1. **Cut.** Drag the cheese to turn it. Place the knife by its grip or the sliders, and cut. You get six slices of a mild cheese, and five of a mature or pungent one.
2. **Read.** The slices hang in the frame, and one lies flat beside it, with its parallel neighbors traced over it. Point at an oval to see how far its tunnel leans, and the two ways that it could be leaning. Enlarge makes the flat slice about 480 pixels wide, on any screen but a phone's. Nearby only clears the frame of all but that slice, its parallel neighbors, the chosen wire and the thread of the worm that you're following.
3. **Follow.** Choose a worm, and tap openings to thread them together. These are only your notes.
4. **Wire.** If the slices are gone and you're stuck, push a wire through a tunnel, at a cost to your record.
5. **Melt.** Give each worm an exit, and melt the cheese.

"How to play" on the page lists the keys. The address names the cheese, so a friend who opens your link gets the same one, and Share slices copies a link that has your cuts too. Rounds are saved in the browser, and a melted cheese stays melted. The bottom has no holes, and each other face has two.

## The flat slice

Every opening of the flat slice has its number, from the first cut on and after the melt, even if it's too small to see. An oval's number, and its worm's letter if it has one, each stand on the oval or plainly beside it: within 14 pixels, and nearer to it than to any other. They touch no other oval, and keep clear of pins, letters, numbers and the faces' names. A number stands beside a graze if it can, so as not to hide it. On a small, slanted slice it may still cover most of its own oval, which Enlarge shows better.

**Where there's no such place, a number or letter goes to the nearest place that touches nothing.** It may then be nearer to another oval, so a thin line joins it to its own. One that's more than 4 pixels from its oval has that line too. The line may cross an oval or pass under a sign, and can't be tapped. The dashed outlines of other slices aren't avoided.

A hole that's near the slice's edge has a pin there, which does whatever the same pin does in the frame. Where a pin covers part of an oval, a tap on it means the pin. A tap that misses goes to the nearest oval or sign within 8 pixels.

This must always hold:

- Pointing at a number, a letter or a pin, or tapping it, means its own opening and no other.

## Wires

An opening is a hole or a slice's oval. After the last slice and before the melt, wires take the place of the knife. Pick an opening from the list, or press Tap to pick and then tap it, and confirm with Push the wire. No stray tap or held key spends one. Tap to pick lasts for one wire, and while it's on, taps leave your notes alone.

- **What it finds.** An oval lays open a stretch of tunnel, or rarely several, and a hole is the tunnel's very end. A wire fills all that its opening lays open, runs on from each end, and stops as soon as it's in another opening. It finds every other opening that it touches, including those that share its stretch and those tied at a stop. It always runs on by at least one of the tunnel's balls, or two ovals that end together would stop each other's wires short of the exit.
- **What's shown.** Wires are listed as they were pushed, and stay listed after the melt, under the heading "Wires". Finds go entrance first, then exit, then by slice and opening. The frame joins the opening to each find by a straight line in no worm's color. The frame and the flat slice ring the openings of the entry that you choose.
- **Notes.** If openings that wires join, directly or in a chain, carry different worms by a letter, a mark or a chosen exit, a warning names those worms until it's put right or the cheese melts. Warnings never shrink the flat slice: where it's over the pairs, two or more stand beside their panel. Wires never change marks or pairs, or block the melt.
- **Cost.** There's no limit, but each wire counts and can't be taken back. Choosing its opening again shows it for free. The score is still the number of right pairs. The result and the challenge count the wires, the record says how many solves used any, and "at best" leaves those out.
- **Saving.** Wires are saved like other moves, and a round that was saved before there were wires has none.

These must always hold:

- A wire finds only openings of its own tunnel, and following wires from an entrance always reaches its true exit, whatever was cut.
- Before the melt, a wire gives away nothing but its finds: not the tunnel's course, its worm, or which way the worm went.
- No wire changes a tunnel or a slice. Every label keeps its cheese, and every saved mark its oval.

## Sharing slices

Once there's a slice, before or after the melt, Share slices copies a link that ends like `?cheese=mild-7&slices=80.90.0_68.90.0`. Each slice is its Slide, Tilt and Turn, and they come in the order that they were cut.

- **Opening it** makes those cuts as if the friend had, and lays slice 1 flat, so "slice 3 opening 4" means the same to both players. They're saved like other moves. The address then becomes the plain `?cheese=mild-7`, whether or not the slices were used.
- **A round that's under way** gets the rest of the link's slices if its own are the link's first ones, and keeps its marks and pairs. So a friend can cut another slice and send the link back. If the round has other slices or more of them, or melted without all the link's, it's left as it is, and the page says so.
- **A link that can't be read** opens its cheese with none of its slices, and the page says so. That's one with a number that's missing, extra, not whole or beyond its slider, or one that no round could have made, with too many slices or one plane twice. An empty `slices=` is a plain link, and slices are never used without a cheese that the link names.

These must always hold:

- A link tells nothing but its cheese and its cuts: no marks, pairs, wires or result.
- Opening a link takes back no slice, mark, pair, wire or melt, and gives no slice beyond the limit.
- A plain link only opens its cheese, and Challenge a friend copies a plain link.

## Saving, and several tabs

Each round is saved by itself, so moves in different rounds are all kept, however close together they come. **If two tabs change the same round at the same instant, one move may give way,** without a message, and both tabs then show the same round. A link's slices count as one move. A melt gives way only to another melt.

"New cheese" offers to go back to every unfinished round but the one in hand, and the one with the latest move comes first. A round that can't be read starts afresh, and its text is kept aside.

Earlier versions saved all the rounds under one key, which is still read, and never written. A tab that has stayed open with such a version doesn't see newer moves. Its own moves count only in rounds that this version hasn't saved, but its melt gives way only to another melt.

These must always hold:

- No move in one tab erases a move that's saved in another round, and a melted cheese stays melted.
- A round that an earlier version saved opens as it was, with the same record.

## What the owner has settled

- Slices alone needn't be enough to be sure of the answer.
- The ovals keep today's order, though in about one slice in 120 it depends on which way a worm went.
- A browser that's killed may lose its last minute of moves.
- A wire always runs on by at least one ball.
- A wire that couldn't be saved may be lost. With full storage, a reload may lose any moves that the page has warned aren't saved.
- A link to a cheese that the player has cut differently, or melted, leaves their own round as it is.
- In a narrow window, warnings may cover the cheese's edge.

## The rules that it keeps

A tunnel is a chain of overlapping balls at whole-number points. The generator only proposes tunnels, and reroutes any that come too close. Each cheese is checked as it's made, and the proofs are about every cheese that can pass that check.

**Proved**, in site/src/rules. Two gaps are shared by several rules:

- The proofs cover a round, the diary that lists all the rounds, and the keys that it's kept under. Reading and writing those keys in the browser, and hearing other tabs, are only tested.
- They assume that the work finishes: making a cheese, tracing a slice, finding what its ovals lay open, and writing and reading a link.

| The rule | Where its proof stops |
|-|-|
| Every hole belongs to exactly one tunnel, and each exit's number to exactly one worm. A tunnel is open from end to end, and breaks the surface at its two holes and nowhere else. | That the generator finds such a cheese for a label is only tested. |
| Two tunnels are everywhere at least 3% of the cube's side apart, so no plane can find them joined. | It's about whole-number points. Tracing the ovals is only tested. |
| A tunnel never forks or comes to a dead end. From any ball, each of the next 14 is further away than the last, and the rest keep as clear of it as another tunnel would. | It's about the chain of balls. A slice along a bend can still show one tunnel as two ovals that are close together. |
| No move changes the tunnels, the limit on slices or an earlier slice. Each slice depends only on the cheese and its cut. | What's in a slice is only tested. |
| A cut is made exactly when the cheese is unmelted, a slice is left and the plane is new. | Whether two settings give one plane is only tested. |
| Pairing gives an exit to a worm or takes it back, and no exit has two worms. Marking gives an oval to a worm or takes it back, and no oval has two worms. Neither changes anything else. | That a control makes the right move is only tested. |
| A wire finds only openings that are there, in its own tunnel. Wiring an entrance, and then everything that's found, reaches its true exit, whatever was cut. | An oval's tunnel is taken to be the one nearest its middle. That this is right, which stretch the oval lays open, where a wire stops, and the order of the finds are only tested. |
| A wire is pushed exactly when every slice is cut, the cheese is unmelted, and its opening is there and has no wire yet. It changes nothing else, and no move changes it or takes it back. The record's "at best" is always a solve without wires. | Picking and confirming, the warning, the record's counts, and that "at best" is the fewest slices are only tested. |
| Only melting melts the cheese, and it does so exactly when every worm has an exit. It keeps the slices, wires, marks and pairs, and no move changes anything afterward. The score is the number of right pairs. | Showing them is only tested. |
| The page's round is of the cheese that its label names, with that label's limit on slices. A label's code reads back as that label. A new cheese is the first one that's neither played nor in hand, or else No. 9999. The rounds to go back to are just the saved ones that have no score, but for the one in hand. | That the address picks the label is only tested. So are the order of the rounds to go back to, showing them, and that a label's cheese stays the same from one version to the next. |
| A link tells nothing but its cheese and its cuts. Cuts that are written for a link read back the same, in order. A link's slices are read all or not at all, and never as too many or as one plane twice. | Putting the cheese and the written cuts into the address, and copying it, are only tested. So is refusing a number that's missing, extra, not whole or beyond its slider. |
| Opening a link gives a round just the link's slices, in order, if it's unmelted and its own slices are the link's first ones. Otherwise it changes nothing. It never changes that round's earlier slices, marks, pairs, wires or melt. | A move that another tab makes in that round at the same instant may give way to it. Whether two settings give one slice with the same numbers on its ovals is only tested. So are laying slice 1 flat, the messages and the plain address. |
| A saved round comes back with the same slices, wires, marks and pairs, and a melted one comes back melted. Writing one round in the diary changes no other, and what's written reads back the same. | Clearing the browser's storage starts every cheese afresh, and a browser that's killed may lose its last minute of moves. |
| Whatever a tab saves, and however out of date it is, that changes no other round. The move is kept unless the cheese has melted, and a melt gives way only to another melt. Rounds that were saved under one key read as they did. | It takes a browser to write each key whole, and to keep the last write. The order of the rounds is only tested, and so is that tabs end up agreeing. |
| If storage is full, a move waits to be saved, and changes no other round. It's dropped if another tab has saved other moves in the same round, but a melt is dropped only for another melt. | That waiting moves are kept, and saved in order with the next move once there's room, is only tested. A reload before then loses them, though the page warns that they aren't saved. |
| Until the melt, a round gives no score, no true exit, no tunnel and no oval's worm. | The next paragraph covers the rest of the page. Finding an oval's worm after the melt is only tested. |

**Checked by the compiler:** the page as a whole learns nothing of an unmelted cheese but its holes, the slices that were cut and the names of the openings that wires found. Only rules/ can read a round's cheese, and the claims in app.stet list every way to its tunnels and exits. They and package.stet stop a view or the drawing from cutting, wiring or melting a copy. This trusts state/game.stet and serving.stet to make only the player's moves, round.stet not to build a melted copy by hand, survey.stet to put only its finds in a wire, and cheese.stet to read its lists only through `tunnel` and `exit_of`.

**Checked at run time:** that each new tunnel and cheese keeps the first three rules above, that the numbers in a link or a saved diary are in range, and that no worm is drawn before the melt.

**Also only tested:**

- A label gives the cheese that it always has. The tests pin every ball of 60 cheeses, 20 of each ripeness, and the order of the ovals in seven slices, which saved marks rely on.
- The holes and slices don't give the answer away. A slice is the same whoever dug its tunnels, an oval is the same whichever way its tunnel was dug, and the exits are shuffled. Two cheeses with different answers get the same pins, threads, text and saved diary until they melt.
- Nor do wires give away more than their finds. They join the same places whoever dug the tunnels, and whichever way.
- From any side, no pin covers another pin, its hole or its worm's head. Once the melt begins, an exit's pin is blank until the cheese sinks to its worm, and then takes that worm's color.
- Where the flat slice's numbers and letters go, and what a tap on one, or on a pin, means. The tests draw cheeses, cuts, marks and sizes, and search for room that was missed.
- A slice shows each tunnel that the plane goes through, once and in the right place. A graze of less than 2% of a tunnel's width is left out on purpose.
- When a slant is hinted, it's within 15° of the truth at least 19 times in 20. It's worked out from the oval alone, so a sharp bend can fool it.
- The threads, the controls, and what the canvases show, which the tests sample pixel by pixel.

## The code

In site/src, rules/ is the game, with no vars or views. state/ is what the page knows, draw/ paints the canvases, and views/ has the controls.

Links and saved rounds name a cheese only by its label, so any change to the generator, or to what a tunnel may be, can change what they mean. After one, check all 29,997 cheeses, which takes a few minutes:

    stet build slow/every_cheese.stet && tmp/every_cheese

The page uses Stet's look, icons, dialog, tabs, toasts, shortcuts and extra/gestures. It leaves out extra/zoomable, which pans a flat picture and can't turn a camera or make more room for the flat slice, extra/panes, since Enlarge rearranges the panels in one press, and extra/data_table, since the five rows of exits are toggles with nothing to sort or filter. An oval's reading is a caption and not a tooltip, which would cover the slice.
