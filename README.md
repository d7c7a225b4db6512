# Worms in the Cheese

This is a puzzle for people who like to think in three dimensions. Five worms went into a cube of cheese at holes A to E, and came out at holes 1 to 5. You cut a few slices, work out which came out where, and melt the cheese to see if you were right.

It's a web page that draws on a 2D canvas, written in Stet. Stet's pages are experimental, and this one has only been tried in Chromium.

    stet run --watch    # serves it, and prints its address (needs Node 22.15 or later)
    stet test           # runs the tests, many of them in Chromium
    stet prove          # proves the claims
    stet release        # writes the site to site/dist

## Play a round

Start the page, and add `?cheese=mild-7` to its address.

1. **Cut.** Drag the cheese to look round it. Set Slide to 80% and press Cut a slice, and then cut at 68% and 56%. You can also place the knife by its grip, and slant it with Tilt and Turn.
2. **Read.** The slices hang in the frame, and slice 3 lies flat beside it, with its parallel neighbors traced over it. Each of its four ovals is a tunnel. Point at one to read what its shape says. Where it shows a lean, two needles in the frame give the ways that the tunnel could be leaning.
3. **Follow.** Choose Alfie, and tap opening 4 to mark it as his. A thread joins a worm's marks, which are only your notes.
4. **Wire.** Cut at 44%, 32% and 20%, which uses up your slices. Pick "slice 2 opening 4" from the list, and press Push the wire. The page says "From slice 2 opening 4: hole A, slice 2 opening 3." A wire from slice 3 opening 4 then gives "From slice 3 opening 4: exit 1, slice 2 opening 3." So Alfie came out at exit 1.
5. **Melt.** Give A to E the exits 1, 5, 3, 2 and 4, and press Melt the cheese. The page says "You traced 5 of 5 worms with 6 slices and 2 wires."

Enlarge makes the flat slice about 480 pixels wide, on any screen but a phone's. Nearby only clears the frame of all but that slice, its parallel neighbors, the chosen wire and the thread of the worm that you're following. "How to play" lists the keys.

## Words

- A *label*, such as Mild No. 7, names a cheese, and a *round* is the game that's played on it.
- A tunnel is a chain of *bites*, which are overlapping balls at whole-number points.
- An *opening* is a hole, or an *oval* where a tunnel goes through a slice. The part of a tunnel that it lays open is its *passage*.
- The *frame* is on the large canvas, which the code calls the *stage*. The *flat slice* is on the small one, which the code calls the *plate*.

## The rules

A rule in bold must always hold, whatever else is changed. Each list says how its rules are checked. The proofs are in site/src/rules, and cover every cheese and every move. They assume that the work finishes, such as making a cheese, tracing a slice, finding its passages, or writing and reading a link. They stop short of the browser, so it's only tested that a control makes the right move and that the page shows the result. Tests sample the canvases pixel by pixel.

### The cheese

The generator only proposes tunnels, and reroutes any that come too close. Each cheese is checked as it's made, and the proofs are about any cheese that passes that check.

These are proved:

- **Every hole belongs to exactly one tunnel, and each exit's number to exactly one worm. A tunnel is open from end to end, and breaks the surface at its two holes and nowhere else.**
- Any whole-number points in two tunnels are at least 3% of the cube's side apart, so **no plane can find the tunnels joined.**
- A tunnel never forks or comes to a dead end. From any bite, each of the next 14 is further away than the last, and the rest keep as clear of it as another tunnel would. A slice along a bend can still show one tunnel as two ovals that are close together.
- A round is played on the cheese that its label names, with that label's limit on slices. **No move changes the tunnels, the limit or an earlier slice.**

These are only tested:

- Every label has a cheese, with no holes in the bottom and two in each other face.
- **A label gives the same cheese in every version, with its ovals in the same order,** which saved marks rely on. The tests pin every bite of 60 cheeses, 20 of each ripeness, and the order of the ovals in seven slices.

### Slices, notes and the melt

These are proved:

- A cut is made exactly when the cheese is unmelted, a slice is left and the plane is new. The slice depends only on the cheese and the cut.
- Pairing gives an exit to a worm or takes it back, and no exit has two worms. Marking gives an oval to a worm or takes it back, and no oval has two worms. Neither changes anything else.
- Only melting melts the cheese, and it does so exactly when every worm has an exit. It keeps the slices, wires, marks and pairs, and no move changes anything afterward. The score is the number of right pairs.

These are only tested:

- You get six slices of a mild cheese, and five of a mature or pungent one. They needn't be enough to be sure of the answer. Two settings that give one plane count as the same cut.
- A slice shows each tunnel that its plane goes through, once and in the right place. A graze of less than 2% of a tunnel's width is left out on purpose.
- A hinted slant is within 15° of the truth at least 19 times in 20. It's worked out from the oval alone, so a sharp bend can fool it.
- From any side, no pin covers another pin, its hole or its worm's head. Once the melt begins, an exit's pin is blank until the cheese sinks to its worm, and then takes that worm's color. After the melt, each oval shows its true worm.

### The flat slice

These are only tested, with random cheeses, cuts, marks and sizes:

- Every oval has its number, from the first cut on and after the melt, even if it's too small to see.
- An oval's number, and its worm's letter if it has one, stand on the oval or plainly beside it. That's within 14 pixels, and nearer to it than to any other. They touch no other oval, and keep clear of pins, letters, numbers and the faces' names, though not of other slices' dashed outlines.
- A number stands beside a small oval if it can. On a small, slanted slice it may still cover most of its own oval, which Enlarge shows better.
- Where there's no such place, a number or letter goes to the nearest place that touches nothing, which may be nearer to another oval. A thin line then joins it to its own, as it does whenever they're more than 4 pixels apart. The line may cross an oval or pass under a number, letter or pin, and can't be tapped.
- A hole that's near the slice's edge has a pin there, which does whatever the same pin does in the frame.
- **Pointing at a number, a letter or a pin, or tapping it, means its own opening and no other,** even where it covers part of an oval. A tap that misses goes to the nearest of those, or the nearest oval, within 8 pixels.

### Wires

These are proved:

- A wire is pushed exactly when every slice is cut, the cheese is unmelted, and its opening is there and has no wire yet. So there's no limit on wires, and none is paid for twice. It changes nothing else, and no move changes it or takes it back.
- **A wire finds only openings that are there, in its own tunnel. Wiring an entrance, and then everything that's found, reaches its true exit, whatever was cut.** The proof takes an oval's tunnel to be the one nearest its middle, which is only tested.
- The record's "at best" is always a solve without wires.

These are only tested:

- Wires take the knife's place. You pick an opening from the list, or press Tap to pick and then tap it, and confirm with Push the wire. No stray tap or held key spends one. Tap to pick lasts for one wire, and while it's on, taps leave your notes alone. Picking a wired opening again shows its wire.
- An oval's passage is one piece of tunnel, or rarely several, and a hole's is the tunnel's very end. A wire fills its opening's passage, runs on from each end, and stops as soon as it's in another. It finds every other opening that it touches, including those that share its passage and those tied at a stop. It always runs on by at least one bite, or two ovals that end together would stop each other's wires short of the exit.
- Wires are listed as they were pushed, and stay listed after the melt, under "Wires". Finds go entrance first, then exit, then by slice and opening. The frame joins the opening to each find by a straight line in no worm's color. The frame and the flat slice ring the openings of the wire that you choose.
- If openings that wires join, directly or in a chain, carry different worms by a letter, a mark or a chosen exit, a warning names those worms until it's put right or the cheese melts. Warnings never block the melt or shrink the flat slice. Where that's over the pairs, two or more stand beside their panel, and in a narrow window they may cover the cheese's edge.
- The result and the challenge count the wires. The record says how many solves used any, and its "at best" is the fewest slices of the others.

### Keeping the answer secret

This is proved:

- Until the melt, a round gives no score, no true exit, no tunnel and no oval's worm.

This is checked by the compiler:

- The page as a whole learns nothing of an unmelted cheese but its holes, the slices that were cut and the names of the openings that wires found. Only rules/ can read a round's cheese, and the claims in app.stet list every way to its tunnels and exits. They and package.stet stop a view or the drawing from cutting, wiring or melting a copy.

That check trusts game.stet, in_hand.stet and serving.stet to make only the player's moves, round.stet not to build a melted copy by hand, survey.stet to put only its finds in a wire, and cheese.stet to read its lists only through `tunnel` and `exit_of`. It's also checked at run time that no worm is drawn before the melt.

These are only tested:

- The exits' numbers are shuffled. Two cheeses with different answers get the same pins, threads, text and saved round until they melt.
- A slice is the same whoever dug its tunnels, and an oval is the same whichever way its tunnel was dug. But in about one slice in 120, the ovals' order depends on which way a worm went, which the owner has accepted.
- **Before the melt, a wire gives away nothing but its finds:** not the tunnel's course, its worm, or which way the worm went. Wires join the same places whoever dug the tunnels, and whichever way.

### Links

The address names the cheese, so a friend who opens it gets the same one. Once there's a slice, before or after the melt, Share slices copies a link that ends like `?cheese=mild-7&slices=80.90.0_68.90.0`. Each slice is its Slide, Tilt and Turn, in the order that they were cut.

These are proved:

- **Such a link tells nothing but its cheese and its cuts:** no marks, pairs, wires or result. The label and the cuts that are written for a link read back the same, though putting them into the address and copying it are only tested.
- A link's slices are read all or not at all, and never as too many or as one plane twice.
- Opening a link gives a round just the link's slices, in order, if it's unmelted and its own slices are the link's first ones. So a friend can cut another slice and send the link back. Otherwise it leaves the round as it is. **No link changes an earlier slice, a mark, a pair, a wire or a melt, or gives a slice beyond the limit.**

These are only tested:

- Opening a link lays slice 1 flat, and "slice 3 opening 4" means the same to both players, even if their settings for it differ. The address then becomes the plain `?cheese=mild-7`, whether or not the slices were used.
- The page says so if the round has other slices or more of them, or melted without all the link's.
- A link's slices can't be read if a number is missing, extra, not whole or beyond its slider. A link that can't be read opens its cheese with none of them, and the page says so.
- **A plain link only opens its cheese, and Challenge a friend copies a plain link.** An empty `slices=` is a plain link too, and slices are never used without a cheese that the link names.

### Saving, and several tabs

Rounds are saved in the browser, each by itself. Clearing its storage starts every cheese afresh, and a browser that's killed may lose its last minute of moves. The proofs take a browser to write each key whole, and to keep the last write. Reading and writing the keys, and hearing other tabs, are only tested.

These are proved:

- What's written for a round reads back the same. The round comes back with the same slices, wires, marks and pairs, and is melted if it was.
- **Whatever a tab saves, and however out of date it is, that changes no other round, and a melted cheese stays melted.** The move is kept unless the cheese has melted, and a melt gives way only to another melt.
- A move that's waiting to be saved changes no other round. It's dropped if another tab has saved other moves in the same round, but a melt is dropped only for another melt.
- Earlier versions saved all the rounds under one key, and **those rounds read as they did.**
- A new cheese is the first of its ripeness that's neither played nor in hand, or else No. 9999. "New cheese" also offers to go back to just the saved rounds that have no score, but for the one in hand.

These are only tested:

- If two tabs change the same round at the same instant, one move may give way without a message, and both tabs then show the same round. A link's slices are saved as one move.
- If storage is full, the page warns, and moves wait to be saved in order with the next one that there's room for. A reload before then may lose any of them, even a wire or a melt.
- Of the rounds to go back to, the one with the latest move comes first.
- A round that can't be read starts afresh, and its text is kept aside. Its numbers, like a link's, are checked at run time to be in range.
- The earlier versions' key is never written. **Its rounds keep their record,** and one from before there were wires has none. A tab that has stayed open with such a version doesn't see newer moves. Its own moves count only in rounds that this version hasn't saved, but its melt counts like any other.

## The code

Everything is in site/src, and each file's tests are beside it.

- rules/ is the game, with no vars or views. Start with round.stet.
- state/ is what the page knows. game.stet has the player's moves, and saving.stet begins by saying how the saved types fit together.
- draw/ paints the canvases, and draw/flat/ lays out and paints the flat slice.
- views/ has the controls.
- testing/ has the helpers that page tests share.

Links and saved rounds name a cheese only by its label, so any change to the generator, or to what a tunnel may be, can change what they mean. After one, check all 29,997 cheeses, which takes a few minutes:

    stet build slow/every_cheese.stet && tmp/every_cheese

The page uses Stet's look, icons, dialog, tabs, toasts, shortcuts and extra/gestures. It leaves out extra/zoomable, which pans a flat picture and can't turn a camera or make more room for the flat slice. It leaves out extra/panes, since Enlarge rearranges the panels in one press, and extra/data_table, since the five rows of exits are toggles with nothing to sort or filter. An oval's reading is a caption and not a tooltip, which would cover the slice.
