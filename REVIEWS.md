# Reviews

## 2027-01-08, at 178d882

One bug found. The page was built with `stet build` and driven in headless Chromium, with real tabs and real storage.

### Bug: opening a link with slices erases what another tab has just saved

**Two links lose one's slices.** With nothing saved, open these together in two new tabs of one browser, as "Open all" does:

    ?cheese=mature-42&slices=50.90.0_50.0.0_50.0.90_70.90.0_30.90.0
    ?cheese=mild-7&slices=80.90.0_68.90.0_56.90.0

- **Right:** Mature No. 42 has five slices and Mild No. 7 has three. The ticket says that opening a link shows its slices, and README.md that they're saved like other moves, and that saving one round changes no other.
- **Seen:** one tab ends up with an uncut cheese ("5 slices left" or "6 slices left"), and only the other's round is saved. There's no message, and the address is plain by then, so a reload can't bring the slices back.
- **How often:** 5 times of 5 as new tabs. With this pair and one other, it was 46 of 48 when the second link followed within 0.1 s, 2 of 16 at 0.2 s, and none of 16 at 0.4 s.

**One link undoes a melt.** In Mild No. 1, give A to E the exits 1, 5, 2, 3 and 4. Open the first link above in another tab, and press "Melt the cheese" 0.1 s later, while that tab is loading.

- **Right:** Mild No. 1 stays melted, with 3 of 5. README.md says that a melted cheese stays melted, and that opening a link takes back no slice, mark, pair, wire or melt.
- **Seen:** the page says "You traced 3 of 5 worms with 0 slices." and saves it. Then the cheese is whole again, with no message. After a reload, the pairs could be changed and melted for 5 of 5.
- **How often:** 7 times of 8, and 1 of 4 at 0.2 s. With the link's tab slowed fourfold, it was 4 of 4 at 0.3 s. A plain link never did it, in 20 tries.

### For the owner to decide

- **A link's slices can be refused for good.** After one friend's link to Mild No. 7, another friend's different link to it is never used in that browser. The page says so, and README.md asks about it.
- **Ovals have no numbers until the last slice,** so the ticket's "slice 3 opening 4" can't be read off a link with three slices. README.md asks about this too.
- **With full storage, a reload loses a link's slices, or a melt,** which gives a second guess. The page warns first, and README.md names the gap. The address has dropped the slices by then.
- **"New cheese" goes back to only three unfinished rounds,** and each link with slices starts one. After links to four other cheeses, the round that was in hand is still saved, but only Back or its address leads to it.
- **An opening can be too small to see.** `?cheese=mild-135&slices=30.38.68` says "2 openings" and shows one, even enlarged. The other is a speck at exit 4. There were 11 such specks in the search below.
- **At 1024 by 768, two or more warnings cover the cheese's right edge.**

### Tried, with nothing wrong

- 655,200 slices of 1,800 cheeses, level, upright and slanted, against the tunnels' balls. Each ball that a plane went through was in exactly one oval, and each oval had the right worm and a stretch to wire.
- 21 odd links: stray dots and underscores, signs, leading zeros, escapes, huge numbers, 900 slices, one plane by two settings, and cuts at the corners. Also links into rounds with fewer, more or other slices, and into a melted one.
- All 35 wires of Pungent No. 9999, and the melt. Up to four warnings at 13 window sizes, and a warning that names five worms at 10, never shrank the flat slice.
- Back and Forward, three tabs taking turns at one round, keys behind a dialog, and double-clicking "Next cheese", which never cut a slice.

## 2027-01-08, second review, at 755d9d3

One small bug found. The one above wasn't tried again, and the code hasn't changed since. This review looked at touch, keys, small screens, double presses, wires and what's drawn on the flat slice. The built page was driven in headless Chromium. The counts come from a throwaway program that called the page's own code.

### Bug: a marked oval's number can land on another worm's oval, and tapping it picks that one

At 1366 by 768, with nothing saved, open this link. Show slice 3, choose Alfie, and mark opening 2. Then press Tap to pick, tap the middle of the "2", and push the wire.

    ?cheese=mature-35&slices=80.45.0_65.45.0_50.45.0_35.45.0_20.45.0

- **Right:** the "2" stays with opening 2, and tapping it picks opening 2. README.md says that the flat slice numbers its ovals, and wires name them only by those numbers. Opening 2 is Alfie's and opening 4 is Ezra's, and SPEC.md wants no two tunnels to look joined in a slice.
- **Seen:** once opening 2 is marked, its number sits on opening 4, which then carries both "2" and "4". The number's dark disc fills the wall between the two, so they look joined. The tap picks "slice 3 opening 4", as the picker shows, and the wire gives "From slice 3 opening 4: hole E, slice 2 opening 3." That's another worm's tunnel, and the wire can't be taken back. With Enlarge on, tapping the "2" picks opening 2.
- **Level slices too:** in `?cheese=mature-16&slices=80.90.0_65.90.0_50.90.0_35.90.0_20.90.0`, mark slice 2 opening 2. Its number joins Alfie's oval to Dot's, and looks like a small opening between them. Here the tap is right.
- **How often:** this counts rounds with at least one such number, in Mature and Pungent Nos. 1 to 200, cut at those five Slides, at that window size.

| Of 400 rounds | A number touches two worms' ovals | A tap on a number picks another oval |
|-|-|-|
| Level, every oval marked | 61 | 9 |
| Tilt 45, every oval marked | 184 | 144 |
| Level, no marks | 0 | 0 |
| Tilt 45, no marks | 0 | 2 |

### For the owner to decide

- **A number that stands beside its oval may not answer a tap.** In Pungent No. 116, cut level at those Slides, mark slice 2 opening 4. After Tap to pick, a tap on its "4" picks nothing. It was 1 to 3 numbers in 100 with every oval marked.
- **The flat slice's pins can't be tapped,** though they look like the frame's, and the hint says "Tap a pin or an oval". On slice 1 of Pungent No. 9999, level at 80, pin D picked nothing, and pin 2 gave Alfie no exit.

### Tried, with nothing wrong

- 219,647 wires, from every opening of 7,200 rounds of 1,800 cheeses, against a walk from ball to ball by README.md's rule. All agreed, and none found nothing. The walk used the page's own stretches.
- 55,668 slant hints on level and slanted slices. 98 in 100 were within 15°, where README.md promises 95. Alfie's exits were spread about evenly over 1 to 5.
- Double clicks on Enlarge where Melt the cheese takes its place, and double taps on Got it where Cut a slice does. None melted or cut.
- 18 screen sizes from 320 by 568 to 2560 by 1300, with the knife, wires, the result, Enlarge and both dialogs. No control was covered or out of reach.
- About 10,000 random clicks, keys, drags, pinches, resizes and reloads, by mouse and by touch. There was no error, and no saved slice, wire or melt was lost.
- Shortcuts with Caps Lock, Shift, Ctrl and Alt, and with a slider in focus. A drag that ends off the canvas. Storage that's blocked, where play goes on with a warning, and a diary that's cut short, which starts afresh and keeps the old text aside.
