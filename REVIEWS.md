# Reviews

## 2027-01-08, at 178d882

One bug found. The page was built with `stet build` and driven in headless Chromium, with real tabs and real storage.

### Bug: opening a link with slices erases what another tab has just saved

**Two links lose one's slices.** With nothing saved, open these together in two new tabs of one browser, as "Open all" does:

    ?cheese=mature-42&slices=50.90.0_50.0.0_50.0.90_70.90.0_30.90.0
    ?cheese=mild-7&slices=80.90.0_68.90.0_56.90.0

- **Right:** Mature No. 42 has five slices and Mild No. 7 has three. The ticket says that opening a link shows its slices, and README.md that they're saved like other moves, and that saving one round changes no other.
- **Seen:** one tab ends up with an uncut cheese ("5 slices left" or "6 slices left"), and only the other's round is saved. There's no message, and the address is plain by then, so a reload can't bring the slices back.
- **How often:** 5 times of 5 as new tabs. With this pair and one other, it was 46 of 48 when the second link followed within 0.1 s, 2 of 16 at 0.2 s, and none of 16 at 0.4 s.

**One link undoes a melt.** In Mild No. 1, give A to E the exits 1, 5, 2, 3 and 4. Open the first link above in another tab, and press "Melt the cheese" 0.1 s later, while that tab is loading.

- **Right:** Mild No. 1 stays melted, with 3 of 5. README.md says that a melted cheese stays melted, and that opening a link takes back no slice, mark, pair, wire or melt.
- **Seen:** the page says "You traced 3 of 5 worms with 0 slices." and saves it. Then the cheese is whole again, with no message. After a reload, the pairs could be changed and melted for 5 of 5.
- **How often:** 7 times of 8, and 1 of 4 at 0.2 s. With the link's tab slowed fourfold, it was 4 of 4 at 0.3 s. A plain link never did it, in 20 tries.

### For the owner to decide

- **A link's slices can be refused for good.** After one friend's link to Mild No. 7, another friend's different link to it is never used in that browser. The page says so, and README.md asks about it.
- **Ovals have no numbers until the last slice,** so the ticket's "slice 3 opening 4" can't be read off a link with three slices. README.md asks about this too.
- **With full storage, a reload loses a link's slices, or a melt,** which gives a second guess. The page warns first, and README.md names the gap. The address has dropped the slices by then.
- **"New cheese" goes back to only three unfinished rounds,** and each link with slices starts one. After links to four other cheeses, the round that was in hand is still saved, but only Back or its address leads to it.
- **An opening can be too small to see.** `?cheese=mild-135&slices=30.38.68` says "2 openings" and shows one, even enlarged. The other is a speck at exit 4. There were 11 such specks in the search below.
- **At 1024 by 768, two or more warnings cover the cheese's right edge.**

### Tried, with nothing wrong

- 655,200 slices of 1,800 cheeses, level, upright and slanted, against the tunnels' balls. Each ball that a plane went through was in exactly one oval, and each oval had the right worm and a stretch to wire.
- 21 odd links: stray dots and underscores, signs, leading zeros, escapes, huge numbers, 900 slices, one plane by two settings, and cuts at the corners. Also links into rounds with fewer, more or other slices, and into a melted one.
- All 35 wires of Pungent No. 9999, and the melt. Up to four warnings at 13 window sizes, and a warning that names five worms at 10, never shrank the flat slice.
- Back and Forward, three tabs taking turns at one round, keys behind a dialog, and double-clicking "Next cheese", which never cut a slice.
