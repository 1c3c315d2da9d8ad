# Reviews

## 2027-01-09, at 60bcff1

Three bugs, none of which loses data. Each was seen on the page in Chromium. In every case below the motifs are red satin of 2 strands and radius 6, each skein was bought with 8 m, and the lots are true to color.

### Bugs

**1. Beginning a motif in its planned lot can leave an earlier commission's motif short, with no warning.**

- *Input.* Lots A and B have one open, unused skein each. Banner, due January 20, has Rose of 550 at (80, 40), Bud of 350 at (30, 60) and Peony of 550 at (90, 50). Cushion, due January 30, has Daisy of 200 at (20, 40). The plan has Rose in A, Bud and Daisy in B, and Peony not covered. Log 10 stitches on Daisy from lot B, where *From* starts.
- *Right answer.* Rose stays covered, since she did just what the plan said and that plan still fits. Or else the form names Rose first. It does so if *From* is set to lot A ("would leave Rose short"), so its silence about B says that B is safe.
- *What it did.* It gave no warning. Bud then moved to A, and Rose became "Not covered": "needs 6.1 m, and no one lot has that to spare." This came up in random diaries of as few as four motifs, each time in a commission that already had a motif short.

**2. With only 12 motifs, one is called not covered though the box covers them all.**

- *Input.* Lots A to D have one open, unused skein each. One commission has motifs of 240, 280, 130, 160, 310, 340, 250, 300, 280, 230, 190 and 170 stitches. They're in that order, in rows of five, 16 apart each way, starting at (10, 10).
- *Right answer.* All are covered, as 340 + 250 + 130, 310 + 240 + 170, 300 + 230 + 190 and 280 + 280 + 160, which need 7.92 m each. The page agrees once each has a stitch in those lots. README.md put covering before hiding a change, and allowed a missed fit only "past about 20" unbegun motifs.
- *What it did.* The motif of 240 is "Not covered", and the list says that it takes 1 more skein just to cover. It takes a tight fit: of 30 boxes that were built to fit with 1% over, it missed 2 with 12 motifs, 10 with 15 and 28 with 18. It missed none with 4% over.

**3. A color that nothing uses can't be removed, and the reason given is false.**

- *Input.* Red has one motif, Rose. Open a skein and log 100 stitches on it. Remove Rose, delete both entries in the Diary, and then press Remove in Edit Red.
- *Right answer.* Red goes. The design says that it has no motifs, and the Diary that nothing has been logged.
- *What it did.* "A motif or a diary entry uses this color, so it has to stay." That's after a reload too, and no screen has a motif or an entry left to remove.

### For the owner to decide

These follow README.md's rules, and could still hurt. The first two are cases of its open question.

- **A mistyped lot can't be joined to the right one, even though no motif would end up in two lots.** Lot 4471 has two sealed skeins, and two more were filed as 4417. Rose, of 2,000, has 800 from the first of those, now used up, and 100 from the second. Change lot refuses the open skein, the used-up one has no button, and Edit lot says "This color already has a lot 4471." Meanwhile Rose is "5.1 m short", with 16 m of its real lot in the box. She's told to unpick it, or to buy lot 4417, which doesn't exist.
- **Unpicking just the wrong stitches doesn't free their skein.** Rose, of 1,200, has 800 from skein 1 of lot A, now used up. She logs 20 from skein 2, sees that the shade is off, and unpicks those 20. Its band says C, but Change lot refuses until all 800 are unpicked, or the entries for the 20 are deleted, which gives their thread back. Till then the plan finishes Rose from that skein, and says "No change of lot lies ahead".
- **Following the plan can cost a patch its turn.** Lots A and B have one open skein each. Bud at (20, 20) and Hip at (80, 70) have 50 each, finished in A. Rose of 200 at (32, 20) and Peony of 300 at (20, 32) touch Bud, and Poppy of 400 at (92, 70) touches Hip. Rose and Peony are planned in A. Rose's form warns that beginning it in A would spoil its own patch, and it does: after 10 stitches Peony is moved to B, and Poppy gets A. A tied patch's turn goes by its unbegun motifs alone, so the one that she's working on falls behind.

### Tried, with nothing found

- The ticket's page tests, in Chromium. A lot number with accents and markup, through Change lot, Undo, a backup, an empty diary, a restore and a reload. The tabs are in one row at eleven widths from 320 to 820.
- Odd counts, lengths and due dates, such as "2,5", "1e2" and the year 20271. Double clicks on Remove and on Add to the box.
- A second tab, storage that's full and then freed, a page left open for a day, and 15 runs of 150 random steps.
- 400 motifs of one color in 16 lots. Opening that, logging three entries and visiting two more screens took 13 s in all.
- 3,000 random diaries in which the earliest commission just fits. Only bug 2 left it short.

## 2027-01-09, second review, at e86f0e5

Three more bugs, none of which loses data. This review looked where the one above didn't, and the code hasn't changed since. Each case was seen on the built page in Chromium. Motifs, skeins and lots are as above, unless a case says otherwise.

### Bugs

**1. The form says that nothing else is left short, and then takes the thread that a begun motif needed.**

- *Input.* Lots A and B have one open skein each. Banner has Rose, of 750, with 100 logged from A. It's "15 cm short" only of its spare, since its other 650 stitches take 6.5 m and the skein has 7.0 m. Cushion, due later, has Daisy of 500, planned in B. Pick Daisy, set *From* to lot A, and log 10 stitches.
- *Right answer.* The form names Rose first. Daisy takes 5 m of the only thread that can finish it, and SPEC.md promises a warning while it can still help. The owner has settled who gets the thread afterward, but not that she's told it's harmless.
- *What it did.* "Beginning it from this skein leaves nothing else short, but a change of lot may show more." After the entry Rose is "5.6 m short", and she's told to find more of lot A or unpick it.

**2. A motif that's in plain sight can't be picked or dragged, and pressing it acts on another.**

- *Input.* Add Berry, drawn as berries of size 4, at (48, 45). Then add Stem, a sprig of size 20, at (60, 45). The berries are on bare cloth beside the sprig. Click on them, and then drag them to the left.
- *Right answer.* Berry goes in the hoop, and then moves. The page says "Pick a motif to log it. Drag each to where it is in your design".
- *What it did.* The click put Stem in the hoop, so the next entry would go to Stem. The drag moved Stem to (44, 45) and left Berry where it was, even with Berry picked from the table first.

**3. Two different lots get the same tag on the cloth.**

- *Input.* Add skeins says to make up a lot number if the band has none. Lots "Market 2026-10-03" and "Market 2026-10-31" have one skein each. Rose at (20, 20) and Peony at (90, 60) have 600 each.
- *Right answer.* The tags differ, or show that they've been cut, since they're there to say which motif takes which lot.
- *What it did.* Both read "Market 2026-10", as if they were one lot. The table of motifs has the two lots right.

### For the owner to decide

These follow README.md's rules, or are gaps that it names, and could still hurt.

- **Mending an entry from before a measurement counts its thread twice, with no warning.** Lot A has one open skein, Rose has 400 and Peony has 300. She logs 200 on Peony that were really on Rose, logs 100 on Rose, and measures 5 m. She deletes the wrong entry, which gives no thread back, and logs those 200 on Rose. The skein now has "about 1.0 m", a skein of satin gives 400 stitches in place of 800, both motifs are short, and she's told to buy. Measuring 5 m again mends it, but an entry can't be corrected where it stands.
- **A later commission that gets no thread can split an earlier one's patch.** Lots A, B and C have 2, 2 and 3 skeins. Banner has three rows of touching motifs, 12 apart from x = 10, added in this order: 300, 100, 300, 400, 100, 300 and 200 at y = 10, then 100 and 400 at y = 45, then 300, 400 and 300 at y = 80. Each row is planned in one lot. Add a later Cushion with one motif of 3,000, which no lot can cover. The middle row is now split between A and C, "likely to show", while all of lot B is unused. In random designs of such rows that the box could keep whole, it split motifs that touch in none with 10 motifs, 1% with 12, 12% with 15 and 30% with 18.
- **The list can leave out a smaller amount that would cover.** Lot A has one skein. The motifs are 350 at (30, 30), 350 at (30, 42), 150 at (42, 42), 250 at (54, 42) and 250 at (90, 60). The second purchase is 2 skeins, with no amount that only covers, yet 1 skein of a new lot covers them all. In about 5% of short diaries of 5 to 12 motifs, the smallest amount of a new lot that's given was more than it took.
- **An open skein's length can't be corrected.** A 25 m skein is added at the 8 m that the dialog starts on, and has 100 stitches logged. Measuring 24 m is refused with "This skein had only 8.0 m, and can't have grown." To put the length right, she has to delete all of its entries and add it again.
- **Removing a lot's last skein leaves the lot, and the list sends her to the shop for it.** Lot 4471 has one skein, a second is filed as 4417, and Rose has 2,000. She removes the second and adds it again as 4471. The list says "Buy 3 skeins of 8 m from lot 4417". The ticket ruled that out only for Change lot.

### Tried, with nothing found

- Undo in a tab that was frozen, or brought back by Back, after another had saved. Back during the question about a skein. Storage that stays full past midnight.
- A backup that's cut short, one with a byte-order mark, and the same file chosen twice. New color from inside New motif, and Undo after using up a skein or opening the last one.
- Deleting from the Diary while it's sorted, searched or filtered. A German browser at UTC+14, with "2,5", "2.5" and "1.000". A drag by touch at 360 wide.
- 320 random diaries of 6 to 30 motifs, with the second purchase made and then stitched to the end as planned. None needed more thread. In 600 others, one more skein never left the earliest commission newly short, or made the second purchase larger.
- 2,700 motifs in 30 colors and 156 commissions, with 9,840 entries. Opening that and logging an entry took under 2 s each.
