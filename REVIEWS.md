# Reviews

## 2027-01-09, at 60bcff1

Three bugs, none of which loses data. Each was seen on the page in Chromium. In every case below the motifs are red satin of 2 strands and radius 6, each skein was bought with 8 m, and the lots are true to color.

### Bugs

**1. Beginning a motif in its planned lot can leave an earlier commission's motif short, with no warning.**

- *Input.* Lots A and B have one open, unused skein each. Banner, due January 20, has Rose of 550 at (80, 40), Bud of 350 at (30, 60) and Peony of 550 at (90, 50). Cushion, due January 30, has Daisy of 200 at (20, 40). The plan has Rose in A, Bud and Daisy in B, and Peony not covered. Log 10 stitches on Daisy from lot B, where *From* starts.
- *Right answer.* Rose stays covered, since she did just what the plan said and that plan still fits. Or else the form names Rose first. It does so if *From* is set to lot A ("would leave Rose short"), so its silence about B says that B is safe.
- *What it did.* It gave no warning. Bud then moved to A, and Rose became "Not covered": "needs 6.1 m, and no one lot has that to spare." This came up in random diaries of as few as four motifs, each time in a commission that already had a motif short.

**2. With only 12 motifs, one is called not covered though the box covers them all.**

- *Input.* Lots A to D have one open, unused skein each. One commission has motifs of 240, 280, 130, 160, 310, 340, 250, 300, 280, 230, 190 and 170 stitches. They're in that order, in rows of five, 16 apart each way, starting at (10, 10).
- *Right answer.* All are covered, as 340 + 250 + 130, 310 + 240 + 170, 300 + 230 + 190 and 280 + 280 + 160, which need 7.92 m each. The page agrees once each has a stitch in those lots. README.md put covering before hiding a change, and allowed a missed fit only "past about 20" unbegun motifs.
- *What it did.* The motif of 240 is "Not covered", and the list says that it takes 1 more skein just to cover. It takes a tight fit: of 30 boxes that were built to fit with 1% over, it missed 2 with 12 motifs, 10 with 15 and 28 with 18. It missed none with 4% over.

**3. A color that nothing uses can't be removed, and the reason given is false.**

- *Input.* Red has one motif, Rose. Open a skein and log 100 stitches on it. Remove Rose, delete both entries in the Diary, and then press Remove in Edit Red.
- *Right answer.* Red goes. The design says that it has no motifs, and the Diary that nothing has been logged.
- *What it did.* "A motif or a diary entry uses this color, so it has to stay." That's after a reload too, and no screen has a motif or an entry left to remove.

### For the owner to decide

These follow README.md's rules, and could still hurt. The first two are cases of its open question.

- **A mistyped lot can't be joined to the right one, even though no motif would end up in two lots.** Lot 4471 has two sealed skeins, and two more were filed as 4417. Rose, of 2,000, has 800 from the first of those, now used up, and 100 from the second. Change lot refuses the open skein, the used-up one has no button, and Edit lot says "This color already has a lot 4471." Meanwhile Rose is "5.1 m short", with 16 m of its real lot in the box. She's told to unpick it, or to buy lot 4417, which doesn't exist.
- **Unpicking just the wrong stitches doesn't free their skein.** Rose, of 1,200, has 800 from skein 1 of lot A, now used up. She logs 20 from skein 2, sees that the shade is off, and unpicks those 20. Its band says C, but Change lot refuses until all 800 are unpicked, or the entries for the 20 are deleted, which gives their thread back. Till then the plan finishes Rose from that skein, and says "No change of lot lies ahead".
- **Following the plan can cost a patch its turn.** Lots A and B have one open skein each. Bud at (20, 20) and Hip at (80, 70) have 50 each, finished in A. Rose of 200 at (32, 20) and Peony of 300 at (20, 32) touch Bud, and Poppy of 400 at (92, 70) touches Hip. Rose and Peony are planned in A. Rose's form warns that beginning it in A would spoil its own patch, and it does: after 10 stitches Peony is moved to B, and Poppy gets A. A tied patch's turn goes by its unbegun motifs alone, so the one that she's working on falls behind.

### Tried, with nothing found

- The ticket's page tests, in Chromium. A lot number with accents and markup, through Change lot, Undo, a backup, an empty diary, a restore and a reload. The tabs are in one row at eleven widths from 320 to 820.
- Odd counts, lengths and due dates, such as "2,5", "1e2" and the year 20271. Double clicks on Remove and on Add to the box.
- A second tab, storage that's full and then freed, a page left open for a day, and 15 runs of 150 random steps.
- 400 motifs of one color in 16 lots. Opening that, logging three entries and visiting two more screens took 13 s in all.
- 3,000 random diaries in which the earliest commission just fits. Only bug 2 left it short.
