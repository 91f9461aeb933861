# Reviews

## 2027-01-09, at dd9ed24
I called the C library on over 10,000 scans from a renderer of my own, with real typefaces, and ran `ticked_sheets` on 1,200 new seeds. I tried true/false and numbered forms, forms of 3 to 100 questions, favorite letters, ticks that are curved, oversized or off center, erasures, pale print, large rings, tints, tables, streaks, JPEG, timing squares, other units, 1,200 dpi, and bad files among good ones. Nothing panicked or took over 6 seconds, and no sheet was read the wrong way up. All scans were simulated.

Below, `accepts_ticks` is on unless it says otherwise, questions count from 1, and points are in mm from the bubble's center. "The sample" is `Paper.print(form.letter(), dpi / 25.4, 0.7)`, read with `Scanner { degrees: 1.0 }` at 200 dpi, with `pen_tick(…, Pen {})` in A, B, C, D, E in turn wherever nothing else is said.

### Bugs, worst first
**1. A skipped question is answered with its printed letter.**
- Input: a true/false card of ten questions in black print, scanned sharply in gray. Questions 1 and 2 are untouched, and 3 to 10 have a tick in T. To draw it, give `form.card().with_choices(2)` the labels T and F, and use `Paper.print(…, 600.0 / 25.4, 0.92, 1)`. For each question in turn, draw T through (-1, -1.2), (1, -1.2), (0, -1.2), (0, 1.2), then F through (0.7, -1.2), (-0.6, -1.2), (-0.6, 0), (0.5, 0), (-0.6, 0), (-0.6, 1.2), both 0.35 mm wide and of darkness 0.92, and then any `pen_tick(…, Pen {})`. Read it with `Scanner { degrees: 1.0, dots_in_pixel: 2.0 }`, which is 300 dpi.
- Right: question 2 is blank or doubtful, by rule 6. README.md says that such questions go for review, and lets a letter pass for a tick only in a very noisy or blurred scan.
- Seen: question 2 is answered T, with no review. So it is on 7 of the seeds 0 to 99. With the switch off it's doubtful. With letters in DejaVu Sans, 2.4 mm high, it happened on 54 of 200 such cards at 200 dpi with no blur, on 13 with a blur of half a pixel, and on none with more. I also saw it with Y/N and A/B, and never with print of darkness 70%.

**2. On a sheet of ticks, an erasure is answered.**
- Input: the sample, where questions 1 to 10 have only a smudge, `fill(…, 0.2)`, and the other 90 have ticks.
- Right: those ten are doubtful or blank, by rule 6. They're doubtful if the 90 are fills. README.md excuses this only "on a sheet with no real mark", and here ticks are marks.
- Seen: all ten are answered with the erased letter, with no review. If the squares have darkness 70%, a smudge of 15% is enough, and at 60%, one of 12%. An erasure can also join a tick in a multiple-choice answer: `ticked_sheets 1 23200233` answers AB for a tick in B and an erasure of at most 15% in A, in an ordinary scan.
- The owner has to settle a conflict first. Rule 10 and the ticket say that a question which ticks don't settle is read as with the switch off, and that rules out the right answer for the ten.

**3. A clear tick near the ring's edge is dropped, with no review.**
- Input: the sample, with a tick through (-0.4, 2), (0.7, 3), (2.4, 0.2), 0.5 mm wide and of darkness 65%. Or, at 150 dpi, one through (-0.3, 1.5), (0.6, 2.6), (2.7, 0.3), 0.4 mm wide and of darkness 50%. Each spans over half of the ring, and runs under 1 mm past it.
- Right: answered or doubtful, by rules 5 and 11. README.md says that a tick that only grazes its bubble goes for review.
- Seen: blank, in all five letters. If another bubble of the single-choice question has an ordinary tick from the same pen, that one is answered, against rule 2. Of 2,000 clear ticks placed at random, 29 were lost with the lighter pen and 7 with the darker. None of those came within 1.3 mm of the center.

**4. A clear tick on a bold black letter is dropped, with no review.**
- Input: the sample's layout with the letters V to Z, in DejaVu Sans Bold, 2.6 mm high and of darkness 92%, at 150 dpi. Each question has the ticket's tick at 0.7 of its size, 0.4 mm wide and of darkness 50%, in each letter in turn.
- Right: answered or doubtful, by rules 5 and 11. README.md sends a clear tick that a bold letter hides for review, and only lets a light one be missed, about once in 1,000.
- Seen: 36 of the 100 ticks in V are blank, and 2 of 100 with the ticket's usual pen. A few were lost in U too, and none of these in A to E.

**5. On a pale form, erased ticks are answered.**
- Input: the sample after `fade(0.5)`, where questions 1 to 10 have ticks of darkness 18%, and the rest have ticks of 50%.
- Right: blank or doubtful, by rule 6. README.md says that a tick of 25% or less nearly always goes for review or is ignored, and these are about a third as dark as this writer's own.
- Seen: all ten are answered. At 15% three are, and after `fade(0.6)` at 18%, five are. With the switch off, or beside ticks of 65%, none is.

**6. Three rare wrong readings with the switch off,** which the last session noticed, and I saw again. Run each script in test/ with these arguments. Each question should be doubtful, or blank for the first.
- `troubled_sheets 1 9000188`: an unmarked bubble on colored paper with correction fluid is answered, against rule 6.
- `circled_sheets 1 9100055`: a bubble that's only circled is answered, though a circle is never an answer.
- `damaged_sheets 1 9000104`: a question with a half-hidden bubble is answered, against rule 8. The answer is the one that was drawn.

### For the owner to decide
Each of these gave no review. README.md names the first three as limits.
- **Identical ticks in every bubble of a letter are blank.** A survey with the same tick in all 100 C's, as a stamp or a form filled in on a screen would give, is read as untouched.
- **A 6 mm punched hole on a bubble, against a black lid, is an answer,** and no ring is reported missing.
- **A second tick can be lost on colored paper with correction fluid,** and the other one answered: `ticked_sheets 1 23000177`.
- **A crossed-out fill is still the answer,** with the switch on or off. README.md says that a cross on a light fill is reviewed, but that held only for fills of about 20%. From 25% up, all were answered.
- **A scribbled-out tick is chosen** in a multiple-choice question, even with just three strokes over it. In a single-choice one, beside the new tick, it goes for review.
- **A tick beside its bubble is blank,** such as one between two rings. README.md doesn't say so, and the youngest pupils may do it often.

These cost time:
- **Large rings defeat the switch.** In 10 mm rings, as young pupils' forms may have, over half of the ticks that are 0.4 mm wide and of darkness 50% can go for review, and in 12 mm rings all did, sometimes without the ticked bubble as a suspect.
- **Timing squares of the corner marks' size,** down both margins, take a sheet from 50 ms to as much as 1.7 s, or 5.5 s with a lost corner.

## 2027-01-09, a second review, at e56cf72
I looked where the first one didn't, with about 8,000 simulated scans, most from a renderer of my own. I tried a printer's faults, what scanning software does (gamma, sharpening, dithering and straightening), pleated paper, reused sheets, show-through, two cards in one scan, checklists, small and flat bubbles, hatched, spiral and spilled fills, and forms of up to 5,760 bubbles. Nothing panicked, and no pleat gave a wrong answer. Four threads that read one scan 2,000 times all agreed, and memory stayed level.

Below, "the sample" is `Paper.print(form.letter(), 200.0 / 25.4, 0.7)`, read with `Scanner { degrees: 1.0 }`. `accepts_ticks` is off unless it says otherwise. None of the wrong readings was on the review list.

### Bugs, worst first
**1. One white streak from the printer gives 75 answers on an untouched sheet,** with `accepts_ticks` on.
- Input: the sample with no pencil at all, after `patch(Point { x: 79.0, y: 140.0 }, 1.2, 280.0, 0.0, 0.0)`. That's an unprinted line 1.2 mm wide, down through the B's of questions 26 to 50.
- Right: every question is blank or doubtful, by rules 6 and 9. With the switch off, all are doubtful.
- Seen: `read_sheet --ticks` answers B for the 75 questions that the streak doesn't touch, and reports no damage. If the form is multiple-choice and ticked A to E in turn, all 100 are answered, and 60 gain a B that wasn't ticked.
- In print of darkness 90%, a streak 0.5 mm wide at x = 91.4 gives 73 D's. Uneven toner does it too: with letters of 90% in a 0.3 mm line, and the rings and letters of C at 50% in questions 26 to 50, the other 75 are answered C. So does print that fades across the page from 70% to 40%, for 3 skipped questions in DejaVu Sans. A printer would repeat such a fault on a whole batch.

**2. On a sheet that was erased and used again, the erasures are answered.**
- Input: the sample, with `fill(…, 0.65)` in questions 1 to 5, and a heavy erasure, `fill(…, 0.21)`, in each of the other 95.
- Right: those 95 are doubtful or blank, by rule 6. They're a third as dark as this writer's marks. README.md excuses this only on a sheet with no real mark, and with six real marks, the other 94 are doubtful.
- Seen: all 100 are answered. The same goes for one real mark and 19 erasures, or two and 38.

**3. A black-and-white scan that was straightened has its print answered,** with `accepts_ticks` on.
- Input: a card of 24 Y/N questions in DejaVu Sans, 2.2 mm high and of darkness 70%, with a tick of darkness 80% in about 60% of them. It's scanned at 200 dpi, up to 2 degrees crooked, and cut at gray 128. Then it's turned straight with bilinear interpolation, as scanning software may do, which leaves grays at its edges.
- Right: the skipped questions are blank or doubtful, by rule 6. README.md says that any tick in a black-and-white scan is reviewed, though NOTES.md counts a scan as one only if it has just two grays.
- Seen: on 15 of 200 cards, skipped questions are answered N, 33 in all. None is if the same cards are scanned in gray, aren't straightened, or are read with the switch off.

**4. On a checklist, circles drawn inside the rings are read as blank.**
- Input: the sample with one bare bubble to a question, `form.letter().with_choices(1).without_letters()`, and `circle(question, 0, 3.6, 0.65)` in questions 1 to 80. That's a dark circle 3.6 mm across, in a 4.6 mm ring.
- Right: those 80 are doubtful or answered, by rule 5. With 60 such circles, all are doubtful.
- Seen: 30 of the 80 are blank. README.md lets neat marks pass for print, but not those that differ as handwriting does. With circles from 3.3 to 3.9 mm across that wander by 0.3 mm, in about 85% of the bubbles, 77 of 415 were still lost.

**5. In a scan with a gamma of 2.2, a light fill that spills over its ring is read as blank.**
- Input: the sample's layout, with squares that absorb 95% of the light. Eighty fills absorb 85%, and twenty absorb 30% and are 6 mm across. It's scanned at 200 dpi, and each gray is 5 + 235 × light^(1/2.2), as in an ordinary sRGB file.
- Right: the twenty are doubtful or answered, by rule 5. README.md keeps a fill that absorbs 30% of the light, and doesn't ask for linear grays, which are all that the simulator makes.
- Seen: all twenty are blank. At 35% and 6.4 mm, five are. With linear grays none is lost, and nor is a fill of the ring's own size.

### For the owner to decide
- **Marks that show through from the back are answers,** if the two sides' bubbles line up. With a quarter of the back's black ink showing, an unused front had 100 answers and no review. At 10 to 15% they all went for review.
- **Of two cards in one scan, one can be dropped without a word.** Two that are printed alike are refused. But if one has lost a corner, or its squares have darkness 80% against 92%, the other is read as if it were alone.

These cost time:
- **Sharpening can send a whole untouched sheet for review.** An unsharp mask of 100% and radius 0.2 mm did so at 200 and 300 dpi, for print of darkness 90%, and with linear grays for 70% too. README.md says that a sharp gray scan is blank, and doesn't mention sharpening.
- **Timing squares cost more on a form with no orientation mark.** A sheet of 500 bubbles took 2 to 4 s, or 10 s with a lost corner. One of 1,575 took 17 s, or 39 s, against half a second without them. The answers were right.
