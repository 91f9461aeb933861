# Notes

## Open questions
- On a form that accepts ticks, should a single-choice question with two ticks, or a tick and a fill, be `multiple`? The ticket doesn't say, and one of them may be a crossing out. So it goes for review, as it does with the switch off.
- Should ticks be answered in a black-and-white scan? The ticket only asks for gray, and a thin printed cross passed for one there, against rule 6. So they go for review.

## Rules that must always hold
1. Every question gets exactly one status: answered, blank, multiple or doubtful.
2. Two similarly dark marks in a single-choice question are never resolved by guessing.
3. A sheet whose orientation can't be established produces no answers, and leaves the output untouched.
4. Every doubtful question is on the review list, once, and nothing else is.
5. A student's mark or circled answer is never silently dropped, however often they pick the same letter.
6. A bubble with no pencil in it is never an answer, and nor is an erasure or the form's own print.
7. A crooked, faint or upside-down scan gives no answer that differs from the paper.
8. A question with a bubble that's half or more hidden or gone is doubtful, and that bubble is a suspect.
9. A damaged sheet never gives an answer that differs from the paper, whether by a wrong way up, a slipped grid or a patch.
10. With `accepts_ticks` off, no tick or cross is looked for. With it on, a question that ticks don't answer is read just as with it off, and so is `mark_darkness`.
11. With `accepts_ticks` on, a question whose only mark is a clear tick or cross is answered with that bubble.

README.md gives the limits of rules 2, 5 to 9 and 11, where a scan has lost a mark, can't tell it from print, from an erasure or from the paper, or fits the template in the wrong place.

## Other rules
- A pencil line that runs at least three quarters of the way round a bubble, on its ring or out to one and a half times the ring's width, makes the question doubtful, even beside a good fill. The bubble is a suspect, and the reason is a partial mark, unless the question is illegible. A circle is never an answer, and a properly filled bubble is read as a fill, circled or not.
- For an oval, that width is its longer one. A circle's line is at least 8% of black, on average over a band that's three eighths of the ring's radius wide, and more in a noisy scan.
- The form's own lines aren't circles. They're those that nine tenths of the bubbles have around them, and any that run straight past a bubble, level or upright.
- A question with a hidden bubble teaches the writer's usual mark only by a fill that's at least 20% of black.
- The sheet's black is that of its corner marks, or of its darkest fill if that's darker. One mark that's under 80% as dark as the others doesn't count.
- Pencil is measured against the paper just outside its ring. If any bubble of the question is lighter inside than around, as on a tinted form, the paper is taken to be that much lighter. But correction fluid looks the same, so another bubble's white counts only as far as half of the eight nearest questions have a bubble that's as light.
- A bubble that's dark enough for a mark is illegible if it may just be colored paper. That's if it was compared with a white that's lighter than the paper around its ring by 6% of black, and half of it is less than 6% darker than that paper. Or it's if that paper is itself 17% lighter than the paper farther out, and half of the bubble is less than 20% darker than the latter.
- A bubble is illegible if the paper just outside it is darker than that farther out by 20% of black, unless a circle around an unfilled bubble explains that. So is one that measures under 20%, but 25% or more against the paper farther out.
- A dark bubble is also illegible if its darkness runs on in a straight line past both sides of its ring, as a fold's shadow does. Fills that run together on a tight form can do that too.
- A mark, other than a tick or a cross, fills its bubble, and is at least 20% of black, 60% of the writer's usual mark and 45% of their darkest ones.
- An erasure has no stroke in it, and is under 20% of black and 30% of the usual mark. Anything between that and a mark is doubtful, unless it's under 6% of black.
- Those limits were chosen on simulated scans, and stay until there are real ones.
- A bubble is filled if it's at least 55% as dark as its darkest tenth.
- A bubble has a stroke, whoever wrote it, if its darkest tenth is at least 13% of black, and the whole is at least 2.5% of black and under 45% of that tenth. Some other uneven bubbles count too, more of them from a light writer.
- That test for a stroke isn't one of the limits that have to stay.
- A scan is black and white if it has only two grays, and brightened if the paper around most bubbles is pure white. Both are read, and print may vary more in them.
- One doubtful bubble makes its whole question doubtful, even beside a good mark.
- Two fills in a single-choice question are `multiple` if the second is at least 70% as dark as the first, and doubtful if not.
- A multiple-choice question is answered with all of its marks, and is never `multiple`.
- On a form that accepts ticks, a clear tick or cross is a mark too. It answers its question if every other bubble is empty, or in a multiple-choice question is empty or a mark. It adds at least 2.5% of black to its bubble, which isn't circled or illegible.
- Beside a tick, an even smudge is an erasure if it's under 20% of black and 30% of the tick's darkest tenth. A fill there has to be at least 28% of black or 45% of that tenth, since a heavy erasure passes for a mark on a sheet with no other fills.
- A letter that's ticked too often to be learned is learned again for the questions that have a tick: from at least three bubbles that are lighter by a tick, or else from what its bubbles share, if they differ as handwriting does. A question with no tick doesn't gain from that.
- A printed letter is learned from at least three unfilled bubbles with its label, most of them with no stroke. If it can't be, those bubbles usually go for review, and one that's a quarter bare is never an answer.
- A ring shows if three quarters of its line is darker than the paper by 5% of black, and by twice the scan's noise. On paper that's darker than gray 100, it takes as many grays as it would there. If pencil lies on the paper just outside it, the paper inside it and farther out is used.
- A ring doesn't show if a patch hides part of it. That's one even gray from inside the ring to well outside it, or over half of the ring if it's under 20% of black. Pencil that's as even and spills as far counts too.
- An orientation mark shows if it's a solid square that's at least half as dark as the corner marks. Its side is within 1.3 times theirs, and its width and height within 1.2 times each other. A pencil line across it doesn't matter.
- An orientation fits if it shows every orientation mark and 90% of the rings. A sheet is refused if two fit.
- A sheet may lack one corner mark and up to a tenth of its rings. A question with a ring that doesn't show is illegible.
- Three corner marks are tried if four don't fit. A square near a lost corner is left out too, if the rings lie over twice as true without it.
- A sheet that lacks a corner mark, over 2% of its rings, or all the rings of one question is refused if the template would show at least as many rings a whole row or column away. It's also refused if two lines of bubbles each lack their first ring and show one after their last, as when just one block has slipped.
- A question with damage within one ring's width of its rings may go for review. The others are read as on the whole sheet, so nothing is learned from a lost mark or a hidden bubble.
- Both output arrays need room for every question. Items beyond those that are filled in are left alone.
