# Notes

## Open questions
- **What shows which way up a sheet is?** SPEC.md names only the corner marks, which look the same upside down. So a template may list extra orientation marks, and the printed rings count as evidence too. A form that looks the same after a half turn is always refused.
- **Should a `multiple` question go for review?** SPEC.md sends only doubtful ones, so it doesn't. The program can find them in the answer array.
- **Are the limits between a mark, a doubt and an erasure right for real pencils?** No real scans were given, so they were chosen on simulated ones.

## Rules that must always hold
1. Every question gets exactly one status: answered, blank, multiple or doubtful.
2. Two similarly dark marks in a single-choice question are never resolved by guessing.
3. A sheet whose orientation can't be established produces no answers, and leaves the output untouched.
4. Every doubtful question is on the review list, once, and nothing else is.
5. A student's mark is never silently dropped, and an erasure or the form's own print is never taken for an answer.
6. A crooked, faint or upside-down scan gives no answer that differs from the paper.
