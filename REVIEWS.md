# Reviews

## 2027-01-09, at e687b59
**No bug found.** One timing in README.md is wrong, and the gaps below are for the owner to decide.

### What was tried
All through the Rust crate, as `stet release` builds it.
- 60,000 random villages, against a model written for this review, with late, repeated and withdrawn reports, stale hand-backs, changed working times, saves, odd language codes, the extreme household numbers, a new year and a leap day. Statuses, counts, `outstanding` and releases all matched. Who got a visit matched a brute-force search, and every village then got finished. The model doesn't judge which households are due in a slot, or what's learned.
- 10,000 saves written by five earlier builds. Each loaded, both as written and with its members reordered and respaced, and its interviews could be withdrawn.
- The first and last dates of the calendar, the largest protocol, a negative room, and eight threads sharing a village behind a lock.
- Large samples, for time.

### For the owner to decide
Each was seen, and follows README.md, NOTES.md or the ticket, but could hurt a survey. The cases use the default protocol, a target of 1, household 101, reserve 201, and March 2027.
1. **A mistaken refusal can't be withdrawn.** 101 is interviewed, and a neighbor's refusal is then filed under 101. `withdraw` fails with `OnlyRefusal`, the interview stops counting, and the next plan releases 201. The ticket makes no such exception. It's the open question in NOTES.md.
2. **Going back to an earlier date in the same slot does nothing.** On the 1st in the morning, one interviewer reports 101 as travelling until the 4th, then the 30th, then the 4th again. The third report is accepted as a repeat, so 101 stays `Deferred` (the 30th), and the plan for the 4th releases 201 and sends nobody to 101. Appointments do the same. README.md's advice to "report the trip again with the right date" fails here, and only withdrawing the second report, or reporting from a later slot, works.
3. **A visit that's out isn't called off by news that makes it wrong.** 101 is given to interviewer 1 for midday. Interviewer 2's report from the morning then arrives, with an appointment for the 3rd, a trip, or a language that 1 doesn't speak. 101 is still `Assigned` that visit, so nothing tells the field program to drop it. The same goes for a language callback whose report is withdrawn. Rule 5 in NOTES.md holds only when the visit is given out.
4. **One wrong date can release a batch for good.** A trip until 4 March 2028, for 2027, defers 101, and the next plan releases 201. So does a miss on the 12th that's dated the 2nd, once 101 makes an appointment for that same evening. Withdrawing the report doesn't take the batch back.
5. **A wrong clock gets past the checks on dates,** if `now` comes from the phone that made the report. A miss dated 1 March 2028 is accepted, and 101 is then `Waiting` but in no plan, so the team is told to stay, and `outstanding` doesn't show why. One dated 2026 counts as a second day, so three more misses on the 1st make 101 `Unreachable`.
6. **A phone that resends a withdrawn interview undoes the withdrawal,** even two months later, and the verdict is `Leave` again with no warning.
7. **A team that stops working evenings, and doesn't call `set_working_times`, is kept for good.** After three misses on the 1st, 101 was in none of the daytime plans for the next 58 days.
8. **A household that asks for a date more than 7 days ahead can be visited again at once.** Its report is turned away, and once the visit is handed back, the next plan gives it a first visit.
9. **A save that has lost both its checksum and a refusal still loads,** as the older form, and that household is given out again.

The owner has already settled that a household first found after the limit is deferred by an appointment for that day. That works as README.md says.

### Slow, but only at sizes that no village has
- README.md says that releasing 10,000 batches at once "takes a second or two". It took 22 s when they replaced 10,000 unreachable households. 1,000 batches took 0.3 s.
- One plan for 10,000 Luganda households followed by 10,000 Ateso ones took 47 s, with 400 interviewers who each had room for 50, and of whom half spoke both. With room for 4, and the first 800 speaking Luganda, it took 0.3 s.

### What's called proved
- "No revisit is given out before the time that neighbors gave last" is only partly proved. The claims and the code both find the neighbors' reports with `tells_return`, which no claim checks. In a scratch copy that ignored a neighbor's time when the whereabouts were unknown, all 152 claims were still proved, and a test failed. The like slips in `is_booking` and `is_barrier` did fail the proofs.
- The rules on languages, appointments and trips are proved of a visit when it's given out, and not for as long as it's out (3, above).
