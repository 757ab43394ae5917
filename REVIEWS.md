# Reviews
The owner has decided all 15 gaps below. Numbers 3, 11, 12 and 15 have been fixed. The rest are settled as built, as is the question of withdrawing a household's only refusal.

## 2027-01-09, at e687b59
**No bug found.** One timing in README.md is wrong, and the gaps below are for the owner to decide.

### What was tried
All through the Rust crate, as `stet release` builds it.
- 60,000 random villages, against a model written for this review, with late, repeated and withdrawn reports, stale hand-backs, changed working times, saves, odd language codes, the extreme household numbers, a new year and a leap day. Statuses, counts, `outstanding` and releases all matched. Who got a visit matched a brute-force search, and every village then got finished. The model doesn't judge which households are due in a slot, or what's learned.
- 10,000 saves written by five earlier builds. Each loaded, both as written and with its members reordered and respaced, and its interviews could be withdrawn.
- The first and last dates of the calendar, the largest protocol, a negative room, and eight threads sharing a village behind a lock.
- Large samples, for time.

### For the owner to decide
Each was seen, and follows README.md, NOTES.md or the ticket, but could hurt a survey. The cases use the default protocol, a target of 1, household 101, reserve 201, and March 2027.
1. **A mistaken refusal can't be withdrawn.** 101 is interviewed, and a neighbor's refusal is then filed under 101. `withdraw` fails with `OnlyRefusal`, the interview stops counting, and the next plan releases 201. The ticket makes no such exception. It's the open question in NOTES.md.
2. **Going back to an earlier date in the same slot does nothing.** On the 1st in the morning, one interviewer reports 101 as travelling until the 4th, then the 30th, then the 4th again. The third report is accepted as a repeat, so 101 stays `Deferred` (the 30th), and the plan for the 4th releases 201 and sends nobody to 101. Appointments do the same. README.md's advice to "report the trip again with the right date" fails here, and only withdrawing the second report, or reporting from a later slot, works.
3. **A visit that's out isn't called off by news that makes it wrong.** 101 is given to interviewer 1 for midday. Interviewer 2's report from the morning then arrives, with an appointment for the 3rd, a trip, or a language that 1 doesn't speak. 101 is still `Assigned` that visit, so nothing tells the field program to drop it. The same goes for a language callback whose report is withdrawn. Rule 5 in NOTES.md holds only when the visit is given out.
4. **One wrong date can release a batch for good.** A trip until 4 March 2028, for 2027, defers 101, and the next plan releases 201. So does a miss on the 12th that's dated the 2nd, once 101 makes an appointment for that same evening. Withdrawing the report doesn't take the batch back.
5. **A wrong clock gets past the checks on dates,** if `now` comes from the phone that made the report. A miss dated 1 March 2028 is accepted, and 101 is then `Waiting` but in no plan, so the team is told to stay, and `outstanding` doesn't show why. One dated 2026 counts as a second day, so three more misses on the 1st make 101 `Unreachable`.
6. **A phone that resends a withdrawn interview undoes the withdrawal,** even two months later, and the verdict is `Leave` again with no warning.
7. **A team that stops working evenings, and doesn't call `set_working_times`, is kept for good.** After three misses on the 1st, 101 was in none of the daytime plans for the next 58 days.
8. **A household that asks for a date more than 7 days ahead can be visited again at once.** Its report is turned away, and once the visit is handed back, the next plan gives it a first visit.
9. **A save that has lost both its checksum and a refusal still loads,** as the older form, and that household is given out again.

The owner has already settled that a household first found after the limit is deferred by an appointment for that day. That works as README.md says.

### Slow, but only at sizes that no village has
- README.md says that releasing 10,000 batches at once "takes a second or two". It took 22 s when they replaced 10,000 unreachable households. 1,000 batches took 0.3 s.
- One plan for 10,000 Luganda households followed by 10,000 Ateso ones took 47 s, with 400 interviewers who each had room for 50, and of whom half spoke both. With room for 4, and the first 800 speaking Luganda, it took 0.3 s.

### What's called proved
- "No revisit is given out before the time that neighbors gave last" is only partly proved. The claims and the code both find the neighbors' reports with `tells_return`, which no claim checks. In a scratch copy that ignored a neighbor's time when the whereabouts were unknown, all 152 claims were still proved, and a test failed. The like slips in `is_booking` and `is_barrier` did fail the proofs.
- The rules on languages, appointments and trips are proved of a visit when it's given out, and not for as long as it's out (3, above).

## 2027-01-09, at 426aeae
**No bug found.** This review looked where the one above didn't: at who is due in a slot, the learning, and damaged saves. It adds six gaps for the owner to decide.

### What was tried
All through the Rust crate, as `stet release` builds it.
- 2.5 million plans in 30,000 random villages, with varied protocols, skipped slots, changed working times, trips, and late and withdrawn reports. A model in exact fractions, which takes its rules from NOTES.md and its weights from the code, judged who was due, why, in what order, and every chance of being at home. All matched but for the rounding below, and every village got finished.
- 2,000 villages built from known habits, with small and large teams, and with neighbors who tell nothing, something or everything. When neighbors always gave the right time, nobody was closed as unreachable.
- 3.4 million damaged copies of four saves, each cut short or with a byte changed or a stretch lost. None loaded as a different village. Of 6.7 million damaged copies without a checksum, 17,576 loaded (see 9, above), and working on in those aborted no call. A save that was doubled, quoted or put inside another was refused.
- A save of 100,000 households (0.4 s to load, at worst), 10,000 reports on one household, 50,000 villages at once, and 12,000 short-lived threads, which leaked no memory. A 128 KiB stack is enough, and 64 KiB gives an error.
- README.md's example and its demo, which both run.

### For the owner to decide
Each was seen, and follows README.md or NOTES.md. The numbers go on from the list above, and the cases have the same defaults.

10. **Households that keep unusual hours are the ones written off.** The default protocol lets a time of day go untried, and the learning spends the spare attempt on the village's usual time. In villages where everybody was home at just one time of day, neighbors gave no times, and three interviewers had room for 4 each, 29% of the households with unusual hours were closed as unreachable, and under 0.1% of the others. That's the skew that SPEC.md is about. For example, 102 to 107 are at the fields on the 1st in the morning, said to be back in the evening, and are interviewed then. 101, always reported at the fields, is sent for on the 2nd in the morning and the evening, the 3rd in the evening and the 4th in the afternoon. It's then `Unreachable`, and was never tried at midday. A protocol with `times_of_day: 4` rules this out.
11. **What neighbors say at the last attempt comes too late.** If in that example they say on the 4th that 101 is back at midday, it's `Unreachable` all the same, and with a target of 7 the next plan releases 201. Said one visit earlier, it would have kept the last attempt for midday.
12. **A trip that's heard of just after a language barrier is ignored.** On the 1st in the morning 101 is reported as needing "teo", and then, in the same slot, as travelling until the 5th, as when a colleague comes over to translate. The trip is accepted, but the status is `Waiting`. The plans send the team back four times, 101 is `Unreachable` on the 2nd, while it's known to be away, and 201 is released. Withdrawing the barrier would lose the language.
13. **A mistyped refusal can remove a reserve that nobody has visited.** A refusal filed under 201, while it's in reserve, is accepted and can't be withdrawn, and `progress` doesn't count it until its batch is released. When a reserve is needed, the plan releases 201 and the next batch together. Any other outcome under that number is turned away. This bears on the open question in NOTES.md.
14. **An interview that was turned away as `NotReleased` counts if it's resent after the release.** 201 is interviewed out of turn on the 1st. On the 3rd 101 is ineligible and 201 is released. The phone sends the report of the 1st again, it's accepted, and the verdict is `Leave`. Nothing shows that the interview came before the release.
15. **Naming a new place moves all that a household taught.** On the 1st in the morning 101 is at the fields and back in the evening, so the fields' evening chance is 0.73. That evening it's at the market. The fields go back to the first guess, and the market's morning chance falls from 0.4 to 0.27, though nobody was at the market then. A test shows that it's meant, but neither README.md nor NOTES.md says so.

### Rounding, which does no harm
In about 1 plan in 5,000, rounding settles what is exactly a tie, or exactly 60%. So two equally timely revisits go out of drawn order, or one waits for a later slot. For example, 101 is at the fields on the 1st in the evening, and 102 on the 1st at midday and in the afternoon, and on the 2nd at midday. Morning and evening then both have a chance of 2 in 5, but 102 isn't in the plan for the evening of the 2nd. It isn't counted as a bug, since the weights are only judgment, and no attempt is lost.
