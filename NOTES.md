# Notes

## Open questions
None.

## Rules that must always hold
1. A household that declines is never visited again.
2. No household is closed as unreachable before the required attempts at different times of day, or while we owe it a visit. It has to have had all of them since it last gave us an appointment or needed another language.
3. Reserve households are released only as whole batches, in their drawn order, and only when they're needed.
4. A team isn't told to leave while a released household is still open, or while the village is short of its target and has reserves left.
5. Nobody is sent to a household whose language they don't speak, or before the appointment that it asked for.
6. A household is given to one interviewer at a time, and isn't given out again until we know how that visit went.
7. Changing the working times never lowers the required attempts, times of day or days.
8. Outside the working times, nobody is sent to a household that didn't ask for that time of day.
9. No household is given out before the return date of its standing trip, or closed as unreachable for misses before the return date of its trip, unless that was cancelled.
10. A household is deferred only for a reported date beyond the limit, never for being hard to find.
11. Every released household is either outstanding, or closed as interviewed, declined, ineligible, unable or unreachable, and never both.
12. A report that has been withdrawn counts for nothing, unless it's sent again.
13. A withdrawal removes that one report and no other, and never takes back a released batch.
14. No household is closed as unreachable while the time that neighbors gave last is an untried working time, which is one with no miss that counts.
15. Every open visit that goes against an appointment, a trip or a language is listed as one to stop, and no other.

## Other rules
- Each village is given a protocol. The default is four attempts, at three times of day, on two days, and a wait of at most 7 days. Only its working times can be changed afterward. They may be listed in any order, and a repeat counts once.
- Only `away` counts as an attempt, and at most once in a slot. An appointment or a language barrier starts the count again: only misses in later slots than the latest such visit count, in whatever order the reports arrive. Unless the household's trip is cancelled, misses dated before its return date don't count either, even once it's over.
- Timing looks only at those of a household's own misses that count. The village's learning, and what neighbors said, come from every report, but a trip teaches it nothing.
- If reports disagree, `declined` wins, then `interviewed`, `ineligible` and `unable`. No later report undoes one of those, but a refusal after an interview takes back consent, so the interview stops counting toward the target. A late report can reopen an unreachable household, and so can loading a save from a build that closed households sooner.
- A refusal is accepted even if it's misdated (with a date that exists) or its household is still in reserve. Any other report is turned away if it's dated after `now`, or its household hasn't been released.
- A miss, a trip, an appointment or a language barrier is turned away as `visit_too_old` if it's dated more than 21 days before `now`, by dates alone, unless it's an exact repeat of a recorded report. That reason comes after `not_in_sample` and `not_released`, and before those about appointments and return dates. A report that's already in a save stands, whatever its date.
- A report of any age can be withdrawn, given just as it was recorded. Everything is then worked out from the reports that remain, in the order that they were recorded. If it's sent again it's a new report, so it's recorded last, and may be too old.
- A withdrawal is turned away as `not_in_sample`, `no_such_report` or `only_refusal`, in that order. A refusal can be withdrawn only while the household has another, even if it was a mistake. That holds even if it's closed by some other report, since that one could be withdrawn next.
- A withdrawal neither ends an open visit nor reopens one that has ended. The household may be given out again in the same slot, and a hand-back of the earlier visit doesn't end the new one.
- An appointment is for a later slot than its visit, and at most `appointment_days` ahead (7 by default). For "come back in an hour", the interviewer keeps the visit and reports it afterward.
- An appointment beyond that limit is turned away, so the team has to agree on an earlier date or report `unable`. If the visit is handed back instead, the household is given out again at once. A household may make any number of appointments.
- The appointment made last stands until the household is visited in that slot or later. A missed one is offered again at the same time of day, and after two days at any working time.
- A trip's return date has to be later than its visit's date, and may be any distance ahead.
- A household's trip is the one reported from the latest slot. An earlier one has no more effect, even if its return date was later. An appointment made in the trip's slot or a later one cancels it, and so does a language barrier met in a later slot. Within one slot, in either order, the trip and the language both hold. Otherwise it stands until the household is visited on the return date or later.
- While its trip stands, a household is `travelling`, which is open. From the return date on, it's due a return visit at any working time, even if it was owed a language callback when it left.
- If an appointment and a trip both stand, only the one with the later date governs, and on a tie the appointment.
- A household is `deferred` if the appointment or trip that governs is for more than `waiting_days` after its earliest recorded visit, even a miss, by dates alone. An outcome that ends the work, or an open visit, comes first. The limit is 0 or more, or there's none, as in every village that was saved before there were limits.
- A deferred household isn't open, so it doesn't keep the team, and isn't counted on when reserves are considered. It's still given out or listed as left over just as it would be with no limit, and later reports decide its status afresh.
- The outstanding households are the released ones that are open or deferred, in drawn order.
- Outside the working times, a plan has only households whose governing appointment, due now or overdue, is for that time of day. No other is given out or listed as left over, but reserves are still released.
- An open visit ends with a report from its interviewer for its slot or a later one, or with anybody's report that ends the work there. A visit that was made early has to be handed back as well as reported.
- Visits go out in this order: appointments, overdue appointments, language callbacks, return visits, revisits (those nearest their best time first), first visits. Ties go by drawn order.
- Of two appointments, trips, languages or neighbors' times that were heard in one slot, the one recorded last stands. An exact repeat isn't recorded again.
- A language reported at the door replaces those in the sample. Language codes are compared exactly.
- A household whose language nobody speaks stays open, and keeps the team in the village, until the field program reports it as `unable`. That's counted apart from `unreachable`.
- A revisit isn't made before the time that neighbors gave, or at a time of day or on a date whose repeat would add to the attempts needed.
- A revisit waits up to two days for a time of day that's at least 60% as promising as its best. A revisit that would complete the required attempts waits for the best, however long that takes. That's the time that neighbors gave last, if it's an untried working time.
- A household that has had its required attempts stays `waiting` while the time that neighbors gave last is an untried working time, and is revisited only at that time of day. Changing the working times can close or reopen such a household, and changes no other status.
- Each village learns for itself, by time of day and by whereabouts (fields, market or unknown), from visits and from what neighbors say. Every different report counts, even two from one slot. A time of return that has already passed means tomorrow. It starts by guessing that later is better. It doesn't learn days of the week.
- A miss that names a place, with what neighbors said then, teaches that place and no other. Whatever else a household teaches goes to the place named most recently in its slot or before, or failing that in the earliest slot that names one. If a slot names two, that's the last recorded. A household that names none teaches unknown whereabouts, and one that was never found away teaches nothing. Its own revisits go by the place named last.
- Reserves are needed only once the target can't be met even if every open household answers. They're never released on a forecast.
- A released batch is worked to the end even if the target is met first, so a village can end with more interviews than its target.
- A save whose checksum doesn't match is refused, and never repaired. Its spacing and the order of its members may change, but nothing else. One that has no checksum still loads, as the older form, and gets a checksum when it's next saved.
