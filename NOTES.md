# Notes
README.md explains the terms.

## Rules that must always hold
1. A household that declines is never visited again.
2. No household is closed as unreachable until the misses that count cover the required attempts at different times of day, or while we owe it a visit, as for an untried neighbors' time that's a working time.
3. Changing the working times never lowers the required attempts, times of day or days.
4. Reserve households are released only as whole batches, in their drawn order, and only when they're needed. A released batch is never taken back.
5. A team isn't told to leave while a released household is open, or while the village is short of its target and has reserves left.
6. Nobody is sent to a household whose language they don't speak, before its standing appointment or the return date of its standing trip, or outside the working times unless it asked for that time of day.
7. Every open visit that goes against an appointment, a trip or a language is listed as one to stop, and no other.
8. A household is given to one interviewer at a time, and isn't given out again until we know how that visit went.
9. A household is deferred only for a reported date beyond the limit, never for being hard to find.
10. Every released household is either outstanding or closed, and never both.
11. A withdrawal removes that one report and no other, and the report then counts for nothing, unless it's sent again.

## Other rules
### Reports
- A report is turned away for the first reason that applies: `not_in_sample`, `not_released`, `visit_in_future`, `visit_too_old`, and then those about its appointment or return date. For a withdrawal the order is `not_in_sample`, `no_such_report` and `only_refusal`.
- A report's age, `appointment_days` and `waiting_days` go by dates alone, and either setting may be 0. A report that's already in a save stands, whatever its date.
- A late report can reopen an unreachable household, and later reports decide a deferred one's status afresh. A refusal after an interview takes back consent, so the interview stops counting toward the target.
- An appointment can't be in its visit's own slot, so for "come back in an hour", the interviewer keeps the visit and reports it afterward. A household may make any number of appointments.
- A trip may be of any length. It replaces any earlier one, even one with a later return date.

### Plans
- Working times may be listed in any order, and a repeat counts once. Language codes are compared exactly.
- A missed appointment is offered again at the same time of day, and after two days at any working time.
- From its return date on, a travelling household is due a return visit at any working time, even if it was owed a language callback when it left.
- A neighbors' time that had already passed when it was given means the next day.
- A required revisit isn't made at a time of day or on a date whose repeat would add to the attempts needed.
- A revisit waits up to two days for a time of day that's at least 60% as promising as its best. One that would complete the required attempts waits for the best, however long that takes. That's the neighbors' time, if it's an untried working time.
- Among revisits, those nearest their best time go first. Other ties in a plan go by drawn order.
- A household may be given out again in the slot of a visit that was handed back, or whose report was withdrawn.
- Reserves are released outside the working times too. A released batch is worked to the end, so a village can end with more interviews than its target.

### Learning
- Each village learns for itself, by time of day and by whereabouts (fields, market or unknown), from visits and from what neighbors say. It starts by guessing that later is better, and doesn't learn days of the week.
- Learning and the neighbors' time come from every different report, even two from one slot or a miss that no longer counts, but a trip teaches nothing. Of a household's own misses, only those that count weigh against a time of day.
- A miss that names a place, with what neighbors said then, teaches that place and no other. Whatever else a household teaches goes to the place named most recently in its slot or before, or failing that in the earliest slot that names one. If a slot names two, that's the last recorded. A household that names none teaches unknown whereabouts, and one that was never found away teaches nothing. Its own revisits go by the place named last.

### Saves
- A save whose checksum doesn't match is refused, and never repaired. Its spacing and the order of its members may change, but nothing else. One that has no checksum gets one when it's next saved.
