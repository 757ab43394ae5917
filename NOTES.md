# Notes

## Open questions for the owner
- **How many attempts are required?** The spec gives no numbers, so each village is given a protocol. The default is four attempts, at three times of day, on two days.
- **When are reserves needed?** Here, only once the target can't be met even if every open household answers. That never releases a batch on a guess, but a team may stay longer than if batches were released on a forecast.
- **What if a household declines after its interview?** That's taken as withdrawing consent, so the interview stops counting toward the target.
- **What if nobody can be found who speaks a household's language?** It stays open and keeps the team in the village, until the field program reports it as `unable`. That's counted apart from `unreachable`. Who may report it is left to the field program.

## Rules that must always hold
1. A household that declines is never visited again.
2. No household is closed as unreachable before the required attempts at different times of day, or while we owe it a visit.
3. Reserve households are released only as whole batches, in their drawn order, and only when they're needed.
4. A team isn't told to leave while a released household is still open, or while the village is short of its target and has reserves left.
5. Nobody is sent to a household whose language they don't speak, or before the appointment that it asked for.
6. A household is given to one interviewer at a time, and isn't given out again until we know how that visit went.
