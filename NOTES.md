# Notes

## Open questions
- **Which improvement is the "smallest", when measures have different units?** We compare each change as a percentage of the hotel's own figure, so 80% to 80.8% occupancy (1%) is nearer than 2.0 to 1.9 complaints (5%). The same goes for who is closest to catching it.
- **Can a closed month be corrected?** We say no, since by then every manager knows what to beat. A mistake that the director approves and closes is permanent.
- **Is "the table" a month's or a running one?** Each month has its own table, and the advice comes from that. A season's table adds up a calendar year.
- **Can one person manage two hotels?** We say no, since they'd see a rival's figures early. The director can still move a manager, or demote another director, while a month is open, and that person remembers what they saw.

## Rules that always hold
Who may see and do what:
- A visitor sees only the sign-in form. People join by a director's invitation.
- Only a director chooses the measures, the hotels and their managers, and opens or closes a month.
- Only a hotel's own manager enters its figures. A director can approve them or send them back, but can't change them.
- Only a director approves figures, and nobody approves figures that they sent themselves.
- A manager sees a rival's figures only after the director closes the month, and then only approved ones. Notes between a manager and the director are never shown to a rival.
- A manager who has no hotel in the league sees nothing of it.

Figures and months:
- Figures that change have to be approved again.
- A director never approves figures, or closes a month, on the strength of a screen that's out of date.
- Figures can only be entered or decided on while their month is open.
- A month closes with exactly the figures that were approved.
- A closed month never changes, whatever happens later to the measures or the hotels.

Points:
- On each measure, last place earns 1 point and each place above it earns 1 more. The size of a lead earns nothing.
- Tied hotels split the points for their places equally.
- A missing figure ranks below every real one.
- Every measure hands out the same total.
- The improvement that a manager is shown really would gain points, and no smaller one would pass a rival on that measure.

## Other rules
- One server holds one league, and one month is open at a time.
