# Notes

## Open questions
The spec doesn't settle these. Each can change what someone is paid, so they need the owner's answer before a real school relies on the book.
- **May an offer be accepted once its hours have begun?** It may, until they end. Accepting 8:00–3:00 at 2:59 earns all seven hours, and the office can't undo that. Offers could lapse at their start instead, and the office would write up late arrivals.
- **May two substitutes be inked for one class?** They may. If the office asks two people and both accept after the cutoff, both are paid. The second could be refused, but then the book needs a list of teachers, who are free text now.
- **Does a month ever close?** It doesn't. A withdrawal, or an acceptance of written-up hours, changes its total however long ago it was paid, and nothing points that out. The office could close each month, with later differences carried forward.
- **Should the office be told when cover falls through?** Nobody is mailed about a withdrawal or a declined offer. A disabled substitute's bookings stay in ink, unmarked, and are counted until the office cancels them. Both could be listed for the office to act on.
- **May two people have the same name?** They may, and then the payroll sheet, the offer form and two clerks' signatures don't tell them apart. Only People does. Names could be unique, or the sheet could have email addresses.
- **Should a change of name leave a note?** It doesn't, and it changes the heading of all that substitute's entries. Besides the head, the office can do it to someone who hasn't joined, even once they have offers. That could be left to the head.
- **Is an hour that's both owed and inked paid twice?** A late change from 8:30–3:30 to 8:30–12:00 leaves all seven hours owed, and the substitute may then accept the morning too. We count each minute of a day once, so that comes to seven hours and not ten and a half. The month's statement shows what was taken off as "Overlap".
- **Do holidays move the cutoff?** The book knows only that Saturday and Sunday aren't school days, so a cutoff can fall on a day when the office is shut.
- **What if a substitute doesn't turn up?** The office can't take agreed hours away after the cutoff. It can write a remark in the margin, and the substitute can withdraw, even afterward.

## Rules that always hold
### Who may see and do what
- A **substitute** sees only their own entries and totals. They accept or decline what's in pencil, withdraw from what's in ink, and write remarks on their own entries.
- The **office** sees every entry and total. It offers, changes and cancels bookings, writes remarks, and invites and disables substitutes.
- The **head** does all that the office does, and also sets the cutoff, gives out roles, corrects names and loads the sample school.
- A visitor sees nothing, and nobody joins without an invitation.
- Nobody answers for a substitute, and nobody is the office for a booking of their own.

### The book
- Nobody can rewrite or remove a margin note, or change a booking without leaving one.
- A margin note has the name of whoever wrote it, and the server's time.
- A booking turns to ink only when its substitute accepts the wording that's in pencil.
- An acceptance of anything but the latest wording is refused, and changes nothing.
- Changing the date or hours puts a booking back in pencil.
- Canceling or changing an inked booking after its cutoff leaves the agreed hours owed. Nothing else does.
- Once a booking is canceled, declined or withdrawn from, it stays struck out.
- Nobody is inked into two bookings that overlap.
- Nobody's total counts the same minute twice.

## Other rules
- The cutoff is a time of day, some school days before the booking, and is never later than the booking's start. A change at the very moment of the cutoff is in time.
- Each wording keeps the cutoff that applied when it was penciled, whatever the head sets later.
- Dates and times are the school's. Its time zone is fixed once the book has an entry.
- A booking lies within one day, and within a year of today. One may begin as another ends.
- An offer lapses when its hours end. The office can write up hours that were already worked, or pencil a lapsed offer in again as worked, and the substitute still has to accept them.
- The office may offer hours that overlap someone's ink. It's warned, and they can't accept until the ink is gone.
- A booking's substitute, teacher and class don't change.
- Withdrawing leaves nothing owed, but doesn't undo what an earlier late change left owed.
- The office's changes are refused too if the booking has changed, or its cutoff has passed, since they looked.
- A remark isn't part of the wording. Each person may write 20 on an entry, of up to 300 characters.
- A month's total has the hours that are in ink, including days still to come, and those that are owed. Owed hours belong to the month in which they were to be worked.
- Someone who has entries can be disabled but not removed. Their entries stand.
- The margin keeps each name as it was signed, and adds the author's present name if that differs. A remark says "for the office" unless it's the substitute's own.
- Until a substitute has joined, the office can correct their name by inviting them again.
- A substitute is mailed when the office offers, changes or cancels their booking, unless they're disabled. What's owed goes by the note's time, and not the mail's.
