# Notes

## Rules that always hold
### Who may see and do what
- A **substitute** sees only their own entries and totals. They accept or decline what's in pencil, withdraw from what's in ink, and write remarks on their own entries.
- The **office** sees every entry and total. It offers, changes and cancels bookings, writes remarks, and invites and disables substitutes.
- The **head** does all that the office does, and also sets the cutoff, gives out roles, corrects names and loads the sample school.
- A visitor sees nothing, and nobody joins without an invitation.
- Nobody answers for a substitute, and nobody is the office for a booking of their own.
- No page or mail tells a substitute of another's entries or email address.
- Once someone has an entry, nobody but a head can change their name.

### The book
- Nobody can rewrite or remove a margin note, or change a booking without leaving one.
- A margin note has the name of whoever wrote it, and the server's time.
- A booking turns to ink only when its substitute accepts the wording that's in pencil.
- An acceptance of anything but the latest wording is refused, and changes nothing.
- Nobody can accept hours that have begun, unless they had already begun when the office penciled them.
- Changing the date or hours puts a booking back in pencil.
- Canceling or changing an inked booking after its cutoff leaves the agreed hours owed. Nothing else does.
- Once a booking is canceled, declined or withdrawn from, it stays struck out.
- Nobody is inked into two bookings that overlap.
- Nobody's total counts the same minute twice.

## Other rules
- The cutoff is a time of day, some school days before the booking, and is never later than the booking's start. A change at the very moment of the cutoff is in time.
- Holidays don't move the cutoff. Every day but Saturday and Sunday is a school day.
- Each wording keeps the cutoff that applied when it was penciled, whatever the head sets later.
- Dates and times are the school's. Its time zone is fixed once the book has an entry.
- A booking lies within one day, and within a year of today. One may begin as another ends.
- A wording that's penciled before its hours begin lapses at the moment that they begin. One that's penciled at or after its start lapses at its end, and hours that are written up once they're over never lapse. Nor does ink.
- The office can pencil a lapsed offer in again, with the same hours or others. Only hours that are over need the "already worked" box, and the substitute still has to accept them.
- When the clocks change, a time that comes twice is its first, and one that's skipped is put off by as much as they jump. Hours never begin later than they end.
- The office may offer hours that overlap someone's ink. It's warned, and they can't accept until the ink is gone.
- Two substitutes may be inked, and paid, for one class. The forms that offer and change a booking warn of each other entry for that teacher that overlaps the typed hours and is in ink or still on offer. They never refuse.
- Two teachers' or substitutes' names match if they differ only in case and extra spaces.
- A booking's substitute, teacher and class don't change.
- Withdrawing leaves nothing owed, but doesn't undo what an earlier late change left owed.
- A no-show counts unless the substitute withdraws, which they can do even afterward.
- The office's changes are refused too if the booking has changed, or its cutoff has passed, since they looked.
- A remark isn't part of the wording. Each person may write 20 on an entry, of up to 300 characters.
- A month's total has the hours that are in ink, including days still to come, and those that are owed. Owed hours belong to the month in which they were to be worked.
- An hour that's both owed and inked counts once. The statement shows what was taken off as "Overlap".
- A month doesn't close, so a later withdrawal or write-up changes its total.
- Someone who has entries can be disabled but not removed. Their entries stand, and count.
- A disabled substitute's hours that are in ink or still on offer, and aren't over, are marked "Substitute disabled" for the office: on the entry, in its dialogs, in a form's warning and on the statement. A struck wording isn't marked.
- Two people may share a name. The payroll sheet always has each address. Where substitutes' names match, the office also sees their addresses in the offer form, the forms' warnings, the month's list and their statements. A namesake is any other substitute or person with entries, even one who is disabled or has nothing that month.
- A change of name leaves no note.
- The margin keeps each name as it was signed, and adds the author's present name if that differs. A remark says "for the office" unless it's the substitute's own.
- Until a substitute has joined or has an entry, the office can correct their name by inviting them again. Once they have an entry, it has to give the name exactly as it stands, or nothing is saved or mailed. A head may give another.
- A substitute is mailed when the office offers, changes or cancels their booking, unless they're disabled. What's owed goes by the note's time, and not the mail's.
- Each withdrawal or decline is mailed to everyone in the office, heads included, who has joined and isn't disabled. Someone who is demoted or disabled before it goes out doesn't get it. Loading the sample school mails nobody.
