# Notes

## Open questions
None.

## Rules that always hold
### Who may see and do what
- A **substitute** sees only their own entries and totals. They accept or decline what's in pencil, withdraw from what's in ink, and write remarks on their own entries.
- The **office** sees every entry and total. It offers, changes, corrects and cancels bookings, marks no-shows, writes remarks, closes months, and invites and disables substitutes.
- The **head** does all that the office does, and also overrules no-shows, sets the cutoff, gives out roles, corrects names and loads the sample school.
- A visitor sees nothing, and nobody joins without an invitation.
- Nobody answers for a substitute, and nobody is the office for a booking of their own.
- No page or mail tells a substitute of another's entries or hours, or of anyone else's email address, a clerk's included.
- Once someone has an entry, nobody but a head can change their name.

### The book
- Nobody can rewrite or remove a margin note, or change a booking without leaving one.
- A margin note has the name of whoever wrote it, and the server's time.
- A booking turns to ink only when its substitute accepts the wording that's in pencil.
- An acceptance of anything but the latest wording is refused, and changes nothing.
- Nobody can accept hours that have begun, unless they had already begun when the office penciled them.
- Changing the date or hours puts a booking back in pencil.
- A booking's teacher and class change only by a correction, whose note gives them before and after. Any decision on the booking that was made on a view from before it is refused.
- A correction never changes anyone's hours, or what they're owed. Ink stays ink, pencil stays pencil, and the cutoff and the moment at which an offer lapses stay too.
- An entry's history always shows which teacher and class its substitute accepted.
- Canceling or changing an inked booking after its cutoff leaves the agreed hours owed, and so does overruling a no-show. Nothing else does.
- After the cutoff, a substitute loses agreed hours only by withdrawing, or by a signed no-show once they've begun.
- Only ink is marked a no-show, and only a head overrules one, once. Each needs a reason.
- Once a booking is canceled, declined, withdrawn from or marked a no-show, it stays struck out.
- Nobody is inked into two bookings that overlap.
- Nobody's total counts the same minute twice.

### Closed months
- A month is closed only once it's over by the school's clock. The first closing takes all earlier months with it, and after that they close one at a time, in order.
- A closed month's list, items and figures never change, and nobody can remove or rewrite its closing, which has its author's name and the server's time.
- A month closes only with the items, no-shows and adjustments that the office last looked at. If any has come, gone or changed, if only in the entry or note that it links to, the closing is refused and changes nothing.
- The hours beside a note behind an adjustment are in the month that it adjusts.
- No hour is paid twice or lost. A substitute's hours to pay in all closed months, plus the last balance carried forward, equal what those months were due at the latest closing.

## Other rules
- The cutoff is a time of day, some school days before the booking, and is never later than the booking's start. A change at the very moment of the cutoff is in time.
- Holidays don't move the cutoff. Every day but Saturday and Sunday is a school day.
- Each wording keeps the cutoff that applied when it was penciled, whatever the head sets later.
- Dates and times are the school's. Its time zone is fixed once the book has an entry.
- A booking lies within one day, and within a year of today. One may begin as another ends.
- A wording that's penciled before its hours begin lapses at the moment that they begin. One that's penciled at or after its start lapses at its end, and hours that are written up once they're over never lapse. Nor does ink.
- The office can pencil a lapsed offer in again, with the same hours or others. Only hours that are over need the "already worked" box, and the substitute still has to accept them.
- When the clocks change, a time that comes twice is its first, and one that's skipped is put off by as much as they jump. Hours never begin later than they end.
- The office may offer hours that overlap someone's ink, or change a booking to them, and they can't accept until the ink is gone. As the office types, both forms say that they're already inked, with those hours, or else that they have another offer. Neither counts a lapsed offer or the booking that's being changed, and neither refuses. Until the server has answered for the date that's typed, they say nothing.
- Two substitutes may be inked, and paid, for one class. The forms that offer, change and correct a booking warn of each other entry for that teacher that overlaps its hours and is in ink or still on offer. They never refuse.
- Two teachers' or substitutes' names match if they differ only in case and extra spaces. That goes by the usual rules for capitals, and not by the Turkish ones for ı and İ, so "Yılmaz" doesn't match "YILMAZ".
- A booking's substitute doesn't change.
- The office can correct the teacher, the class or both while a booking is in pencil or ink, even if it has lapsed or its hours are over. The limits are an offer's, and a remark is optional. It's refused if both are exactly as they were, so a change of case or spacing counts.
- After a correction, the daybook, the list of offers, open months' statements, warnings and later mail give the new teacher and class, even for hours that an earlier change left owed. An acceptance in the margin says which it was for, if those aren't the present ones.
- Withdrawing leaves nothing owed, but doesn't undo what an earlier late change left owed.
- A substitute can withdraw from ink even after its hours, until it's marked a no-show.
- A no-show frees its hours and stops them counting, but doesn't undo what an earlier late change left owed. Apart from being overruled, it takes only remarks.
- A statement lists each of its month's no-shows that hasn't been overruled, counted as nothing. One that's marked after its month has closed shows only as a note behind the adjustment, and on no statement if it changes no total.
- The office's changes are refused too if the booking has changed, or its cutoff has passed, since they looked. The cutoff's passing doesn't stop a correction.
- In the forms that change and correct a booking, a field that the clerk hasn't altered follows the booking, and one that she has keeps her typing. If she types back what the booking now has, and leaves the field, it follows again.
- A remark isn't part of the wording. Each person may write 20 on an entry, of up to 300 characters.
- A month's total has the hours that are in ink, including days still to come, and those that are owed. Owed hours belong to the month in which they were to be worked.
- An hour that's both owed and inked counts once. The statement shows what was taken off as "Overlap".
- A month's list has everyone with an entry that is or was for one of its days, and anyone with an adjustment or a balance, even if they're disabled.
- Before closing a month, the office sees everyone's hours to pay, and how many entries are in pencil. A remark, a new name or a change to what's in pencil doesn't stop the closing. Any change to its items, no-shows or adjustments does, even if the totals come out the same, or it's a correction to one of their entries, or it's in an earlier month that a first closing takes with it. She's shown each such month's total.
- If someone closes a month while the office has a closing's dialog open, that says that its own month has just been closed only if it has. If an earlier one now has to close first, it says that its month is still open, and names the first open one.
- A closed month's days still take every step, and the daybook shows them as they now stand. Its statements keep the teachers, the classes and the count of entries in pencil as they were at the closing, and show the present names and addresses of substitutes and clerks. Whoever closed it is named as in the margin.
- What a closed month would total now, less its closed total and the adjustments for it that are already closed, is an adjustment in the first open month, unless it's zero. That goes for a month before the first closing too, even one that had no entries.
- An adjustment links to each note that has added or ended hours in its month since that month's total was last closed or adjusted, apart from hours that came and went in between. Beside each are the date and hours that it inked, left owed or ended, which for a change are those that it struck out.
- Hours to pay are the month's total, plus adjustments, plus anything brought forward. Below zero they're zero, and the balance is carried forward. The next month brings it forward once this one is closed, and so on until it's worked off.
- The payroll sheet rounds each figure to a hundredth of an hour by itself, and the book keeps minutes. An open month's file name ends in "-draft.csv".
- Someone who has entries can be disabled but not removed. Their entries stand, and count.
- A disabled substitute's hours that are in ink or still on offer, and aren't over, are marked "Substitute disabled" for the office: on the entry, in its dialogs, in a warning of a class booked twice and on the statement. A struck wording isn't marked.
- Two people may share a name. The payroll sheet always has each address. Where substitutes' names match, the office also sees their addresses in the offer form, the forms' warnings, the month's list and their statements. A namesake is any other substitute or person with entries, even one who is disabled or has nothing that month.
- A change of name leaves no note.
- The margin keeps each name as it was signed, and adds the author's present name if that differs. A remark says "for the office" unless it's the substitute's own.
- Until a substitute has joined or has an entry, the office can correct their name by inviting them again. Once they have an entry, it has to give the name exactly as it stands, or nothing is saved or mailed. A head may give another.
- A substitute is mailed when the office offers, changes, corrects or cancels their booking, or marks or overrules a no-show, unless they're disabled. A correction's mail has the old teacher and class too, and doesn't ask them to accept an offer that has lapsed. What's owed goes by the note's time, and not the mail's.
- Each withdrawal or decline is mailed to everyone in the office, heads included, who has joined and isn't disabled. Someone who is demoted or disabled before it goes out doesn't get it. Loading the sample school mails nobody.
- A closing mails everyone on that month's list their own hours to pay, even if those are zero, unless they're disabled. The earlier months that a first closing takes with it mail nobody.
