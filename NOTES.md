# Notes

## Open questions
None.

## Rules that always hold
### Who may see and do what
- A **substitute** sees only their own entries and totals. They accept or decline what's in pencil, withdraw from what's in ink, and write remarks on their own entries. No page or mail tells them of another's entries or hours, or of anyone else's email address.
- The **office** sees every entry and total. It offers, changes, corrects and cancels bookings, marks no-shows, writes remarks, closes months, and invites and disables substitutes.
- The **head** does all that the office does, and also overrules no-shows, sets the cutoff, gives out roles and loads the sample school.
- A visitor sees nothing, and nobody joins without an invitation.
- Nobody answers for a substitute, and nobody is the office for a booking of their own.
- Only a head changes a name, except that the office can invite a substitute again under another until they've joined or have an entry. Once they have an entry, the office's invitation has to give the name exactly as it stands, or nothing is saved or mailed.
- Someone who has entries can be disabled but not removed. Their entries stand, and count.

### The book
- Nobody can rewrite or remove a margin note, change a booking without leaving one, or give a booking to another substitute. Each note has the name of whoever wrote it, and the server's time.
- A booking turns to ink only when its substitute accepts the wording that's in pencil. Changing the date or hours puts it back in pencil.
- A decision on a booking is refused, and changes nothing, if any note but a remark has been written on it since the person looked. So is a change, a cancellation or a no-show if the cutoff of its ink has passed since then.
- Nobody can accept hours that have begun, unless they had already begun when the office penciled them.
- Only a correction changes a booking's teacher and class, and it changes nothing else: not the hours, ink or pencil, the cutoff, the moment of a lapse, or what's owed. The margin has them before and after, and always shows which the substitute accepted.
- Canceling or changing an inked booking after its cutoff leaves the agreed hours owed, and so does overruling a no-show. Nothing else does, and nothing undoes it.
- After the cutoff, a substitute loses agreed hours only by withdrawing, or by a signed no-show once they've begun.
- Only ink is marked a no-show, and only a head overrules one, once. Each needs a reason.
- Once a booking is canceled, declined, withdrawn from or marked a no-show, it stays struck out, and takes only remarks and that one overruling.
- Nobody is inked into two bookings that overlap, and nobody's total counts the same minute twice.

### Closed months
- A month is closed only once it's over by the school's clock. The first closing takes all earlier months with it, and after that they close one at a time, in order.
- A closing is refused, and changes nothing, if any item, no-show or adjustment of a month that it closes has come, gone or changed since the office looked. That includes a correction, or another entry or note for the same hours, but not a remark, a new name or a change to what's in pencil.
- A closed month's list, items, teachers, classes and figures never change, and nobody can remove or rewrite its closing, which has its author's name and the server's time.
- The hours beside a note behind an adjustment are in the month that it adjusts.
- No hour is paid twice or lost. A substitute's hours to pay in all closed months, plus the last balance carried forward, equal what those months were due at the latest closing.

## Other rules
### Dates and times
- Dates and times are the school's, and its time zone is fixed once the book has an entry. When the clocks change, a time that comes twice is its first, and one that's skipped is put off by as much as they jump, though never past the end of its hours.
- The cutoff is a time of day, some school days before the booking, and is never later than the booking's start. Every day but Saturday and Sunday is a school day. A change at the very moment of the cutoff is in time.
- Each wording keeps the cutoff that applied when it was penciled, whatever the head sets later.
- A booking lies within one day, and within a year of today. One may begin as another ends.
- An offer lapses when its hours begin, or when they end if it was penciled after they began. Hours that are over need the "already worked" box, and then never lapse. The office can pencil a lapsed offer in again, even for the same hours.

### Entries and forms
- The office can correct a booking that's in pencil or ink, even if it has lapsed or is over. A correction that changes nothing is refused, and a change of case or spacing counts. Everything but a closed month then gives the new teacher and class, even for hours that an earlier change left owed.
- A substitute can withdraw from ink even after its hours. A withdrawal or a no-show frees the hours, and stops them counting.
- Each person may write 20 remarks on an entry, of up to 300 characters. A remark says "for the office" unless it's the substitute's own.
- As the office types an offer or a change, the form says whether the substitute is already inked at those hours, or else has another offer. Those forms and the correction's also warn of each other entry for that teacher at those hours. The warnings leave out lapsed offers and the booking itself, say nothing until the server has answered, and never refuse.
- In the forms that change and correct a booking, a field that the clerk hasn't altered follows the booking, and one that she has keeps her typing. If she types back what the booking now has, and leaves the field, it follows again.
- A disabled substitute's hours that are in ink or still on offer, and aren't over, are marked "Substitute disabled" for the office: on the entry, in its dialogs, in a warning of a class booked twice and on the statement.

### Names
- Two teachers' or substitutes' names match if they differ only in case and extra spaces.
- The payroll sheet always has each address. Where substitutes' names match, the office also sees their addresses in the forms, the month's list and their statements. A namesake is any other substitute or person with entries, even one who is disabled or has nothing that month.
- A margin note or a closing keeps the name that it was signed with, and adds the present one if that differs. Everywhere else, names and addresses are the present ones, even in a closed month.

### Months
- A month's total has the hours that are in ink, including days still to come, and those that are owed. Owed hours belong to the month in which they were to be worked. Minutes that would count twice are taken off as "Overlap".
- A month's list has everyone with an entry that is or was for one of its days, and anyone with an adjustment or a balance, even if they're disabled.
- A statement lists each of its month's no-shows that hasn't been overruled, counted as nothing. One that's marked after its month has closed shows only as a note behind the adjustment, and on no statement if it changes no total.
- Before closing a month, the office sees everyone's hours to pay, how many entries are in pencil, and the total of each earlier month that closes with it. If someone else closes a month meanwhile, her dialog says whether her own is now closed, or else which has to close first.
- The book can still be written in on a closed month's days. What that month would total now, less its closed total and the adjustments for it that are already closed, is an adjustment in the first open month, unless it's zero. That goes for a month before the first closing too, even one that had no entries.
- An adjustment links to each note that has added or ended hours in its month since that month was last closed or adjusted, apart from hours that came and went in between. Beside each are the hours that it inked, left owed or ended, which for a change are those that it struck out.
- Hours to pay are the month's total, plus adjustments, plus anything brought forward. Below zero they're zero, and the balance is carried forward. The next month brings it forward once this one is closed, and so on until it's worked off.
- The payroll sheet rounds each figure to a hundredth of an hour by itself, and the book keeps minutes. An open month's file name ends in "-draft.csv".

### Mail
- A substitute is mailed when the office offers, changes, corrects or cancels their booking, or marks or overrules a no-show. A correction's mail has the old teacher and class too, and doesn't ask them to accept an offer that has lapsed. What's owed goes by the note's time, and not the mail's.
- Each withdrawal or decline is mailed to everyone who has joined the office, heads included, unless they've left it before the mail goes out.
- A closing mails everyone on that month's list their own hours to pay, even if those are zero. The earlier months that a first closing takes with it mail nobody.
- Nobody who is disabled gets any of this mail, and loading the sample school sends none.
