# Reviews

## 2027-01-08, of 2e1fba8
One small bug, which changes nobody's pay. Nothing that I tried lost data, paid a wrong total, or showed a substitute another's entry.

### The bug: a closing is accepted though its items have changed since the office looked
NOTES.md says that any change to a month's items or adjustments stops a closing, "even if the totals come out the same". Each of these should be refused, and each closes the month for good on something that Olga never saw. The school and its people are those of src/cast.tests.

- **Another entry for the same hours.** Sam is in ink for March 2, 8:00–3:00, for Mr. Reed, Math. On April 1 Olga opens "Close the month" for March, and her page goes offline for five minutes. Sam withdraws. Hal writes up the same hours for Ms. Cole, Science, and Sam accepts. Her page comes back, and she presses "Close it for payroll". March closes at that first press, with entry 2, for Ms. Cole, in place of entry 1. The same happens if Hal marks entry 1 a no-show in place of the withdrawal, and the closed statement then has that no-show too. Correcting entry 1 to Ms. Cole, Science does stop the closing.
- **An adjustment for another day.** Sam is in ink for March 2 and 3, 8:00–3:00, and March is closed. Olga marks March 2 a no-show, so April has an adjustment of −7 h that links to that one note. On May 3 she gets `closing/preview` for April. Hal overrules that no-show, and marks March 3 one. `closing/close` with her preview's version succeeds, and the closed adjustment is for March 3, with three notes.

A page that stays online sees the steps in between, and stopped her press when I tried the withdrawal that way. So this takes a page that has fallen behind, or a direct call.

### For the owner to decide
I tried each of these. None is a bug by NOTES.md, but each could hurt someone.
1. **A second press undoes the other person's correction.** Olga's form has Mr. Reed, and she types the class Gym. Hal corrects the teacher to Ms. Cole. Her press is refused, and the dialog's heading says Ms. Cole, but her field still has Mr. Reed. Her next press saves Mr. Reed, Gym, though she never touched the teacher.
2. **A write-up on the wrong day is paid twice if it's changed.** On March 10 Olga writes up March 8, meaning March 9, and Sam accepts. She changes the date, and he accepts again. He's due 14 h for one day's work. The dialog warns of that, but once she has pressed, not even a head can take back the 7 h that are owed.
3. **A substitute can withdraw from a day that's worked and closed.** Tia withdraws in April from March 3, and carries −7 h forward. The dialog says that she gives up the 7 h, and "If it's soon, please call the office too". It doesn't say that they've been paid, and will come off her next pay.
4. **Mail can arrive out of order after the relay has been down.** Olga corrected a booking twice and then canceled it, during a 35-minute outage. Sam got the cancellation first, and then both corrections, which read as if he were still booked. Only the time in each mail's text says otherwise.
5. **A correction relabels hours that are owed for another day.** Sam accepts Tuesday for Mr. Reed, Math. Olga moves it late to Thursday, and corrects it to Ms. Cole, Science. His statement now says that he's owed Tuesday for Ms. Cole, Science. The margin has what he accepted.
6. **A closed statement keeps a mistyped teacher,** although the ticket says that statements give the new one. This is the first open question in NOTES.md.
7. **A first closing can be of any past month.** I closed March 2017 in a book that began in 2027. March 2027 then has no Close button, and won't until the 119 months between are closed one at a time.
8. **An offer that's penciled a minute after its start can be accepted a minute before its end,** for all of its hours. Tia accepted 8:00–3:00 at 2:59 pm, and was due 7 h. The office has to notice, and mark a no-show.

### What I tried
- **The built server, with a mail relay on the loopback address:** a visitor and another substitute on ten calls each; a repeated offer, before and after a `kill -9`; 28 races of four overlapping acceptances and a correction; three closings at once; two heads demoting each other; restarts with ADMIN_EMAIL naming a disabled head or a substitute; a mailbox that defers its mail; control characters, markup and 80 or 81 emoji in a correction; the limits on dates, and the hour that the clocks skip.
- **A year of 6,216 bookings,** with late changes, corrections, withdrawals, no-shows and overrulings between twelve closings. After each closing, everyone's pay matched my own count of their minutes. The last closing, the week, the open month and the list of offers each took under 50 ms.
- **The page, in scenes and in Chromium:** typing left in a dialog that's then opened for another entry; an offer whose replies are lost for two minutes; a session that ends, and a correction, while the Accept dialog is open; a mistake in a form that has also gone stale; odd addresses; the payroll sheet with odd names and negative hours; the longest labels, a phone's width, and printing.

I didn't try a book saved by an earlier build, or the sample school.
