# Reviews

## 2027-01-08, of 34423ac
A second look at the same code, where the review below didn't go. Two small bugs, neither of which changes anyone's pay. Nothing that I tried lost history, paid a wrong total, or showed a substitute another's entry. The bug below is still open, since no code has changed. The school and its people are those of src/cast.tests.

### The bugs
1. **The office is told that a month is closed when it's open.** No month has been closed, and Sam is in ink for March 2. On April 1 Olga opens "Close the month" for March. While her dialog is open, Hal closes January. She should be told that February now has to close first. Her dialog, headed "Close March 2027", says "This month has just been closed.", and loses its button. March is still open, so its figures can still change after she has sent them to payroll. This can only happen at a book's first closing.
2. **A Turkish name doesn't match its own capitals.** Sam is in ink for March 2, 8:00–3:00, for "Mr. Yılmaz". Olga types an offer for that day, covering for "MR. YILMAZ". NOTES.md says that names match if they differ only in case, so she should be warned of a class booked twice. She isn't, though "mr. yılmaz" brings the warning. Nor does the offer form show the addresses of two substitutes named "Ali Yılmaz" and "ALI YILMAZ".

### For the owner to decide
I tried each of these. None is clearly ruled out by NOTES.md, but each could hurt someone.
1. **The Change form doesn't warn that the substitute is already in ink at the new hours,** as the offer form does. Sam is in ink on Tuesday for Mr. Reed, and on Wednesday for Ms. Cole. Olga moves Tuesday's booking to Wednesday, in time, and the dialog says only that this adds nothing to what's owed. She sees the overlap once it's saved. By then Tuesday's ink is gone, and Sam can't accept the new wording.
2. **An adjustment can show hours other than those that it pays.** March is closed. Olga writes up March 31, 8:00–3:00, and Tia accepts. Olga changes it to April 6, 8:00–12:00, and Tia accepts that. Her April statement has 4 h for April 6, and a March adjustment of 7 h that also reads "Tue, Apr 6, 8:00 am – 12:00 pm". The figures are right, but it looks as if April 6 is paid twice, and March 31 is on no statement. Only the link leads to it.
3. **A cancellation's mail can be dropped, and the office isn't told.** The relay answered "552 mailbox full" for Tia's. It was given up after that one try, and only the server's log says so. She also gets nothing if she's disabled at the cancellation and then enabled again. Either way she may come in, and be owed nothing.
4. **"These hours have already been worked" does nothing until the hours are over.** At 2:45 pm Olga checks it, and writes up Sam for that day, 8:00–3:00. His mail says "It's in pencil until you accept it", with no deadline. At 3:10 it has lapsed, his list of offers is empty, and he's due nothing until she pencils it in again. Had she waited until 3:00, it would never have lapsed.
5. **A head's invitations outlast the head.** Hope invites an address as a head, and Hal then disables her. Three days later its link still works, and that new head disables Hal. The list of people shows the invitation, but not who sent it.
6. **A clerk can close a month that pays her.** Sam worked March 2, joined the office, and closed March himself.

### What I tried
- **Books saved by earlier builds:** one book, written in at random by fdcaecf, 9da27e3, 0d5ee10, 566fa97 and this build in turn, with three closings, and with mail queued at each upgrade. Its history and totals came through each time, all the mail went out, and the pay matched my own count of the minutes. The oldest book also opens directly. Going back a build is refused, and harms nothing. An Accept dialog left open through an upgrade and a correction is refused.
- **The sample school,** loaded at eleven times in each of three zones, including noon, a weekend, the change of the clocks and a month's last day. Its totals were always the same. Every zone that Chromium lists is in the school's list.
- **The data folder:** a journal that's cut short, missing or has a bit flipped, and a second server on the same folder. Each is refused at the start. A folder that's reached through a link works.
- **43,800 bookings for 60 substitutes,** with seven closings and 2,129 entries in pencil. Each closing, the week, the month and the list of offers took under 0.3 s, and a restart took 0.4 s.
- **Accounts:** odd and accented addresses, a disabled invitee's link, inviting her again, and ADMIN_EMAIL naming an invitee who has entries.
- **The page, in Chromium:** scrolling and printing a list of 250 substitutes and a statement of 132 items; the offer form's choice while people are invited, renamed and disabled; a clerk who is demoted with a dialog open; signing in from an entry's link; and a script tag in the first screen that the server draws.

I didn't try out/backup, the Docker image, a relay with TLS, or any browser but Chromium.

## 2027-01-08, of 2e1fba8
One small bug, which changes nobody's pay. Nothing that I tried lost data, paid a wrong total, or showed a substitute another's entry.

### The bug: a closing is accepted though its items have changed since the office looked
NOTES.md says that any change to a month's items or adjustments stops a closing, "even if the totals come out the same". Each of these should be refused, and each closes the month for good on something that Olga never saw. The school and its people are those of src/cast.tests.

- **Another entry for the same hours.** Sam is in ink for March 2, 8:00–3:00, for Mr. Reed, Math. On April 1 Olga opens "Close the month" for March, and her page goes offline for five minutes. Sam withdraws. Hal writes up the same hours for Ms. Cole, Science, and Sam accepts. Her page comes back, and she presses "Close it for payroll". March closes at that first press, with entry 2, for Ms. Cole, in place of entry 1. The same happens if Hal marks entry 1 a no-show in place of the withdrawal, and the closed statement then has that no-show too. Correcting entry 1 to Ms. Cole, Science does stop the closing.
- **An adjustment for another day.** Sam is in ink for March 2 and 3, 8:00–3:00, and March is closed. Olga marks March 2 a no-show, so April has an adjustment of −7 h that links to that one note. On May 3 she gets `closing/preview` for April. Hal overrules that no-show, and marks March 3 one. `closing/close` with her preview's version succeeds, and the closed adjustment is for March 3, with three notes.

A page that stays online sees the steps in between, and stopped her press when I tried the withdrawal that way. So this takes a page that has fallen behind, or a direct call.

### For the owner to decide
I tried each of these. None is a bug by NOTES.md, but each could hurt someone.
1. **A second press undoes the other person's correction.** Olga's form has Mr. Reed, and she types the class Gym. Hal corrects the teacher to Ms. Cole. Her press is refused, and the dialog's heading says Ms. Cole, but her field still has Mr. Reed. Her next press saves Mr. Reed, Gym, though she never touched the teacher.
2. **A write-up on the wrong day is paid twice if it's changed.** On March 10 Olga writes up March 8, meaning March 9, and Sam accepts. She changes the date, and he accepts again. He's due 14 h for one day's work. The dialog warns of that, but once she has pressed, not even a head can take back the 7 h that are owed.
3. **A substitute can withdraw from a day that's worked and closed.** Tia withdraws in April from March 3, and carries −7 h forward. The dialog says that she gives up the 7 h, and "If it's soon, please call the office too". It doesn't say that they've been paid, and will come off her next pay.
4. **Mail can arrive out of order after the relay has been down.** Olga corrected a booking twice and then canceled it, during a 35-minute outage. Sam got the cancellation first, and then both corrections, which read as if he were still booked. Only the time in each mail's text says otherwise.
5. **A correction relabels hours that are owed for another day.** Sam accepts Tuesday for Mr. Reed, Math. Olga moves it late to Thursday, and corrects it to Ms. Cole, Science. His statement now says that he's owed Tuesday for Ms. Cole, Science. The margin has what he accepted.
6. **A closed statement keeps a mistyped teacher,** although the ticket says that statements give the new one. This is the first open question in NOTES.md.
7. **A first closing can be of any past month.** I closed March 2017 in a book that began in 2027. March 2027 then has no Close button, and won't until the 119 months between are closed one at a time.
8. **An offer that's penciled a minute after its start can be accepted a minute before its end,** for all of its hours. Tia accepted 8:00–3:00 at 2:59 pm, and was due 7 h. The office has to notice, and mark a no-show.

### What I tried
- **The built server, with a mail relay on the loopback address:** a visitor and another substitute on ten calls each; a repeated offer, before and after a `kill -9`; 28 races of four overlapping acceptances and a correction; three closings at once; two heads demoting each other; restarts with ADMIN_EMAIL naming a disabled head or a substitute; a mailbox that defers its mail; control characters, markup and 80 or 81 emoji in a correction; the limits on dates, and the hour that the clocks skip.
- **A year of 6,216 bookings,** with late changes, corrections, withdrawals, no-shows and overrulings between twelve closings. After each closing, everyone's pay matched my own count of their minutes. The last closing, the week, the open month and the list of offers each took under 50 ms.
- **The page, in scenes and in Chromium:** typing left in a dialog that's then opened for another entry; an offer whose replies are lost for two minutes; a session that ends, and a correction, while the Accept dialog is open; a mistake in a form that has also gone stale; odd addresses; the payroll sheet with odd names and negative hours; the longest labels, a phone's width, and printing.

I didn't try a book saved by an earlier build, or the sample school.
