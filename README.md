# The Cover Book

A school's register of substitute bookings, kept like a daybook. The office offers a booking in pencil, and it turns to ink when the substitute accepts. Every change leaves a name and a time in the margin. Inked hours that are called off after the cutoff are still owed, and each month's totals link back to the notes behind them. The office can correct a booking's teacher or class without touching its hours, and mark a no-show, which a head can overrule. It closes each month for payroll, and any later change to that month is an adjustment in the first open one. NOTES.md has the rules.

## Starting it
    ADMIN_EMAIL=you@example.com ADMIN_PASSWORD=choose-a-password stet run --watch

Open http://127.0.0.1:8081 and sign in with those, as the head. Then either open a real book and invite people, or load the sample school, whose secretary is ruth@example.com and whose substitutes are dana@, luis@, mei@ and owen@example.com. Nothing is ever removed from a book, so keep the sample off a real server. `stet run` prints mail instead of sending it. It and the tests need Node 22.15 or later.

A head gives out roles, and can demote or disable another head. People choose their own passwords by a mailed link, apart from the sample's.

## Limits
- Mail can come out of order, or be dropped, and the office isn't told.
- An invitation still works after its sender is disabled.
- Changing the date of an accepted write-up leaves the first day owed, so a wrong day should be marked a no-show and written up afresh.
- A first closing can be of any past month, and every later one then closes singly.
- Names match by the usual rules for capitals, and not by the Turkish ones for ı and İ.

## What's proved
`stet prove` shows what follows, for calls that don't panic. It takes Stet's store on trust, and its word for who is calling and at what rank.

**The book,** for every mutation and job:
- No booking is removed. Each change to one adds a margin note, and leaves the earlier ones as they were.
- A note is saved with the account that it was written for, that account's name at the time, and the server's time. The head can change any name, so the margin also shows the author's present name and side, which is only tested.
- Only someone of the office's rank or above offers, changes, corrects, cancels or marks a no-show, only a head overrules one, and never for themselves. Only the booking's substitute accepts, declines or withdraws.
- Only accepting what's in pencil makes ink, and a change of the date or hours is always in pencil. Only pencil is declined, and only ink is withdrawn from.
- Nobody accepts hours that have begun, unless they had begun when they were penciled. The same goes for hours that are over. Working out the moments at which they begin and end is only tested.
- Only ink is marked a no-show, once its hours have begun. Only a standing no-show is overruled. Each has a reason.
- A booking that's canceled, declined, withdrawn from or marked a no-show stays struck out, and takes nothing but remarks and that one overruling.
- A note marks the agreed hours as owed exactly when it cancels or changes ink after that wording's cutoff, or overrules a no-show. So after the cutoff, agreed hours are lost only to a withdrawal or a signed no-show. Working out the cutoff is only tested.
- Only a correction changes the teacher or class, and only on pencil or ink. It keeps the date, hours, cutoff and standing, and leaves nothing owed.
- No later note changes which teacher and class an earlier one was written under, so the history keeps those that were accepted. That the margin shows them is only tested.
- Nobody is ever inked into overlapping bookings.
- Only the head changes the school's settings, and the time zone is fixed once the book has an entry.
- Someone who has entries never has their name removed, and only a head changes it. That their account stays is only tested.

**Closed months,** for every mutation and job:
- A month is closed only once it's over, in order after the first, and never reopens. Working out the school's date is only tested.
- A closing is by the office, has its author's name and the server's time, and is never removed or rewritten.
- A payslip, which is one substitute's figures for one month, is saved only by the closing of that month, and never changes.
- A closing is refused as "already closed" just if its month is closed. One that's refused as out of turn names the first open month, which is an earlier one. That the dialog passes those on is only tested.
- A refused closing changes nothing. Refusing one whose items, no-shows or adjustments have changed since the office looked is only tested.

**No hour is paid twice or lost:**
- After a closing, each closed month's total and its adjustments come to just what the substitute is then due for it, and nothing is counted for an open month.
- Their hours to pay in all closed months, plus the last balance carried forward, come to all those totals and adjustments.
- Those two rules are about sums. That a closing saves the same items, adjustments and balance that the open month showed is only tested.

**Deciding on a booking.** A decision is stale if it was made on an old view of the booking. These rules are about what the server is sent. That the page sends the view that it showed, and shows its warnings, is only tested.
- A stale acceptance is refused and changes nothing. One that succeeds inks just the hours that were sent with it, and leaves the teacher and class as they stood. Every note but a remark makes earlier views of its booking stale, a correction included.
- A stale correction is refused. One that succeeds saves the teacher and class that were sent, and never changes which hours anyone has in ink or is due, or when an offer lapses. That the server refuses one that changes nothing is only tested.
- A substitute's acceptance of the latest wording in pencil isn't refused, if the hours overlap none of their ink and haven't begun, or had begun when they were penciled and aren't over. That it's then saved is only tested, and so is that written-up hours never lapse.
- The function `decide` refuses any stale decision, and leaves hours owed only if the request says that the office was warned. That every other kind of decision goes through it is only tested.

**The month's statements,** from the book that the query reads to the server's reply:
- A closed month has a statement for just those who have a payslip for it, with that payslip's items, no-shows, adjustments and figures. That it keeps the teachers and classes that it closed with is only tested. So are the notes that an adjustment links to, and who is shown as having closed the month.
- An open month's statement lists just the hours in that month that its substitute has in ink or was left owed, whatever was remarked and however the booking ended.
- Its total is the number of minutes that those hours cover, each counted once.
- Its hours to pay are its total, adjustments and what's brought forward, or else zero, with the rest carried forward. That it shows the right adjustments, and brings forward the right balance, is only tested.
- Everyone who is due anything for an open month's days is on the office's list, once, and gets their own statement. That someone with only a no-show, an adjustment or a balance is listed is only tested.
- The hours that are looked up for a note are those that it inked, left owed or ended, and no later note changes them. That an adjustment shows those beside its notes, and that they're in the month that it adjusts, is only tested.
- When an item is first taken from its booking, it links to the note that inked it or left it owed. That the link is still right on the statement is only tested. So are the split of the total into ink, owed and overlap, and which no-shows are listed.

**The daybook:**
- If the week shows a day, that day has the hours that the week's entries mark as owed for it, even if an entry has moved. That no day, entry or mark is left out of the week is only tested, and so is that the list of offers has them all.

**Privacy:**
- The one function through which queries can open a booking or someone's payslips does so just for the office and for that substitute.
- A substitute's week and list of offers have nobody else's entries, and their month has nobody else's statement.
- A substitute's own statement comes with no email address, so it doesn't show whether they have a namesake. The lookup of accounts that these pages use gives a substitute nothing.
- Reading, answering, withdrawing from or remarking on another's entry changes nothing, and gets the refusal that an empty book would give.

## What's checked as it runs
- The rules for the book are also checked at every change, and one that breaks any is not saved. That only the office sets someone else's name is checked there, and not proved.
- Each closing is also checked against a separate count of every substitute's hours, and isn't saved if any would be paid twice or lost. The proof of that starts from payslips that add up. It's proved that a book with no month closed has those, and that each change keeps them so, but a start doesn't audit them.
- The proofs of overlap, fair acceptances, statements, pay and privacy rest on a sound book, in which each booking agrees with its key and its margin, and no ink overlaps. It's proved that a new book is sound, and that each change keeps it so. If a build without this same audit has run on the data, the next start audits the rows, and won't go on if they fail. Any other start trusts them, so run only proved releases on a real book. The audit can't tell whether history was rewritten.

## What's only tested
`stet test` covers the rest. src/model.tests plays generated school days on the server and in a plain book, and compares what's refused, the entries, their teachers and classes, the roster, what the forms say of who is free, the warnings of a class booked twice and every figure in the statements. It also plays a term of closings, and compares each month's list, adjustments and balances, and it tries to close a month on each earlier look at it.
- That an offer or a change pencils in the hours that were typed.
- That a second press in the Change or Correct form keeps what someone else has saved in the fields that weren't altered.
- That the daybook, the list of offers, open months' statements, warnings and mail give a corrected teacher and class.
- That what's allowed is in fact saved, and saved once, through races, lost replies, crashes and restarts.
- That nothing else in a reply, such as a count or an order, tells a substitute of another's entries or email address. Timing isn't tested. The generated access test leaves out `setup/open_book`, which works only once, so a scene tries it as each kind of person.
- That no reply gives a substitute an address of the office's. A second access run looks for those on every route that it reaches, and a scene looks in the mail.
- The cutoff's date and time, across weekends and a change of the clocks, and the limits on dates and on the number of remarks.
- That no request gets a 500. That search never gets as far as opening the book, loading the sample, withdrawing an invitation, setting a password, or marking or overruling a no-show, which have scenes.
- Who is mailed about a withdrawal, a decline, a correction, a no-show or a closing, and that no mail tells a substitute of another's entries.
- Which entries are marked "Substitute disabled", which the forms warn of, and whose names match.
- The screens, the payroll sheet, the mail, the accounts and the sample.

## Reading the code
Start with src/booking.stet, which is a booking and its steps. src/state.stet and src/book_rules.stet hold every change to the rules, src/access.stet says who may see and do what, and src/register.stet writes in the book. src/payroll.stet works out a payslip, src/closing.stet saves it, and src/month_rules.stet and src/closing_rules.stet say what those have to do. The screens are in site/src/. After changing a saved type, run `stet accept`.

The page uses Stet's look, data tables, dialogs, menus, toasts and combobox. It leaves out three parts that might seem to fit. The daybook isn't a data table, since an entry is a run of wordings, each with its own margin. A struck wording doesn't use diff_view, which compares two documents word by word, where the book strikes out whole lines in turn. A substitute is chosen from a plain select and not a combobox, so that the office sees who is free at a glance. The Change and Correct forms don't edit a Draft, which would stop a second press to ask whose value to keep.

## Putting it online
Stet's pages are experimental.

For a hosting service, run `stet release --verify --target x86_64-linux-gnu` and then `stet deploy docker`, which adds a Dockerfile and out/backup. Ship everything in out/, and give it these settings. `stet doc DEPLOY BACKUPS` has the rest.
- HOST=0.0.0.0 serves other machines, and PORT is 8080 by default. HOSTS lists the names that people call it by, separated by commas, such as notes.example.com or a router's nas.lan or nas.fritz.box. The server refuses any other, apart from an address or a local name such as localhost.
- STET_BEHIND_PROXY=https says that a proxy in front of it handles TLS. With no proxy, as on a local network, set it to `none`. Passwords and cookies then travel unencrypted.
- DATA is the folder that it saves in, which has to be on a disk that lasts. After the first start, set DATA_THERE=1, so that it won't start empty if that disk is missing. Once this release has written in it, an earlier one may refuse it. Back it up with `out/backup --from FOLDER --to NEW_FOLDER`, and never with cp.
- ADMIN_EMAIL and ADMIN_PASSWORD add a head. Use an address that's yours, since its mail can reset the password. If no head can sign in, a new address adds another.
- SMTP is the mail relay's HOST:PORT, and SMTP_LOGIN is user:password@HOST if it needs a login. MAIL_FROM is the sender's address, and SITE_URL is where a mail's links lead.
