# The Cover Book

The Cover Book is a web app in which a school books its substitute teachers and works out what to pay them. At a month's end, it settles whether someone was called off in time or is still owed the day.

The office offers a booking in pencil, and it turns to ink when the substitute accepts. Every step leaves a note in the margin, with a name and a time. If the office cancels or changes inked hours after the school's cutoff, they're still owed. The office can also correct a booking's teacher or class, and mark a no-show, which a head can overrule.

When a month is over, the office opens **Month's end**, presses **Close the month**, and downloads the payroll sheet. A closed month never changes, so anything that happens to its days afterward is an adjustment in the first open one. NOTES.md has the rules in full.

## An example
This takes one booking from its offer to the payroll sheet, and works on any day. You need Stet, and Node 22.15 or later. From the project's folder, start the server on a throwaway book:

    DATA=$(mktemp -d) ADMIN_EMAIL=hal@example.com ADMIN_PASSWORD=choose-a-password stet run

1. **Open the book.** Go to http://127.0.0.1:8080, and sign in with that address and password. You're the head, who can do all that the office does. Press **Set up the school**, and enter Hal as your name and Elm Street School as the school's. Set **School days before** to 2, so that the cutoff for tomorrow has always passed, and press **Open the book**.
2. **Invite a substitute.** Under **People**, press **Invite someone**, enter Sam and sam@example.com, and press **Invite**. The server prints his mail in the terminal instead of sending it. Open its link in a private window, set a password, and sign in there as Sam.
3. **Offer a booking.** As Hal, go to the **Daybook** and press **Offer a booking**. Enter Mr. Reed, Math and tomorrow's date, and leave the hours at 8:30 to 3:30. Choose Sam, and press **Pencil it in**.
4. **Accept it.** As Sam, follow **You have 1 offer to answer**, and press **Accept** and then **Ink it in**.
5. **Cancel it late.** As Hal, press **Cancel** under the entry. The dialog warns that the agreed 7 h will still be owed. Press **Strike it out**.
6. **Get the payroll sheet.** Go to **Month's end**, and turn to the next month if tomorrow is the 1st. Press **Download for payroll**.

The sheet has no hours in ink, and seven to pay:

    Substitute,Email,Hours in ink,Hours still owed,Overlap,Total hours,Adjustments,Brought forward,Hours to pay,Carried forward
    Sam,sam@example.com,0.00,7.00,0.00,7.00,0.00,0.00,7.00,0.00

To see a fuller book, start the server again and choose **Load the sample school** in step 1. Its secretary is ruth@example.com, and its substitutes are dana@, luis@, mei@ and owen@example.com. Nothing is ever removed from a book, so keep the sample off a real server.

## Limits
- Mail can come out of order, or be dropped, and the office isn't told.
- An invitation still works after its sender is disabled.
- Changing the date of an accepted write-up leaves the first day owed, so a wrong day should be marked a no-show and written up afresh.
- A first closing can be of any past month, and every later one then closes singly.
- Names match by the usual rules for capitals, and not by the Turkish ones for ı and İ.

## What's proved
`stet prove` shows what follows for every call that doesn't panic. It trusts Stet's store, and its word for who is calling and at what rank. Each proof stops somewhere, and the next section says where.

**History can't be rewritten.** No booking is removed, and each change to one adds a note and leaves the earlier ones as they were. A note has its author's account and name, and the server's time. Only a head changes the school's settings, or the name of someone who has entries, and the time zone is fixed once the book has an entry.

**Each side takes only its own steps.** Only the office offers, changes, corrects, cancels or marks a no-show, only a head overrules one, and nobody does those to a booking of their own. Only the booking's substitute accepts, declines or withdraws. A no-show is marked only on ink that has begun, and with a reason. What's struck out stays struck out.

**Ink means that the substitute agreed.** Only accepting pencil makes ink, and a change puts it back in pencil. An acceptance inks just the hours that were sent with it. It's refused, and changes nothing, if it was made on a stale view, if the hours have begun since they were penciled, or if they overlap that substitute's other ink. An acceptance of the latest offer isn't refused while its hours are free and haven't begun.

**Hours are owed exactly when** ink is canceled or changed after its cutoff, or a no-show is overruled. Only a correction changes the teacher or class. It's refused if it's stale, and it never changes anyone's hours, what they're due or when an offer lapses.

**A statement has the right hours.** In an open month it lists just the hours that its substitute has in ink or is owed, and its total counts each minute once. Everyone who is due anything for its days is on the list, once. A closed month shows just the items and figures that its closing saved.

**No hour is paid twice or lost.** The office closes months in order, once they're over, and none reopens or changes. After each closing, a substitute's hours to pay in all closed months, plus any balance carried forward, come to what they're due for those months.

**A substitute sees only their own.** Their week, their offers and their month have nobody else's entries, and their statement has no email address. If they ask about another's entry, nothing changes, and they get the refusal that an empty book would give.

The proofs about overlap, fair acceptances, statements, pay and privacy start from a sound book. It's proved that a new book is sound, and that each change keeps it so. A start audits the bookings only if a build without the same audit has run on them. It doesn't audit closed months, and can't tell whether history was rewritten. So run only proved releases on a real book.

The rules for the book are also checked as each change is saved, and each closing is checked against a separate count of everyone's hours. That only the office sets someone else's name is checked in that way, and isn't proved.

## What's only tested
`stet test` covers the rest. Its scenes run the real page against the real server. Four searches also play generated steps on the server and in a plain book, and compare what they refuse, show and pay.

- **The calendar is only tested.** That covers working out the school's date, a booking's cutoff, and the moments at which its hours begin and end, and that hours which are written up afterward never lapse.
- **So is all of the page.** That includes its warnings, that it sends the hours that were typed and the view that it showed, and the payroll sheet.
- **Some refusals are only tested.** One function is proved to refuse a stale decision, or a cost that the office wasn't warned of, but not that changes, cancellations and the rest all go through it. Nor is it proved that a closing is refused if its month has changed since the office looked.
- **So is the detail of a statement.** That means its split into ink, owed and overlap, its teachers and classes, and the notes that it links to. It also means which no-shows, adjustments and balance an open month shows, that someone with only those is listed, and that a closing saves just what was shown.
- **It's only tested that the daybook and the list of offers leave nothing out,** and that the margin shows each note as it was saved.
- **The rest of privacy is only tested:** that no other reply, count or mail tells a substitute of another's entries or of anyone's address. The time that a reply takes isn't tested.
- **The mail, the accounts and the sample are only tested.** So is that a step is saved just once through races, lost replies and crashes, and that no request gets a 500. The search for one doesn't reach every route, and src/access.tests lists those that it leaves to other scenes.

## Reading the code
Start with src/booking.stet, which is a booking and its steps. src/register.stet writes in the book, src/access.stet says who may see and do what, and src/state.stet holds every change to the rules. src/payroll.stet works out a substitute's month, src/closing.stet saves it, and src/months.stet lists the statements. The files whose names end in _rules say what those have to do. The screens are in site/src/, and AGENTS.md has what to know before you change anything.

The page uses Stet's look, data tables, dialogs, menus, toasts and combobox. It leaves out four parts that might seem to fit. The daybook isn't a data table, since an entry is a run of wordings, each with its own margin. A struck wording doesn't use diff_view, which compares two documents word by word, where the book strikes out whole lines in turn. A substitute is chosen from a plain select and not a combobox, so that the office sees who is free at a glance. The Change and Correct forms don't edit a Draft, which would stop a second press to ask whose value to keep.

## Putting it online
Stet's pages are experimental.

For a hosting service, run `stet release --verify --target x86_64-linux-gnu` and then `stet deploy docker`, which adds a Dockerfile and out/backup. Ship everything in out/, and give it these settings. `stet doc DEPLOY BACKUPS` has the rest.
- HOST=0.0.0.0 serves other machines, and PORT is 8080 by default. HOSTS lists the names that people call it by, separated by commas, such as notes.example.com or a router's nas.lan or nas.fritz.box. The server refuses any other, apart from an address or a local name such as localhost.
- STET_BEHIND_PROXY=https says that a proxy in front of it handles TLS. With no proxy, as on a local network, set it to `none`. Passwords and cookies then travel unencrypted.
- DATA is the folder that it saves in, which has to be on a disk that lasts. After the first start, set DATA_THERE=1, so that it won't start empty if that disk is missing. Once this release has written in it, an earlier one may refuse it. Back it up with `out/backup --from FOLDER --to NEW_FOLDER`, and never with cp.
- ADMIN_EMAIL and ADMIN_PASSWORD add a head. Use an address that's yours, since its mail can reset the password. If no head can sign in, a new address adds another. A head gives out roles, and can demote or disable another head.
- SMTP is the mail relay's HOST:PORT, and SMTP_LOGIN is user:password@HOST if it needs a login. MAIL_FROM is the sender's address, and SITE_URL is where a mail's links lead.
