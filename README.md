# Chasing the Last Cent

A guide to reconciling a bank statement with the books. A bookkeeper types or pastes a month of each. The app pairs the obvious matches, and proposes explanations for the rest one at a time: a card processor's payout less its fees, a payment that the bank split, swapped digits, a reversed sign, a slipped decimal point, up to three entries banked together, a fee, a duplicate, a missing entry, or a check that hasn't cleared. When nothing is left over, a founder reviews the corrections and closes the month.

## Starting it
It's written in Stet. Its tests and `stet run --watch` need Node 22.15 or later, and the tests also use Chromium and Python 3.

    ADMIN_EMAIL=you@example.com ADMIN_PASSWORD=a-long-password stet run --watch

Open http://127.0.0.1:8081 and sign in with those, as the first founder. Invite the others under People. `stet run` prints the mail that it would send them.

When you disable a founder, look through the invitations under People, and withdraw any that you don't want. Those that they sent still work, even one to be a founder.

Add each payment processor, such as Stripe, under Processors. The guide then explains a deposit that names it by the entries that do, less their fees. A processor has one set of terms, so payments at other rates, such as those for foreign cards, are matched by hand, along with the rest of their payout.

A month's last sales are usually still with the processor when the statement ends. Under "Not cleared yet", a button such as "Carry 3 entries from Nov 29 on" lists them, and carries them in one go once you confirm. Each can still be undone by itself.

To try the guide, start December 2026, and paste in samples/statement.csv and samples/books.csv. Don't do that on the server that has your real books, since a closed month is there for good.

## What's proved, and what's tested
`stet prove --thorough` checks the proofs, and `stet test --thorough --scripts` runs the tests. NOTES.md has the rules in full.

| Rule | How sure it is |
|-|-|
| Every match balances to the cent with its stated correction | Checked whenever one is made, received or read from disk. It's proved that a match's lines are always the month's own, as they stand |
| A payout's correction is, to the cent, the fees that the terms shown with it give | Checked whenever one is made, received or read from disk. It's proved that a fee is the percentage, rounded with halves up, plus the fixed amount, and that a refund has none. It's also proved that a payout is only accepted while the company has a processor with just that name and terms. What the page shows, and the review's totals, are only tested |
| Changing or removing a processor never changes an accepted match or a closed month | It's proved for every mutation that one which changes a processor changes no month. A payout has its own copy of the name and terms, and that the review and the download go by it is only tested |
| No entry is in two matches | Proved for every change to a month. It's also proved that the original of a carried entry is in no match but its carry, which has no statement line. The store makes changes one at a time, and twelve tests race people against each other, each at 13 head starts, with about ten orders for each |
| A carried entry is never lost or doubled | Proved for every mutation: each outstanding entry has exactly one copy in the next month, with the same date, description and amount, and each copy has an outstanding original |
| Carrying in one go carries just the entries that were shown, all or none | It's proved that a confirmation which succeeds adds one "Not cleared yet" for each entry that was sent, under the sender's account, and no other match to that month. It's also proved that each entry still read as it was sent, was in no match, and hadn't had that carry rejected. The row above gives each its one copy, and it's proved that an offer has just the entries that the guide proposes to carry, from that day on. The rest is only tested: that a refusal or a crash saves nothing, that a good list is accepted and one that the guide now explains otherwise isn't, when the offer appears, its order and total, and that the page sends the list which it showed |
| A match that a person made stays until it's undone | It's proved that editing lines, carrying them and making the obvious pairs afresh all leave it alone. Which pairs are obvious is only tested |
| A rejected explanation is never offered again, in any month | It's proved that nothing the guide proposes or accepts, and no pair at the time that the app makes it, repeats a rejection in any saved month. That follows a line through its carries, undone carries, edits and retypings, as src/repeating.stet defines. It holds whatever the processors are, and between a payout and any other kind for the same lines. It's proved that rejecting or sending back saves the rejection, and that no mutation forgets one, or where a line came from. The limits are below |
| The guide's proposals don't clash | It's proved that they share no line, and have only unmatched lines. Until something in a month is rejected, it's proved that each unmatched line has a proposal. After that, it's only tested that the guide holds back no more than it should |
| A closed month never changes | Proved for every mutation |
| Only a founder closes a month, with every line matched, in agreement with its balances and in order | Proved for every mutation. "In order" means that each earlier month is closed or has no lines at the time. It's also proved that a founder's close is accepted if it meets those and the next rule, has the latest revision, and the month has begun |
| No month closes with an "Entered twice" that takes out the only copy | It's proved for every mutation that another entry for that amount is matched with the bank, or carried. It's also proved that a close needs one that's within five days and shares a name. Which descriptions share a name, and which entry the review names, are only tested. A month that an earlier build closed stays as it was |
| A month closes only as the founder saw it | It's proved that a close has to name the month's latest revision, that every change raises the revision, and that closing changes nothing else. That the page sends the revision which it showed is only tested |
| A founder is warned if a month doesn't open at the last one's closing balance | It's proved that the server sends a warning just when the month is open, and it and the calendar month before have balances that don't meet. Its figures, and that the page shows it, are only tested. The page looks again once the founder has confirmed, so only a change to the earlier month in the instant after that goes unwarned |
| Nobody can make their decision show another account's address | It's proved that the one function which makes a decision gives it the account of the user that it's passed. That a saved address is the account's own is checked on every change. That each screen, the printout and the download show it is only tested. A name can be any text, even an address, so go by the address in the box |
| Accepting shrinks the unexplained amount, which is zero only when every line is matched | Proved |
| Only a bookkeeper or a founder changes a month or a processor | Proved for every mutation |
| Nobody sees the books until they're let in | It's proved that the one function through which exports read a month refuses them, and so does the one for processors. That no reply hints at one, even to a password reset, is only tested |

Where the proofs stop:
- It's proved that a line which is typed again takes the place of a deleted one that last read the same in that month, going by a 64-bit hash. If several did, which one it replaces is only tested.
- So a rejected explanation can come back if its line is deleted, and then typed into another month, or typed as it read before the rejection. That's a new line.
- It's only tested that a rejection covers a twin of a line that's still there, that it finds an entry whose undone carries an early build didn't record, and that undoing an obvious pair saves a rejection.
- The proofs about carries, and about rejections across months, start from valid months, as src/state_valid.stet defines them. It's proved that an empty server's are, and that every mutation keeps them so. Months that an earlier build saved are checked when the server starts.
- They take Stet's store and sign-in on trust.

Which explanations the guide finds, the limit of 20 processors, that their names are unique, reading pasted rows, and all that the page shows are only tested. The payouts that it finds are compared with a slow model.

Check a paste's preview and its total, since some mistakes can't be seen in the text. One is a comma in an unquoted amount, in a row that also leaves off its last cell.

A statement's row is refused if its "Status" is Failed, Pending, Declined, Canceled or Cancelled. Any other status, such as "Returned", or a blank, is read as a real payment, and so is a row whose status is in a column with another name. Take those out yourself.

The guide takes up to about a second on a full month, even of payouts. It's slower if a payout of hundreds of entries is rejected, and hundreds of identical deposits could each be that payout under several processors. With 1,000 of each and 20 processors, it takes about eight seconds, and at ten the server refuses to accept, reject or carry. Carrying 1,000 entries in one go takes about a tenth of a second more than the guide does.

## Reading the code
- share/ has what the server and the page both use. Begin with ledger.stet and explanations.stet.
- src/ is the server. month.stet is a month and its claims, state.stet has the rules for every change, access.stet says who may do what, hunches.stet and payouts.stet are how the guide thinks, history.stet says what's been rejected, and links.stet ties each month to the next.
- site/ is the page, which starts in site/src/app.stet.

The page uses Stet's look, data tables, dialogs, tabs, menus, uploads and icons. It leaves these parts out:
- shortcuts, since a rejection is for good, and one stray key shouldn't make one.
- toasts, since the guide keeps the latest matches in sight with their Undo buttons.
- diff_view, which marks words in documents, where the guide marks two digits of an amount.
- data_table's grid, which edits rows that exist, where pasting here adds new ones.

## Putting it online
Stet's pages are experimental, and `stet doc KNOWN.pages` lists their known bugs.

For a hosting service, run `stet release --verify --target x86_64-linux-gnu` and then `stet deploy docker`, which adds a Dockerfile and out/backup. Ship everything in out/, and give it these settings. `stet doc DEPLOY BACKUPS` has the rest.
- HOST=0.0.0.0 serves other machines, and PORT is 8080 by default. HOSTS lists the names that people call it by, separated by commas, such as notes.example.com or a router's nas.lan or nas.fritz.box. The server refuses any other, apart from an address or a local name such as localhost.
- STET_BEHIND_PROXY=https says that a proxy in front of it handles TLS. With no proxy, as on a local network, set it to `none`. Passwords and cookies then travel unencrypted.
- DATA is the folder that it saves in, which has to be on a disk that lasts. After the first start, set DATA_THERE=1, so that it won't start empty if that disk is missing. Back it up with `out/backup --from FOLDER --to NEW_FOLDER`, and never with cp. Do that before an upgrade too, since an earlier build may refuse what a later one has opened.
- ADMIN_EMAIL and ADMIN_PASSWORD add the first founder. Use an address that's yours, since its mail can reset the password. If no founder can sign in, a new address adds another.
- SMTP is the mail relay's HOST:PORT, and SMTP_LOGIN is user:password@HOST if it needs a login. MAIL_FROM is the sender's address, and SITE_URL is where a mail's links lead.
