# Chasing the Last Cent

A guide to reconciling a bank statement with the books. A bookkeeper types or pastes a month of each. The app pairs the obvious matches, and proposes explanations for the rest one at a time: a card processor's payout less its fees, a payment that the bank split, swapped digits, a reversed sign, a slipped decimal point, up to three entries banked together, a fee, a duplicate, a missing entry, or a check that hasn't cleared. When nothing is left over, a founder reviews the corrections and closes the month.

## Starting it
It's written in Stet. Its tests and `stet run --watch` need Node 22.15 or later, and the tests also use Chromium and Python 3.

    ADMIN_EMAIL=you@example.com ADMIN_PASSWORD=a-long-password stet run --watch

Open http://127.0.0.1:8081 and sign in with those, as the first founder. Invite the others under People. `stet run` prints the mail that it would send them.

When you disable a founder, look through the invitations under People, and withdraw any that you don't want. Those that they sent still work, even one to be a founder.

Add each payment processor, such as Stripe, under Processors. The guide then explains a deposit that names it by the entries that do, less their fees. A processor has one set of terms, so payments at other rates, such as those for foreign cards, are matched by hand, along with the rest of their payout.

A month's last sales are usually still with the processor when the statement ends. Under "Not cleared yet", a button such as "Carry 3 entries from Nov 29 on" lists them, and carries them in one go once you confirm. Each can still be undone by itself.

To try the guide, start December 2026, and paste in samples/statement.csv and samples/books.csv. Don't do that on the server that has your real books, since a closed month is there for good.

## What's proved, and what's tested
`stet prove --thorough` checks the proofs, and `stet test --thorough --scripts` runs the tests. NOTES.md has the rules in full.

| Rule | Proved, unless it says "checked" | Only tested |
|-|-|-|
| Every match balances to the cent with its stated correction | A match's lines are always the month's own, as they now read. The sum is checked whenever a match is made, received or read from disk | |
| A payout's correction is, to the cent, the fees that its terms give | Each fee is the percentage, rounded with halves up, plus the fixed amount, and a refund has none. The guide accepts a payout only while a processor has just that name and terms. The correction is checked as the sum above is | That a match by hand can't pass for a payout. The review's totals |
| Changing or removing a processor never changes an accepted match or a closed month | A change to a processor changes no month | That the review and the download use the name and terms that the payout kept |
| No entry is in two matches | All of it. An entry that's carried can't also be matched in the month that it left | People acting at the same moment. The store takes their changes one at a time |
| A carried entry is never lost or doubled | Each has exactly one copy in the next month, with the same date, description and amount, and each copy has its original | |
| Carrying in one go carries just the entries that were shown, all or none | An offer has just the entries that the guide proposes to carry, from that day on. Confirming gives each entry that the page sent its own "Not cleared yet", under your account, and adds no other match to that month. None of them had changed, been matched, or had its own carry rejected | That a refusal or a crash saves nothing. That a good list is accepted, and one that the guide now explains otherwise isn't. When the offer appears, and its order and total |
| A match that a person made stays until it's undone | Editing lines, carrying them and making the obvious pairs afresh all leave it alone | Which pairs are obvious |
| A rejected explanation is never offered again, in any month | Rejecting or sending back saves a rejection, which is never forgotten. The guide never proposes or accepts that kind of explanation for those lines again, and the app never makes that pair. A match by hand that's sent back rules out every kind but "Not cleared yet". This holds when a line is carried, taken back, edited or typed again, and whatever the processors are. **It has gaps, which are below** | That undoing an obvious pair saves a rejection. That a rejection covers another line that reads just the same, and that sending a match back parts the app's pair of such lines |
| The guide's proposals don't clash | They share no line, and have only unmatched lines. Until something in a month is rejected, each unmatched line has one | That after a rejection the guide holds back no more than it should |
| A closed month never changes | All of it | |
| Only a founder closes a month, with nothing left over, and in order | At a close, every line is matched, and each earlier month is closed or has no lines. If the statement's balances were entered, its lines agree with them. A founder can always close a month that has begun, has lines or balances, and meets this rule and the next two | |
| No month closes with an "Entered twice" that takes out the only copy | Another entry for that amount, within five days and sharing a name, is matched with the bank or carried. **It may be a different payment, as below** | Which descriptions share a name, and which entry the review names |
| A month closes only as the founder saw it | A close is refused if the month has changed since the version that the page names. Closing changes nothing else | |
| A founder is warned if a month doesn't open at the last one's closing balance | The server sends a warning just when the month is open, it and the calendar month before both have balances, and those don't meet | The warning's figures |
| Nobody can make their decision show another account's address | The one function that makes a decision gives it the account of the user that it's passed. That a saved address is the account's own is checked on every change | That each screen, the printout and the download show it |
| Accepting shrinks the unexplained amount, which is zero only when every line is matched | All of it | |
| Only a bookkeeper or a founder changes a month or a processor | All of it, with one exception. In a change that no account makes, as at a start, the server may take back pairs that the app made in an open month | |
| Nobody sees the books until they're let in | The only two functions that read a month or a processor for someone refuse anyone who is waiting | That no other reply gives away what's in the books |

All that the page shows is only tested, and so is its sending the server just what it showed. So are printing, which is only tried in Chromium, reading pasted rows, the limit of 20 processors, their unique names, and which explanations the guide finds. Its payouts are compared with a slow model.

Where the rules stop:
- **Rejecting one of the guide's explanations covers just that kind.** So if an amount is then edited, the same lines may be offered as another kind, or paired. A payout is the exception: its rejection covers every kind, and any kind's covers a payout.
- Entries that were carried as one match and sent back are still offered singly, or in one go.
- **A rejection doesn't follow a new line.** A line is new if it's deleted and then typed into another month, or typed as it read before the rejection. One that's typed again in its own month, as it last read, is proved to take the deleted one's place, going by a 64-bit hash. If several read the same, which it replaces is only tested.
- **A close can take another payment for the original of an "Entered twice".** A processor's name counts as shared, so "Birchwood, Stripe" will do for "Alder, Stripe" if both are for $49.00. Check these corrections before you close.
- "Not cleared yet" is a new explanation in each month, so rejecting it in one doesn't stop it in the next.
- A founder isn't warned about the opening balance if the month before changes in the instant between their confirming and the close.
- A person's name can be any text, even an address, so go by the address in the box.
- The proofs take Stet's store and sign-in on trust.

Months that an earlier build saved:
- The proofs about carries and rejections start from months whose carries are in order. It's proved that a new server's are, and that every change keeps them so. An earlier build's are checked when the server starts.
- It's only tested that a rejection finds an entry whose undone carries an early build didn't record.
- If an earlier build paired lines whose match by hand had been sent back, an open month loses that pair when the server starts, and they're unexplained again. It's proved that this step leaves no such pair in a month, and keeps every match that a person made. That a start runs it on every month, and that other pairs stay, is only tested.
- A month that's already closed stays as it was, even if today's rules would refuse to close it.

Check a paste's preview and its total, since some mistakes can't be seen in the text. One is a comma in an unquoted amount, in a row that also leaves off its last cell.

A single column of amounts has to be named "Amount", "Amount (USD)" or "Transaction amount". Any other name is refused, even a right one such as "Net amount" or "Amount (EUR)". "Amount (USD)" and "Transaction amount" aren't taken if another column has "amount" in its name, unless that's a balance. "Amount" is taken whatever it holds, even beside "Net", and a pair such as "Deposit" and "Withdrawal" is taken before it. If the column that you want is refused or passed over, rename it "Amount", and rename or delete its rivals.

The description comes from the first of these that the header has: "Description", "Transaction description", "Memo/Description", "Payee", "Name", "Memo". That goes by the column's name alone, so "Name" is taken before "Memo" even if it's blank or holds the account's name, and "Memo" before "Vendor name". With none of the six, it's a column whose name contains "description", "payee", "name" or "memo", in that order, which may well be "Account name". If the column that you want is passed over, rename it "Description", and give any other of that name a new one. Letter case doesn't matter in either rule.

A statement's row is refused if its "Status" is Failed, Pending, Declined, Canceled or Cancelled. Any other status, such as "Returned", or a blank, is read as a real payment, and so is a row whose status is in a column with another name. Take those out yourself.

The guide takes up to about a second on a full month, even of payouts. It's slower if a payout of hundreds of entries is rejected, and hundreds of identical deposits could each be that payout under several processors. With 1,000 of each and 20 processors, it takes about eight seconds, and at ten the server refuses to accept, reject or carry. Carrying 1,000 entries in one go takes about a tenth of a second more than the guide does.

## Reading the code
- share/ has what the server and the page both use. Begin with ledger.stet and explanations.stet.
- src/ is the server. month.stet is a month and its claims, state.stet has the rules for every change, access.stet says who may do what, hunches.stet and payouts.stet are how the guide thinks, history.stet says what's been rejected, and links.stet ties each month to the next.
- site/ is the page, which starts in site/src/app.stet.

The page uses Stet's look, data tables, dialogs, tabs, menus, uploads and icons. It leaves these parts out:
- shortcuts, since a rejection is for good, and one stray key shouldn't make one.
- toasts, since the guide keeps the latest matches in sight with their Undo buttons.
- diff_view, which marks words in documents, where the guide marks two digits of an amount.
- data_table's grid, which edits rows that exist, where pasting here adds new ones.

## Putting it online
Stet's pages are experimental, and `stet doc KNOWN.pages` lists their known bugs.

For a hosting service, run `stet release --verify --target x86_64-linux-gnu` and then `stet deploy docker`, which adds a Dockerfile and out/backup. Ship everything in out/, and give it these settings. `stet doc DEPLOY BACKUPS` has the rest.
- HOST=0.0.0.0 serves other machines, and PORT is 8080 by default. HOSTS lists the names that people call it by, separated by commas, such as notes.example.com or a router's nas.lan or nas.fritz.box. The server refuses any other, apart from an address or a local name such as localhost.
- STET_BEHIND_PROXY=https says that a proxy in front of it handles TLS. With no proxy, as on a local network, set it to `none`. Passwords and cookies then travel unencrypted.
- DATA is the folder that it saves in, which has to be on a disk that lasts. After the first start, set DATA_THERE=1, so that it won't start empty if that disk is missing. Back it up with `out/backup --from FOLDER --to NEW_FOLDER`, and never with cp. Do that before an upgrade too, since an earlier build may refuse what a later one has opened.
- ADMIN_EMAIL and ADMIN_PASSWORD add the first founder. Use an address that's yours, since its mail can reset the password. If no founder can sign in, a new address adds another.
- SMTP is the mail relay's HOST:PORT, and SMTP_LOGIN is user:password@HOST if it needs a login. MAIL_FROM is the sender's address, and SITE_URL is where a mail's links lead.
