# Chasing the Last Cent

This web app helps a startup's bookkeeper explain the differences between a month's bank statement and her books. She types or pastes both. The app pairs the obvious matches, and then a guide proposes an explanation for each of the rest, such as swapped digits or a check that hasn't cleared. She accepts or rejects them one at a time, and watches the unexplained amount shrink. When nothing is left over, a founder reviews the corrections and closes the month for good.

A server holds one company's books for one bank account, in dollars. Read [Limits](#limits) before you trust it with real ones.

## Trying it with the samples
The app is written in Stet. Its tests and `stet run --watch` need Node 22.15 or later, and the tests also use Chromium and Python 3.

A closed month can't be removed, so this command keeps the trial's data in a folder of its own. Delete tmp/trial to start over.

    DATA=tmp/trial ADMIN_EMAIL=you@example.com ADMIN_PASSWORD=a-long-password stet run --watch

1. Open http://127.0.0.1:8081, and sign in with that address and password. You're the first founder, so you can do a bookkeeper's work too.
2. Choose December 2026, and press "Start month".
3. Press "Paste lines", paste in all of samples/statement.csv, and press "Add 17 lines".
4. Press "Paste entries", paste in all of samples/books.csv, and press "Add 19 entries". The app makes 7 pairs, which are listed under Matches, and $28,571.56 is unexplained.
5. Open Guide, and press "Accept" for each of its 12 proposals.

   | The guide proposes | For | That leaves |
   |-|-|-:|
   | Same amount | Figma's $45.00, which could also have been Notion's | $28,481.56 |
   | Same amount | Notion's $45.00 | $28,391.56 |
   | Same amount | The first of two entries for Slack | $28,216.56 |
   | Swapped digits | AWS, where $1,254.18 was entered as $1,245.18 | $25,717.20 |
   | Slipped decimal point | Zoom, where $14.99 was entered as $149.90 | $25,552.31 |
   | Reversed sign | Delta's refund, which was entered as a payment | $24,727.51 |
   | Banked together | Three invoices in one deposit of $6,150.00 | $12,427.51 |
   | Fee or rounding | Kite Robotics' wire, which came $25.00 short | $2,852.51 |
   | Entered twice | The second entry for Slack | $2,765.01 |
   | Missing from the books | The bank's fee of $15.00 | $2,750.01 |
   | Missing from the books | A cent of interest | $2,750.00 |
   | Not cleared yet | Check 1042 | $0.00 |

6. Press "See the corrections". The review lists seven of them, and the check that's carried into next month.
7. Press "Close December 2026", and then "Close for good".
8. Go back to Months, and open January 2027, which the app has started. It has just one entry, "Check 1042 to Okafor Law", for −$2,750.00.

## Reconciling and closing a month
**Let people in.** A founder invites them under People, and `stet run` prints the mail that it would send them. Someone who creates their own account can only change their name and password until a founder lets them in.
- A viewer, such as an outside accountant, can read every month and the processors, and download a month's corrections.
- A bookkeeper can also start months, enter lines, make and undo matches, reject explanations, and manage the processors.
- A founder can also send corrections back, close months, and invite, let in or disable people.

**Add your payment processors,** such as Stripe, under Processors. The guide then explains a deposit that names one by the entries that do, less their fees.

**Enter the month** under Lines. The statement has *lines* and the books have *entries*, and on both, money in is positive and money out is negative. Set the statement's opening and closing balances too. They're optional, but once they're given, the month can't close until its lines lead from one to the other.

**Work through the guide.** Besides the explanations in the example, it finds a processor's payout and a payment that the bank split. Accepting one can be undone, but a rejection is for good. If you know better than the guide, or rejected something by mistake, use "Match by hand".

**Carry what hasn't cleared.** Accepting "Not cleared yet" copies the entry into the next month, to be matched with the bank there. A month's last sales are usually still with the processor, so a button such as "Carry 3 entries from Nov 29 on" lists them, and carries them in one go once you confirm. Each can still be undone by itself.

**Review and close.** Under Review, a founder reads the corrections, and sends back any that's wrong, with a note. Once nothing is unexplained, and each earlier month that has lines is closed, the founder can close the month, which approves all of its corrections. The app leaves each entry as it was typed, so the bookkeeper downloads or prints the corrections, and posts them in her own books.

### Pasting
Rows without a header need just a date, a description and an amount, in that order. Write dates as 2027-02-28, or with the month first. If any row can't be read, none is added.

With a header, the columns can be in any order, and the letter case of their names doesn't matter. A name is *plain* if it's just the word, its plural, or the word and "amount", as in "Deposit", "Deposits" or "Deposit amount".
- **The date** comes from the first column that's plainly named "Date", or else the first whose name contains that word.
- **The description** comes from the first of these that the header has: "Description", "Transaction description", "Memo/Description", "Payee", "Name", "Memo". With none of the six, the app looks for "description", "payee", "name" and "memo" in turn, first as a plain name and then inside a longer one.
- **The amounts** come from a pair of columns if there is one. Money in is "Deposit", "Money in" or "Credit", and money out is "Withdrawal", "Money out" or "Debit". In the books, "Credit" and "Debit" change places. A plain name is taken before one that only contains the word, and only a plain pair is taken beside an "Amount". A column with "balance" in its name is never taken.
- **A single column of amounts** has to be named "Amount", "Amount (USD)" or "Transaction amount". The last two aren't taken if another column has "amount" in its name, unless that's a balance. If the amounts are in doubt, the paste is refused.
- **A statement's row is refused if its "Status"** is Failed, Pending, Declined, Canceled or Cancelled, since no money moved.

If the column that you want is refused or passed over, rename it "Date", "Description" or "Amount", and rename or delete its rivals.

## Limits
### Sizes and speed
- A month holds up to 2,000 lines, counting both sides. A line is never for zero, or for ten billion dollars or more.
- A description has up to 200 characters, and a reason or a note up to 300.
- A company has up to 20 processors, each with one set of terms. Those are 0 to 30 percent, plus $0.00 to $50.00.
- The guide takes up to about a second on a full month, and carrying 1,000 entries in one go adds about a tenth. Accepting or rejecting takes about as long as the guide, and at ten seconds the server refuses to accept, reject or carry. Two kinds of month can come near that:
  - Many pairs are rejected, and hundreds of lines read just like theirs. A full month of such lines takes about five seconds with 169 rejections, and about twelve with 400.
  - A payout of hundreds of entries is rejected, and hundreds of identical deposits could each be that payout under several processors. With 1,000 of each and 20 processors it takes about five seconds.
- Those times are for a release, or a plain `stet build`. `stet run`, `stet build --dev` and `stet test --scripts` use a development build, which takes three to five times as long, and so can refuse months that a release accepts.

### A paste can be misread
Check a paste's preview and its total, since none of these gets a warning.
- A positive amount that's marked "D" or "ACH_DEBIT" is read as money in. So is one that's marked "Debit", if any other row is negative.
- If a sheet's only withdrawal is a reversal, that's read as money out.
- An unquoted -3,200.00 is read as −3.00 if its row also leaves off its last cell.
- A row with any other status, such as "Returned" or a blank, is read as a real payment, and so is one whose status is in a column with another name. Take those out yourself.
- A column is chosen by its name alone. So "Amount" is taken even beside "Net", "Name" is taken before "Memo" even if it's blank, and a header with no better choice gives "Account name" as the description. A right name such as "Net amount" or "Amount (EUR)" is refused.

### The app and the guide can be wrong
- The app pairs lines by amount and date alone, and the review doesn't list its pairs. It will pair "CHECK 1040" with "Check 1051" if both are for $500.00 and a day apart, so look through Matches.
- One sale at another rate, as for a foreign card, spoils its payout. The guide then proposes "Missing from the books" for the deposit and "Not cleared yet" for its sales, which would count them twice, so match that payout by hand.
- A date in a description counts as a shared name, so "Alder rent Dec 2026" and "Birch lease Dec 2026" may be called "Entered twice". "AT&T" doesn't count as one, so its bill may be proposed as both missing and not cleared if the amounts differ a little.

### A rejection doesn't cover everything
- Rejecting one of the guide's explanations covers just that kind. If an amount is then edited, the same lines may be offered as another kind, or paired. The exception is a payout, whose rejection covers every kind, and which any kind's rejection covers.
- A rejection doesn't follow a new line. A line is new if it's deleted and then typed into another month, or typed as it read before the rejection.
- If you reject "Entered twice" for the later of two entries and then carry it, the guide may propose it for the earlier one.
- "Not cleared yet" is a new explanation in each month, so rejecting it in one doesn't stop it in the next.
- Entries that were carried as one match and sent back are still offered singly, or in one go.

### A close doesn't catch everything
- **A month can close with a sale's only copy struck out as "Entered twice".** Here a processor's name counts as shared, so "Birchwood, Stripe" will do as the original of "Alder, Stripe" if both are for $49.00. Check these corrections before you close.
- A founder isn't told when a line is edited or deleted. The balances are the only check on the statement, and there's none on the books.
- So what a founder sent back can vanish from the review, if its entry is then deleted, or edited until the app pairs it.
- The warning about an opening balance only looks at the calendar month before, so a skipped month gets none. Nor is a founder warned if that month changes in the instant between their confirming and the close.
- Once a month is closed, its review no longer shows that warning, so an accountant who reads it later isn't told.
- A month can be closed before it ends, with just a one-sentence warning, and then it can never take the rest of its statement.
- Nothing can be carried out of a month whose next month is closed. The guide still proposes it, but accepting is refused, so such an entry can only be taken out by hand.
- A closed month stays as it was, even if today's rules would refuse to close it.

### People
- A disabled founder's invitations still work, even one to be a founder. So when you disable one, look through the invitations under People, and withdraw any that you don't want.
- A person's name can be any text, even an address, so go by the address in the box beside it.

## What's proved, and what's only tested
`stet prove --thorough` checks the proofs, which cover every input, and take Stet's store and sign-in on trust. `stet test --thorough --scripts` runs the tests.

**Every match balances to the cent with its stated correction.** The sum is checked whenever a match is made, received or read from disk. It's proved that a match's lines are always the month's own, as they now read.

**No line is in two matches.** That's proved, so an entry that's carried can't also be matched in the month that it left. The store takes changes one at a time, and people's acting at the same moment is only tested.

**Accepting shrinks the unexplained amount,** which is zero only when every line is matched. Both are proved.

**A rejected explanation is never offered again, in any month,** within the limits above. It's proved that rejecting or sending back saves a rejection, which is never forgotten, and that the guide never proposes or accepts that kind of explanation for those lines again, and the app never makes that pair. A match by hand that's sent back rules out every kind but "Not cleared yet". The proof holds whatever the processors are, and when a line is carried, taken back, edited, or typed again in its own month as it last read, which goes by a 64-bit hash. These are only tested:
- Undoing an obvious pair saves a rejection.
- A rejection covers other lines that read just the same, and sending a match back parts the app's pair of such lines.
- If several deleted lines read the same, one that's typed again replaces the right one.

**The guide's proposals don't clash.** It's proved that they share no line and have only unmatched lines, and that each unmatched line has one until something in the month is rejected. Which explanations it finds is only tested, and so is its holding back no more than it should. Its payouts are compared with a slow model.

**A match that a person made stays until it's undone.** It's proved that editing lines, carrying them and making the obvious pairs afresh all leave it alone. Which pairs are obvious is only tested.

**A payout's correction is the fees that its terms give.** That's checked whenever a match's sum is. It's proved that each fee is the percentage, rounded with halves up, plus the fixed amount, that a refund has none, and that the guide accepts a payout only while a processor has just that name and terms. The review's totals are only tested, and so is the rule that a match by hand can't pass for a payout.

**Changing or removing a processor changes no month.** That's proved. It's only tested that the review and the download use the name and terms that a payout kept.

**A carried entry is never lost or doubled.** It's proved that each has exactly one copy in the next month, with the same date, description and amount, and that each copy has its original.

**Carrying in one go carries just the entries that were shown.** It's proved that an offer has just the entries that the guide proposes to carry, from that day on. It's also proved that confirming gives each entry that the page sent its own "Not cleared yet" under your account, and adds no other match to that month, and that none of them had changed, been matched or had its own carry rejected. It's only tested that a refusal or a crash saves nothing, and that a good list is accepted while one that the guide now explains otherwise isn't. So are the offer's order, its total and when it appears.

**Only a founder closes a month, with nothing left over, and in order.** It's proved that at a close every line is matched, each earlier month is closed or has no lines, and the statement's lines agree with any balances. So is the converse, that a founder can always close a month that has begun, has lines or balances, and meets this rule and the next two.

**A month closes only as the founder saw it.** It's proved that a close is refused if the month has changed since the version that the page names, and that closing changes nothing else.

**No month closes with an "Entered twice" that has no original.** It's proved that another entry for that amount, within five days and sharing a name, is matched with the bank or carried, though that may be a different payment. Which descriptions share a name is only tested, and so is which entry the review names.

**A closed month never changes.** That's proved.

**A founder is warned if a month doesn't open at the last one's closing balance.** It's proved that the server sends a warning just when the month is open, it and the calendar month before both have balances, and those don't meet. The warning's figures are only tested.

**Nobody can make their decision show another account's address.** It's proved that the one function that makes a decision gives it the account of the user that it's passed. Every change checks that a saved address is the account's own. It's only tested that each screen, the printout and the download show it.

**Only a bookkeeper or a founder changes a month or a processor.** That's proved, with one exception. In a change that no account makes, as at a start, the server may take back pairs that the app made in an open month.

**Nobody sees the books until they're let in.** It's proved that the only way to read a month or a processor for someone refuses anyone who is waiting. It's only tested that no other reply gives away what's in the books.

**All that the page shows is only tested,** and so is its sending the server just what it showed. So are the example above, reading pasted rows, the limit of 20 processors, their unique names, and printing, which is only tried in Chromium.

**Months that an earlier build saved still open,** which is tested on data from such builds.
- The proofs about carries and rejections start from months whose carries are in order. It's proved that a new server's are, and that every change keeps them so. An earlier build's are checked when the server starts.
- It's only tested that a rejection finds an entry whose undone carries an early build didn't record.
- If an earlier build paired lines whose match by hand had been sent back, an open month loses that pair when the server starts. It's proved that this step leaves no such pair in a month, and keeps every match that a person made. It's only tested that a start runs it on every month, and that other pairs stay.

## Reading the code
NOTES.md has the rules that must always hold, and the finer ones that this page leaves out.
- share/ has what the server and the page both use. Begin with ledger.stet and explanations.stet.
- src/ is the server. month.stet is a month and its claims, state.stet has the rules for every change, and access.stet says who may do what. The guide thinks in hunches.stet, sums.stet and payouts.stet, and history.stet says what's been rejected. links.stet ties each month to the next, and upgrades.stet mends what earlier builds saved.
- site/ is the page, which starts in site/src/app.stet.
- The tests are beside the code, and share the helpers in src/fixtures.tests. The scripts in test/ run the built server, through test/built_server.py. slow/rejections.py times months with rejections, and is run by hand, as its top says.

The page uses Stet's look, data tables, dialogs, tabs, menus, uploads and icons. It leaves these parts out:
- shortcuts, since a rejection is for good, and one stray key shouldn't make one.
- toasts, since the guide keeps the latest matches in sight with their Undo buttons.
- diff_view, which marks words in documents, where the guide marks two digits of an amount.
- data_table's grid, which edits rows that exist, where pasting here adds new ones.

## Putting it online
Stet's pages are experimental, and `stet doc KNOWN.pages` lists their known bugs.

For a hosting service, run `stet release --verify --target x86_64-linux-gnu` and then `stet deploy docker`, which adds a Dockerfile and out/backup. Ship everything in out/, and give it these settings. `stet doc DEPLOY BACKUPS` has the rest.
- HOST=0.0.0.0 serves other machines, and PORT is 8080 by default. HOSTS lists the names that people call it by, separated by commas, such as notes.example.com or a router's nas.lan or nas.fritz.box. The server refuses any other, apart from an address or a local name such as localhost.
- STET_BEHIND_PROXY=https says that a proxy in front of it handles TLS. With no proxy, as on a local network, set it to `none`. Passwords and cookies then travel unencrypted.
- DATA is the folder that it saves in, which has to be on a disk that lasts. After the first start, set DATA_THERE=1, so that it won't start empty if that disk is missing. Back it up with `out/backup --from FOLDER --to NEW_FOLDER`, and never with cp. Do that before an upgrade too, since an earlier build may refuse what a later one has opened.
- ADMIN_EMAIL and ADMIN_PASSWORD add the first founder. Use an address that's yours, since its mail can reset the password. If no founder can sign in, a new address adds another.
- SMTP is the mail relay's HOST:PORT, and SMTP_LOGIN is user:password@HOST if it needs a login. MAIL_FROM is the sender's address, and SITE_URL is where a mail's links lead.
