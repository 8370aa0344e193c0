# Reviews
The six bugs in the two reviews of 2027-01-08 have been fixed. Their gaps remain, apart from the carried lump, which the owner has settled.

## 2027-01-08, of 42afec8
I read the server, the page and the claims, and tried the built server over HTTP and in Chromium. I found three bugs. None is in carrying in one go, or in the arithmetic.

These showed nothing wrong:
- Six callers adding, deleting, accepting, rejecting, carrying and undoing across three months, with the server killed five times. Each carried entry ended with one copy, and no line was in two matches.
- A stranger, someone waiting, a viewer and a disabled founder. A repeated request, a list with one entry twice, and double clicks on Accept, Reject, Undo and Carry.
- Three months of 55 Stripe sales a day, with known payouts. All 90 were found, and each month's last 110 sales were carried in one go.
- Carrying 2,000 entries, which took 0.2 s, also with descriptions of 200 emoji, and printing their review. With 988 rejections in a month, the guide took 0.06 s.

### Bugs, worst first
**1. The app pairs by itself two lines whose match a founder sent back.**
- Input: November's statement has "CHECK 1040" −500.00 on the 5th. The books have "Okafor" −500.00 on the 3rd and "Pinyon" −500.00 on the 4th. The bookkeeper matches the check with Okafor by hand. The founder sends that back with "Not the same payment". The bookkeeper carries Pinyon by hand, and then adds "SERVICE FEE" −15.00 to the statement.
- Right: the check and Okafor stay unmatched, and aren't offered together. NOTES.md says that sending back rejects a match, and its rule 2 says that a rejected explanation is never offered again, or paired by the app.
- Seen: once Pinyon is carried, the guide offers "Same amount" for the check and Okafor. Once the fee is added, the app pairs them without asking. With the fee accepted, the review says "Ready to close" and doesn't mention Okafor. The founder then closes the month for good, with the match that they refused in it.
- Corrections come back too. Match "ATM WITHDRAWAL" −900.00 alone by hand, and send it back: the guide offers the same −900.00 as "Missing from the books". Do so with "ACME" −54.00 and "Acme" −45.00: it offers the same −9.00 as "Swapped digits". A test in src/rejected_payouts.tests expects this of "Fee or rounding", but NOTES.md has no such exception.

**2. A long dash counts as a shared name, and some punctuation hides a real one.**
- Input: the books have "Alder — rent" −500.00 on November 29, and "Birch — lease" −500.00 on the 30th.
- Right: "Not cleared yet" for each, as the guide gives if they're typed with "-". They share no name.
- Seen: "Entered twice? The books have another entry for $500.00, with much the same name and date", which would take Birch's real payment out of the books.
- It also defeats rule 11. Enter "Okafor — retainer" −500.00 twice on the 27th, accept "Entered twice", and delete the other. Add "Birch — lease" −500.00 on the 28th, and "BIRCH" −500.00 to the statement on the 29th. The close should be refused, but the month closes with Okafor's only copy struck out.
- The other way round: "Gusto's payroll" −300.00 is explained as a split into "GUSTO NET" −100.00 and "GUSTO TAX" −200.00. With a curly apostrophe, as "Gusto—payroll", or with a no-break space between the words, it isn't. The guide then proposes adding both lines to the books and carrying the entry, which counts the payroll twice.

**3. A paste takes a fee or a tax for the row's amount.**
- Input: paste this into the books.

      Date,Description,Gross,Fee amount,Net
      11/4/2025,"Alder, Stripe",100.00,3.20,96.80

- Right: the paste is refused, as NOTES.md says of one that leaves a choice of amounts. The sale wasn't for $3.20.
- Seen: an entry for +3.20 is added, with no warning. Under `Date,Description,Total,Tax amount`, a sale of 108.00 is added as 8.00. The preview does show the wrong figures.

### Known gaps, for the owner to decide
I saw each of these happen. README.md or NOTES.md allows them, but they could hurt someone.
1. **A month can close with a sale's only copy struck out.** Enter "Alder, Stripe" 49.00 twice, and "Birchwood, Stripe" 49.00 a day later. Accept "Entered twice", delete the other Alder, and carry Birchwood. The month closes, since "Stripe" counts as a shared name. Where sales have one price, there will nearly always be such an entry.
2. **A lump that a founder sent back can be carried again in one go,** with just the same entries. This is the open question in NOTES.md.
3. **Some pastes are misread with no warning.** Rent of 3200.00 that's marked "D" or "ACH_DEBIT" is read as money in. So is one that's marked "Debit", if any other row is negative. Under `Date,Description,Amount,Status`, the row `11/3/2025,Rent,-3,200.00` is read as −3.00. If a sheet's only withdrawal is a reversal, it's read as money out.
4. **One sale at another rate spoils its payout.** The guide then proposes "Missing from the books" for the deposit and "Not cleared yet" for its sales. Accepting those counts the sales twice.
5. **A contrived month takes the guide 6.8 s.** It's the one that README.md describes, and no real month that I tried came near it.

The owner has already settled these, and they still behave so:
- A rejected "Entered twice" comes back if its entry is deleted and typed into another month, or typed as it read before the rejection.
- Reject "Entered twice" for the later of two entries, and carry it. The guide then proposes it for the earlier one.
- A payment whose status is "Returned" is pasted as a real one.
- With no balances, a statement line can be deleted and the month closed, and the founder isn't told.
- A disabled founder's invitation still makes a new founder.
- Nothing can be carried out of a month whose next month is closed.

## 2027-01-08, of e1d3b78
The code is the same as in the review above, so I looked where that didn't: the forms, the printout, accounts, damaged data and years of use. I tried the built server over HTTP and in Chromium, and found three more bugs. One is in pasting and two are in printing. None changes a saved amount.

These showed nothing wrong:
- Typing odd amounts and a two-digit year, typing on a slow network, a German browser, and time zones at both ends of the day.
- Two people editing one line or the balances, and going back to another month with rows ticked or a paste open.
- A paste whose replies were all lost, and which was then sent again. Files with a byte-order mark, in other encodings, and with 30,000 rows.
- A correction that arrives before or while a founder confirms the close. Scrolling through 302 corrections, and a formula in the download.
- Two founders demoting each other at once, a restart with the first founder disabled, and an open tab whose account is disabled, demoted or replaced.
- A second server on the same data, a missing folder, and a journal that was cut short or altered. The server refused to start, or logged that it had set aside a torn last line.
- Seven years of 1,900 lines a month, with one check carried through them all. Accepting took 0.1 s, and the list of months and a restart each took 1.8 s.

I couldn't try `stet deploy docker` or its backup, since this copy of Stet lacks the tool that they need.

### Bugs, worst first
**1. A paste takes an account's name for each row's description, though a plainly named column has it.**
- Input: Stripe is at 2.9% plus $0.30, and November's statement has "STRIPE PAYOUT" 193.60 on the 6th. Paste this into the books.

      Date,Account name,Memo,Amount
      11/3/2026,Operating,"Alder, Stripe",100.00
      11/4/2026,Operating,"Birchwood, Stripe",100.00

- Right: the descriptions come from "Memo", and the guide proposes a payout with $6.40 of fees. It does so if the second column is named "Account". NOTES.md says that a plainly named column is taken first, for the date "and likewise for the other parts".
- Seen: both entries are saved as "Operating", with no warning, though the preview shows it. The guide proposes striking out Birchwood's sale as "Entered twice", adding the deposit as "Missing from the books", and carrying Alder's sale.
- Likewise, "Category description" is taken before "Payee", and "Account description" before "Name". A test in share/pasted.tests does want "Transaction description" before "Memo", and NOTES.md has no such exception.

**2. A link in one reason cuts the amounts and the addresses off every row of the printed corrections.**
- Input: the statement has "AWS" −1,254.18 and "ATM" −900.00, and the books have "AWS hosting" −1,245.18. Match the ATM line alone by hand. Give the reason as `Receipt: https://files.example.com/r/` followed by 128 hex digits. Accept the swapped digits, and print the review on Letter paper.
- Right: each row has all its columns, as it does on screen. NOTES.md says that printouts show who accepted each correction, with their address.
- Seen: the table is cut off partway through "Date". "Explanation", "Decided by", "Bank", "Books" and "Correction" are on no page, for either row. An ordinary link to a shared spreadsheet, with 92 characters before its "?", loses "Books" and "Correction". A reason can't be changed once the month is closed.

**3. A large match by hand is printed over the rows that follow it.**
- Input: the books have 110 sales of 49.00, from "Customer 0 subscription, Stripe" to "Customer 109 subscription, Stripe". The statement has "STRIPE" 5,200.00 and three fees. Match the deposit and the sales by hand, with the reason "One foreign card", as README.md says to do for such a payout. Accept the fees, and print the review.
- Right: the match's sales, correction and reason can all be read.
- Seen: four corrections take seven pages. The match's figures are alone on page 2, with nothing under "What", and its sales start on page 3. On page 5, "Adjust these entries by −$190.00" and the reason are printed on top of the sales, and the fees' rows hide customers 58 to 62. With 55 sales nothing is hidden, but the figures are still on a page by themselves.

### More known gaps, for the owner to decide
I saw each of these happen. NOTES.md allows them or doesn't say, but they could hurt someone.
1. **What a founder sends back can vanish from the review.** Send back the carry of "Check 1040 Okafor" −2,750.00, and the swapped digits of "ACME" −54.00 and "Acme" −45.00. Then delete the check, and edit Acme to −54.00. The review says "Ready to close" and "There are no corrections", and the month closes. The balances were entered, but they only check the statement.
2. **The app pairs two different checks, and the review doesn't list them.** The statement has "CHECK 1040" −500.00 on the 28th, and the books have "Check 1051 Pinyon" −500.00 on the 29th. The month closes with no corrections, though one check is missing from the books and the other hasn't cleared.
3. **A skipped month gets no warning.** April closes at $346.00, May is never started, and June opens at $9,000.00. June closes without a word about either, and after that nothing can be carried out of May.
4. **A closed month's review drops the warning about its opening balance.** One that opened $100.00 off the month before then says only "The statement adds up", so an accountant who reads it later isn't told.
5. **A month that's closed early can never take the rest of its statement.** I closed January on the 8th, and a line for the 20th was then refused. The warning is one sentence, "This month hasn't ended yet."
6. **A date counts as a shared name, and "AT&T" doesn't.** "Alder rent Dec 2026" and "Birch lease Dec 2026", both −500.00 and a day apart, are called "Entered twice". "AT&T BILL PAYMENT" −100.50 and "AT&T phone" −100.00 get "Missing from the books" and "Not cleared yet", which counts the bill twice. Whoever fixes bug 2 of the review above could settle these too.
