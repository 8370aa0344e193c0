# Reviews

## 2027-01-08, of 42afec8
I read the server, the page and the claims, and tried the built server over HTTP and in Chromium. I found three bugs. None is in carrying in one go, or in the arithmetic.

These showed nothing wrong:
- Six callers adding, deleting, accepting, rejecting, carrying and undoing across three months, with the server killed five times. Each carried entry ended with one copy, and no line was in two matches.
- A stranger, someone waiting, a viewer and a disabled founder. A repeated request, a list with one entry twice, and double clicks on Accept, Reject, Undo and Carry.
- Three months of 55 Stripe sales a day, with known payouts. All 90 were found, and each month's last 110 sales were carried in one go.
- Carrying 2,000 entries, which took 0.2 s, also with descriptions of 200 emoji, and printing their review. With 988 rejections in a month, the guide took 0.06 s.

### Bugs, worst first
**1. The app pairs by itself two lines whose match a founder sent back.**
- Input: November's statement has "CHECK 1040" −500.00 on the 5th. The books have "Okafor" −500.00 on the 3rd and "Pinyon" −500.00 on the 4th. The bookkeeper matches the check with Okafor by hand. The founder sends that back with "Not the same payment". The bookkeeper carries Pinyon by hand, and then adds "SERVICE FEE" −15.00 to the statement.
- Right: the check and Okafor stay unmatched, and aren't offered together. NOTES.md says that sending back rejects a match, and its rule 2 says that a rejected explanation is never offered again, or paired by the app.
- Seen: once Pinyon is carried, the guide offers "Same amount" for the check and Okafor. Once the fee is added, the app pairs them without asking. With the fee accepted, the review says "Ready to close" and doesn't mention Okafor. The founder then closes the month for good, with the match that they refused in it.
- Corrections come back too. Match "ATM WITHDRAWAL" −900.00 alone by hand, and send it back: the guide offers the same −900.00 as "Missing from the books". Do so with "ACME" −54.00 and "Acme" −45.00: it offers the same −9.00 as "Swapped digits". A test in src/rejected_payouts.tests expects this of "Fee or rounding", but NOTES.md has no such exception.

**2. A long dash counts as a shared name, and some punctuation hides a real one.**
- Input: the books have "Alder — rent" −500.00 on November 29, and "Birch — lease" −500.00 on the 30th.
- Right: "Not cleared yet" for each, as the guide gives if they're typed with "-". They share no name.
- Seen: "Entered twice? The books have another entry for $500.00, with much the same name and date", which would take Birch's real payment out of the books.
- It also defeats rule 11. Enter "Okafor — retainer" −500.00 twice on the 27th, accept "Entered twice", and delete the other. Add "Birch — lease" −500.00 on the 28th, and "BIRCH" −500.00 to the statement on the 29th. The close should be refused, but the month closes with Okafor's only copy struck out.
- The other way round: "Gusto's payroll" −300.00 is explained as a split into "GUSTO NET" −100.00 and "GUSTO TAX" −200.00. With a curly apostrophe, as "Gusto—payroll", or with a no-break space between the words, it isn't. The guide then proposes adding both lines to the books and carrying the entry, which counts the payroll twice.

**3. A paste takes a fee or a tax for the row's amount.**
- Input: paste this into the books.

      Date,Description,Gross,Fee amount,Net
      11/4/2025,"Alder, Stripe",100.00,3.20,96.80

- Right: the paste is refused, as NOTES.md says of one that leaves a choice of amounts. The sale wasn't for $3.20.
- Seen: an entry for +3.20 is added, with no warning. Under `Date,Description,Total,Tax amount`, a sale of 108.00 is added as 8.00. The preview does show the wrong figures.

### Known gaps, for the owner to decide
I saw each of these happen. README.md or NOTES.md allows them, but they could hurt someone.
1. **A month can close with a sale's only copy struck out.** Enter "Alder, Stripe" 49.00 twice, and "Birchwood, Stripe" 49.00 a day later. Accept "Entered twice", delete the other Alder, and carry Birchwood. The month closes, since "Stripe" counts as a shared name. Where sales have one price, there will nearly always be such an entry.
2. **A lump that a founder sent back can be carried again in one go,** with just the same entries. This is the open question in NOTES.md.
3. **Some pastes are misread with no warning.** Rent of 3200.00 that's marked "D" or "ACH_DEBIT" is read as money in. So is one that's marked "Debit", if any other row is negative. Under `Date,Description,Amount,Status`, the row `11/3/2025,Rent,-3,200.00` is read as −3.00. If a sheet's only withdrawal is a reversal, it's read as money out.
4. **One sale at another rate spoils its payout.** The guide then proposes "Missing from the books" for the deposit and "Not cleared yet" for its sales. Accepting those counts the sales twice.
5. **A contrived month takes the guide 6.8 s.** It's the one that README.md describes, and no real month that I tried came near it.

The owner has already settled these, and they still behave so:
- A rejected "Entered twice" comes back if its entry is deleted and typed into another month, or typed as it read before the rejection.
- Reject "Entered twice" for the later of two entries, and carry it. The guide then proposes it for the earlier one.
- A payment whose status is "Returned" is pasted as a real one.
- With no balances, a statement line can be deleted and the month closed, and the founder isn't told.
- A disabled founder's invitation still makes a new founder.
- Nothing can be carried out of a month whose next month is closed.
