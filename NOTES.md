# Notes

## Open questions
There are none.

## Rules that must always hold
1. Every match balances to the cent: its statement lines add up to its entries plus its stated correction.
2. A rejected explanation is never offered again, in any month, and the app never pairs it by itself.
3. No entry or statement line is in two matches, even when two people accept at once.
4. A month that a founder has closed never changes.
5. Only a founder closes a month, only when nothing is left over, and only as they saw it.
6. Accepting an explanation always shrinks the unexplained amount, which is zero only when every line is matched.
7. Nobody sees the books until a founder has let them in.
8. Each outstanding entry has exactly one copy in the next month, for the same amount, and each copy has an outstanding original.
9. A match that a person made stays until a person undoes it or sends it back.
10. No two of the guide's proposals share a line.
11. No month closes with an "Entered twice" that takes out the only copy.
12. Nobody can make their decision show another account's address.
13. A payout's correction is, to the cent, the fees that the terms shown with it give for its entries.
14. Changing or removing a processor never changes an accepted match or a closed month.
15. No change of processors brings back a rejected explanation.
16. Confirming an offer to carry carries just the entries that the person was shown, all of them or none. Each gets exactly one copy, even when two people confirm at once.
17. A match by hand that was sent back returns only if a person makes it by hand again.
18. Different descriptions never share a name by punctuation alone, or lose one by the mark that's beside it.

| Who | May |
|-|-|
| A visitor | Sign in, or create an account |
| Someone who is waiting | Change their own name and password, and nothing else |
| A viewer, such as an outside accountant | Read every month and the processors, and download a month's corrections |
| A bookkeeper | Also start months, enter lines, accept and reject explanations, carry entries in one go, match by hand, undo matches, and add, change or remove processors |
| A founder | Also send corrections back, close months, and invite, let in or disable people |

## Other rules
Months
- A server holds one company's books for one bank account, in dollars.
- A month can't be started or closed before its first day, in UTC. It can be closed before its last, with a warning.
- A month may be started once a later one is closed, but nothing is carried into a closed one. The guide still proposes "Not cleared yet" there, and accepting is refused, so such an entry can only be taken out by hand.
- A month can't be closed while an earlier one that has lines is open, or while it has neither lines nor balances.
- A statement's opening and closing balances are optional. Once they're given, the month can't close until its lines lead from one to the other.
- If an open month and the calendar month before both have balances, and this opening isn't that closing, the app warns with both figures and their difference. It does so wherever the month's balances are shown, and when a founder confirms the close. The month can still close.
- If that warning appears or changes while a founder is confirming, they're stopped once, and asked to look again.
- A month can't close while an accepted "Entered twice" has no original. That's another entry in the month, with the same amount, within five days and sharing a name, which isn't itself taken out of the books. The review names the entry and says to undo the correction, which the app never does by itself.
- An entry is taken out of the books if it's in a match that has no statement line and isn't a carry. That includes one that's matched by hand with its own reversal.
- A founder may close a month in which they accepted corrections themselves. The review says who accepted each.
- Closing approves all of a month's corrections. Months are never deleted or reopened.

Lines
- Money in is positive, and money out is negative. A line is never for zero, or for ten billion dollars or more.
- A statement line is dated in its month. An entry may be earlier, but not later.
- A month holds up to 2,000 lines, counting both sides.
- A line can't be edited or deleted while it's in a match that a person made, or if it was carried over.
- Edits to statement lines, and their deletions, aren't listed for a founder. The balances are the check.
- Pasted rows are all added, or none is. Their dates are written as 2027-02-28, or with the month first. A "Debit" column is money out on the statement, and money in on the books.
- A pasted column that's named just "Date" is taken before a "Due date", and likewise for the amounts. Of several dates that are named no more plainly, the first is taken. If that leaves a choice of amounts, the paste is refused.
- A paste's descriptions come from the first of these that its header has, in any letter case: "Description", "Transaction description", "Memo/Description", "Payee", "Name", "Memo". Failing those, they come from a column whose name contains "description", or else "payee", "name" or "memo", in that order.
- A single column of amounts is only taken if it's named "Amount", "Amount (USD)" or "Transaction amount", in any letter case. Otherwise the paste is refused as unclear.
- A paste is refused if only some of its withdrawals are negative, or if no amount is negative though a row is marked as money out. The marks are "Withdrawal", and "Debit" or "DR" on the statement, and "Credit" or "CR" on the books.
- A pasted row is refused if it has more cells than its header, unless every row ends in a spare comma, or if a quote in it runs on into the next row.
- A row that's pasted into the statement is refused if a column that's named just "Status" says Failed, Pending, Declined, Canceled or Cancelled, whatever its letter case or surrounding spaces. The message gives the row and its status, and says to take it out. A paste into the books ignores that column.

Processors
- A company has up to 20 payment processors. A name is one word of 2 to 30 letters or digits, in any script, and is unique ignoring case.
- A description names a processor if it has that whole word, ignoring case. Anything but a letter or a digit ends a word.
- The terms are 0 to 30 percent, with up to two decimals, plus $0.00 to $50.00, and aren't both zero.
- A positive entry's fee is that percentage, rounded to the cent with halves up, plus the fixed amount. A negative entry is a refund, and has no fee.

The guide
- It proposes equal amounts that share a name, then payouts, then splits, and then the rest. Only a person makes a payout or a split into a match.
- The unexplained amount is the sum of every line that's in no match, on both sides, ignoring signs.
- A pair is obvious if the amounts are equal, the dates are within five days, and neither line has another such partner. These pairs are made afresh whenever the lines change.
- Equal amounts are proposed however far apart their dates are. Other matches have to be within 14 days, and a duplicate within five.
- Entries that are banked together have the line's sign, and are sought among the 40 nearest in date.
- Two descriptions share a name if they read exactly the same, or have a word or a number in common, in any script and ignoring case. A bank's usual words, such as "payment", don't count, and nor does one of just one or two English letters or digits.
- Any punctuation, symbol or space ends a word, and is never a name itself, both in the guide and for a close.
- For "Fee or rounding", a fee is up to 5% of the entry, and rounding is up to a dollar. Both need the descriptions to share a name.
- "Payout less fees" explains a deposit that names a processor, by entries that come to exactly that deposit once their fees are taken off. Its correction is to record the fees, and leaves the sales as they are.
- A payout's candidates name the same processor, are dated on the deposit's day or up to 14 days before, and are in no match or earlier proposal. Carried entries count, and earlier deposits are served first.
- For a payout, the guide first tries all the candidates in a run of days, preferring the run that starts earliest, and then the shortest. Then it tries any one, two or three of the 40 nearest in date, preferring fewer, and then older ones.
- Which entries are older goes by the oldest of each choice, and then by the next oldest. Where dates don't settle that, or which are the 40 nearest, those that were typed first are taken.
- If a deposit names several processors, each is tried in turn, in alphabetical order.
- "Split by the bank" explains one entry by two or three statement lines that add up to it. Each has its sign, shares a name with it and is within 14 days, and they're sought among the 40 nearest such lines. Earlier entries are served first, and two lines are preferred to three, and then nearer ones.
- Two entries whose descriptions differ, and share only the names of processors, aren't proposed as "Entered twice". For a close, such a name still counts as shared.
- A correction is recorded beside its entry, which stays as it was typed. The bookkeeper posts it in her own books.

Carrying in one go
- With "Not cleared yet", the guide offers to carry every entry that it proposes that for, from that entry's date on, if there are two or more. A carried entry goes by its own date.
- So the offer leaves out an entry whose own "Not cleared yet" was rejected or sent back in that month, by rule 2.
- The list has the oldest first, with ties in the order they were typed, and their total. It stays as it was when it was opened.
- Each entry becomes its own "Not cleared yet" match, in the name of whoever confirmed, and is reviewed and undone by itself.
- If a listed entry no longer reads as it's listed, has been deleted, or no longer belongs in the offer, nothing is carried, and the person is asked to look again. An entry that has been added since, or has come to belong, is left alone.
- If the next month is closed, or hasn't room for them all, the offer is still made. Confirming carries nothing, and says why.

The review
- It totals the accepted fees for each processor, by the name that each payout kept, ignoring case.
- Printed on Letter or A4, each row has all its columns, whatever its text. Long text wraps, and a row that's taller than a sheet runs on to the next.
- Lists call a payout by its processor and its number of entries. Its row in the download also gives the terms. A payout is reviewed and downloaded even if its fees come to nothing.
- A match or a correction is dated by its statement line, or by its entry if it has none. Of several, that's the one that was typed first.

Decisions
- An accepted payout keeps its processor's name and terms as they were then. Accepting is refused unless they're still the ones that were shown, even if the fees would be the same. The guide then proposes it again with the new terms.
- A deposit and entries that were rejected or sent back together, as any kind, aren't offered as a payout, and a rejected payout isn't offered as another kind. That holds whatever the processor, and follows lines as any rejection does.
- Once a match by hand is sent back, the guide doesn't propose just those lines under any name, and the app doesn't pair them. They may still be offered with other lines, and an entry that was taken out of the books may still be offered as "Not cleared yet".
- An open month loses a pair that the app made, if a match by hand that was sent back covers it. That happens when the match is sent back, or when the server starts if an earlier build made the pair. Closed months, and matches that people made, stay as they are.
- A carry by hand counts as "Not cleared yet". So if entries that were carried as one match are sent back, the guide may still offer them singly and in one go, since each is then reviewed by itself.
- A carried entry is still the same entry. What's rejected or sent back about it in one month stays rejected in every other, also when a carry is undone or made again. A rejection is listed only in the month where it was made.
- "Not cleared yet" is a new explanation in each month.
- A rejection also covers the same explanation of lines that have been edited since, or deleted and typed again in their own month, or both, in any order. It covers other lines that read exactly the same if they've been in the month where it was made.
- A line is typed again if it reads exactly as a deleted one last did. Of several such, it replaces the latest to be deleted, and lines that were deleted together come back in their old order.
- A line that's typed into another month, or as it read before the rejection, is a new line, which the rejection doesn't follow.
- A line that's covered by reading as a rejected one did stays covered when it's edited, if the rejected one has been deleted and no other has replaced it.
- If a line was deleted before the app kept track of deletions, its rejections cover the line that's typed again only if that reads, or is known to have read, exactly as the rejected one did.
- If an entry was carried before something was rejected about it, and has since been deleted from the month where it was typed, the rejection also covers any entry from an earlier month that reads, or is known to have read, exactly as it did. That holds for new months too, and it's how a rejection finds an entry whose undone carries an early build didn't record.
- Lines can still be matched by hand after any rejection.
- A match by hand may have any number of lines, and needs a reason if it corrects the books. A founder's review lists it even if it doesn't.
- An undone match may be offered again. Undoing an obvious pair rejects it, and so does a founder's sending a correction back, which needs a note.
- An entry that hasn't cleared isn't left over once someone accepts that it's outstanding. Its stated correction is to carry it forward, and the next month gets a copy to match with the bank.
- Carrying an entry starts the next month if need be, and is refused if that month is closed. Undoing it takes the copy back, and is refused if a person has matched that copy.
- A decision keeps the name that its maker had at the time. A person's name may contain an address.
- Wherever the app says who accepted, rejected, sent back or closed something, it also shows their account's email address, in a box apart from the name. That includes printouts, earlier decisions and disabled accounts. The download has it in its last column, "Account".
- Anyone who may read a month sees the addresses of those who decided in it. Only a founder sees any others.
- Any founder can demote or disable any other, but not themselves.
- An invitation outlives its sender's access. People lists it, and any founder can withdraw it.
