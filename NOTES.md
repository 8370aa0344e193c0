# Notes

## Open questions
There are none.

## Rules that must always hold
1. Every match balances to the cent: its statement lines add up to its entries plus its stated correction.
2. A rejected explanation is never offered again, in any month and whatever the processors are, and the app never pairs it by itself. A match by hand that was sent back returns only if a person makes it by hand again.
3. No entry or statement line is in two matches, even when two people accept at once, and no two of the guide's proposals share a line.
4. A month that a founder has closed never changes.
5. Only a founder closes a month, only when nothing is left over, and only as they saw it.
6. No month closes with an "Entered twice" that takes out the only copy.
7. Accepting an explanation always shrinks the unexplained amount, which is zero only when every line is matched.
8. A match that a person made stays until a person undoes it or sends it back.
9. Each outstanding entry has exactly one copy in the next month, for the same amount, even when two people carry it at once, and each copy has an outstanding original.
10. Confirming an offer to carry carries just the entries that the person was shown, all of them or none.
11. A payout's correction is, to the cent, the fees that the terms shown with it give for its entries. Changing or removing a processor never changes an accepted match.
12. Different descriptions never share a name by punctuation alone, or lose one by the mark that's beside it.
13. Nobody sees the books until a founder has let them in.
14. Nobody can make their decision show another account's address.

## Other rules
These are the ones that neither SPEC.md nor README.md gives.

Months
- A month can't be started or closed before its first day, in UTC. It may be started once a later one is closed, and is never deleted.
- A month can't be closed while it has neither lines nor balances.
- The warning about an opening balance gives both figures and their difference, wherever the month's balances are shown and when a founder confirms the close. It doesn't stop the close, but if it appears or changes while they're confirming, they're stopped once, and asked to look again.
- The original of an "Entered twice" has to be in the same month, and not itself taken out of the books. An entry is taken out if it's in a match that has no statement line and isn't a carry, as when it's matched by hand with its own reversal. If there's no original, the review names the entry and says to undo the correction, which the app never does by itself.
- A founder may close a month in which they accepted corrections themselves.

Lines
- A statement line is dated in its month. An entry may be earlier, but not later.
- A line can't be edited or deleted while it's in a match that a person made, or if it was carried over.
- A paste is refused if only some of its withdrawals are negative, or if no amount is negative though a row is marked as money out. The marks are "Withdrawal", and "Debit" or "DR" on the statement, and "Credit" or "CR" on the books.
- A pasted row is refused if it has more cells than its header, unless every row ends in a spare comma, or if a quote in it runs on into the next row.
- Letter case and surrounding spaces don't matter in a status. Its refusal gives the row and the status, and says to take it out.
- Spaces around a column's name are ignored, but a name that has a no-break space beside it isn't plain.

Processors
- A name is one word of 2 to 30 letters or digits, in any script, and is unique ignoring case. A description names a processor if it has that whole word, ignoring case, where anything but a letter or a digit ends a word.
- The percentage has up to two decimals, and it and the fixed amount aren't both zero. A negative entry is a refund.
- An accepted payout keeps its processor's name and terms. Accepting is refused unless they're still the ones that were shown, even if the fees would be the same, and the guide then proposes it with the new terms.

The guide
- The unexplained amount is the sum of every line that's in no match, on both sides, ignoring signs.
- A pair is obvious if the amounts are equal, the dates are within five days, and neither line has another such partner. These pairs are made afresh whenever the lines change, and are the only matches that the app makes by itself.
- The guide proposes, in this order: equal amounts that share a name, payouts, splits, slips that share a name, other equal amounts, entries banked together, other slips, fees or rounding, duplicates, lines that are missing from the books, and entries that haven't cleared. A slip is swapped digits, a reversed sign or a slipped decimal point.
- Equal amounts are proposed however far apart their dates are. Other matches have to be within 14 days, and a duplicate within five.
- Two descriptions share a name if they read exactly the same, or have a word or a number in common, in any script and ignoring case. Any punctuation, symbol or space ends a word. A bank's usual words, such as "payment", don't count, and nor does one of under three bytes, so "東京" is a name and "HP" isn't.
- Two entries whose descriptions differ, and share only the names of processors, aren't proposed as "Entered twice".
- For "Fee or rounding", a fee is up to 5% of the entry, and rounding is up to a dollar. Both need the descriptions to share a name.
- "Banked together" explains a statement line by two or three entries, and "Split by the bank" an entry by two or three statement lines that share a name with it. The parts have the whole's sign, and are sought among the 40 nearest such lines. Earlier wholes are served first, and two parts are preferred to three, and then the choice whose furthest part is nearest.
- A payout's entries come to exactly the deposit once their fees are taken off. Its correction is to record the fees, and leaves the sales as they are.
- A payout's candidates are dated on the deposit's day or up to 14 days before, and are in no match or earlier proposal. Carried entries count, and earlier deposits are served first. If a deposit names several processors, each is tried in turn, in alphabetical order.
- For a payout, the guide first tries all the candidates in a run of days, preferring the run that starts earliest, and then the shortest. Then it tries any one, two or three of the 40 nearest in date, preferring fewer, and then the choice whose oldest entry is oldest, and so on. Where dates don't settle that, or which are the 40 nearest, those that were typed first are taken.

Matching and carrying
- A match by hand may have any number of lines, and needs a reason if it corrects the books. A founder's review lists it even if it doesn't. A carry by hand counts as "Not cleared yet".
- Carrying an entry starts the next month if need be. Undoing a carry takes all of its copies back, and is refused if a person has matched any of them.
- The offer to carry in one go appears if it has two or more entries. It lists the oldest first, with ties in the order they were typed, and their total. A carried entry goes by its own date.
- That list stays as it was when it was opened. If a listed entry has changed, been deleted or no longer belongs, nothing is carried, and the person is asked to look again. An entry that has come to belong since is left alone.
- If the next month is closed, or hasn't room for them all, the offer is still made. Confirming carries nothing, and says why.

Rejections
- Undoing an obvious pair rejects it, and so does sending a match back. Any other match that's undone may be offered again.
- A rejection is of just those lines together, so they may still be offered with others. It's listed only in the month where it was made.
- Sending a match by hand back also parts any pair of the app's that the rejection covers.
- A rejection follows a line through any carries, edits and typing again, in any order. A line is typed again if it reads exactly as a deleted one of its month last did. Of several such, it replaces the latest to be deleted, and lines that were deleted together come back in their old order.
- A rejection also covers a twin, which is a line that reads exactly as the rejected one did. The twin has to have been in the month where the rejection was made, or have been typed in the month from which the rejected line has been deleted. An edited twin is covered only if the rejected line has been deleted, and nothing has replaced it. That's also how a rejection finds a line that was typed again before the app kept track of deletions.
- If the rejected entry had been carried, and has since been deleted from the month where it was typed, the rejection also covers any entry from an earlier month that reads, or is known to have read, exactly as it did. That holds in new data too, and it's how a rejection finds an entry whose undone carries an early build didn't record.

The review
- It totals the accepted fees for each processor, by the name that each payout kept, ignoring case.
- Lists call a payout by its processor and its number of entries. Its row in the download also gives the terms. A payout is reviewed and downloaded even if its fees come to nothing.
- A match or a correction is dated by its statement line, or by its entry if it has none. Of several, that's the one that was typed first.
- Printed on Letter or A4, each row has all its columns, whatever its text. Long text wraps, and a row that's taller than a sheet runs on to the next.

People
- A decision keeps the name that its maker had at the time. Wherever the app says who accepted, rejected, sent back or closed something, it also shows their account's email address, even on paper or for a disabled account. The download has it in its last column, "Account".
- Anyone who may read a month sees the addresses of those who decided in it. Only a founder sees any others.
- Any founder can demote or disable any other, but not themselves.
