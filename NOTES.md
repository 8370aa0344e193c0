# Notes

## Open questions
- **Is one bank account enough?** The brief speaks of one statement a month, so a server holds one company's books for one account, in dollars.
- **What is "the unexplained amount"?** Here it's the sum of every line that's in no match, on both sides, ignoring signs. The plain difference between the bank and the books can grow when a true explanation is accepted, and can be zero while two mistakes hide each other.
- **May a founder close a month in which they accepted corrections themselves?** Yes, since a small company may have nobody else. The review says who accepted each.
- **What if an explanation is rejected by mistake?** It's never offered again, but the same lines can still be matched by hand.
- **Is a check that hasn't cleared "left over"?** Not once someone accepts that it's outstanding. Its stated correction is then to carry it forward, and the next month gets a copy to match with the bank.

## Rules that must always hold
1. Every match balances to the cent: its statement lines add up to its entries plus its stated correction.
2. A rejected explanation is never offered again, and the app never pairs it by itself.
3. No entry or statement line is in two matches, even when two people accept at once.
4. A month that a founder has closed never changes.
5. Only a founder closes a month, only when nothing is left over, and only as they saw it.
6. Accepting an explanation always shrinks the unexplained amount, which is zero only when every line is matched.
7. Nobody sees the books until a founder has let them in.

| Who | May |
|-|-|
| A visitor | Sign in, or create an account |
| Someone who is waiting | Change their password, and nothing else |
| A viewer, such as an outside accountant | Read every month, and download its corrections |
| A bookkeeper | Also start months, enter lines, accept and reject explanations, match by hand and undo matches |
| A founder | Also send corrections back, close months, and invite, let in or disable people |
