# Notes

## Open questions about the spec
- **What happens after the last actual reading?** The spec only says that an estimate stops counting once a later actual reading exists. Until then, the curve carries on through the estimates, is marked as estimated, and leaves the measured days alone.
- **What if a meter was taken out unread?** Nothing measured its last days, and its closing estimate mustn't bend the curve. Those days get the average daily use of the nearest measured interval on each side, and are marked as filled in.
- **What if the file doesn't mention a replacement?** A reading that falls is refused. A new meter that starts higher than the old one can't be told from real use, so it's drawn as use.
- **Are "billed amounts" money?** The input has no prices, so they're units.

## Rules that must always hold
1. What I used between any two actual readings is kept exactly, in whole units.
2. No day's use is negative.
3. An estimate never bends the curve once a later actual reading exists.
4. Replacing my meter never appears as a spike.
5. The months add up: no unit that I used or was billed for is lost or counted twice.
6. Every catch-up bill is explained, with figures that add up to the bill.
7. A bar's area is the amount used.
