# Notes

## Rules that must always hold
1. A label is never told to show a picture that it has only partly received, or a mix of two prices.
2. Applying the rectangles reproduces the wanted picture, pixel for pixel.
3. A partial update is never chosen when a full one costs less.
4. A label is never told to show a price that hasn't started or an offer that isn't running, or to show anything on a battery too weak to finish drawing it.
5. A label never has two offers running.
6. Ghosting never builds up past its limit, and a label flashes just to clear it only in the quiet hours.
7. A label that the server has is off STALE only if its own latest report was of its current price's picture, it hasn't since been told to show another, and its `since` is at most a minute ahead.
8. Nothing that staff can do makes the server believe a WAKE that it has already answered, even in a crash.
9. A launch, or a move of a promotion's end, takes effect on all of its labels or on none, even in a crash.
10. Nothing that's done with a promotion changes or loses a regular price.
11. Changing a key never loses a price or an offer, even in a crash.
12. Every token that the server starts with can sign in.
13. However many labels wake at once, prices keep arriving. A reply is only sent while its label listens.
14. Short memory gives `full`, and every price that was accepted under the memory limit in force gets shown.

## Other rules

### Pictures and transfers
- The protocol, the battery costs, the lowest safe voltage and the ghosting limits are this program's own, since SPEC.md names no hardware.
- Pictures are black and white. Staff draw them, and the server doesn't check that one says the price it's listed under.
- A transfer costs 150 µJ a piece and 2 µJ a byte. Rectangles also cost 0.1 µJ for each byte of the picture, which the label has to copy. Pieces that the label already holds cost nothing more. A tie goes to the full image. The refresh isn't counted, since ghosting decides it however the picture was sent.
- The pictures that the server knows on a label are the current price's, the one last confirmed and the one last told. It doesn't know an upcoming price's, or that of a regular price which an offer hides.
- A change gets a full refresh if the label's picture isn't known, or after eight quick ones, or after two in the quiet hours. A new price never waits for those hours.
- A label is due for cleaning after three quick refreshes. If the quiet hours start and end at the same hour, there are none.

### Wakings
- An idle label sleeps for 60 seconds, so it may take that long to learn of a new price, or of an end that's brought forward.
- A label under 2.4 V gets no pieces or cleaning, and one of the wrong size gets no picture.
- If a label that's over 1,024 pixels on a side is added with a smaller size, it gets no replies, and is listed as `silent` and not `wrong_size`.
- A SHOW that's already on its way can't be called back. If the price changes just then, the label shows the earlier one whole, and is stale until it catches up.
- When more labels wake than the server can answer, those that have gone longest without an answer come first. A WAKE that may have waited for 0.45 s is dropped, as if it had been lost. A reply that isn't ready by 0.9 s is dropped too, though its waking has been recorded.
- A label keeps its picture and gets no replies once it's removed, or while the server can't save.
- A label's count of wakings starts again under a key that it has never had. The counts under its earlier keys are kept for good, and don't count toward the limit on labels.

### Prices and promotions
- There's room for 50,000 labels, with 16 upcoming prices each. A price's or a promotion's name may take 64 bytes.
- SET refuses a start that has passed.
- Promotions that only touch, with one's end as the other's start, don't overlap.
- A promotion's start and end are saved within about a second. Once those or a price's start are saved, setting the clock back doesn't undo them, and a running promotion overlaps any that starts before its end.
- After UNTIL, it's as if the promotion had always had that end, so nothing happens at the old one.
- `since` isn't moved by UNTIL or KEY, or by dropping a draft or a scheduled offer.
- READY gives a draft's labels their stages too. A label of the wrong size is `waiting`, whatever it reports, and so is one that hasn't woken since it got another key.

### Refusals
- ADD, KEY, SET, PROMO and OFFER get `full` once the data, with 8 MiB more and 4 KiB for each label, takes 70% of the memory limit. The rest is for showing the prices that were accepted, and for one listing, drop or ending at a time. Any other command but UNTIL gets `full` if there's no memory to save it.
- KEY gets the first that fits of `bad`, `full` and `missing`, so it gets `full` even for the key that the label has.
- PROMO gets `full` last, even when it's memory that's short.
- OFFER gets the first that fits of `bad`, `full`, `missing`, `size` and `launched`.
- LAUNCH gets `launched`, and not `empty`, for a launched promotion that has been emptied.
- UNTIL gets the first that fits of `bad` (a malformed name or time), `missing`, `bad` (the end isn't after the start), `past` and `overlap`.

### Tokens
- A token is one word if it has no ASCII white space. Other spaces, such as a no-break one, are part of the word, as they are in AUTH.
- A token under 16 bytes gets a warning in the log. It may get `ERR busy` for a while, after wrong tries from the same address.
