# Notes

## Open questions
- Should the server refuse to start when its saved data already takes 75% of the memory limit, as it may after the limit has been lowered? Prices can't then be shown, which rule 14 forbids. But the ticket only lets it refuse a limit under 64 MB, and an earlier one accepted this as a limit. For now it starts, and warns in its log, so that staff can still cancel, drop and remove.

## Rules that must always hold
1. A label is never told to show a picture that it has only partly received.
2. A label is never told to show a mix of two prices.
3. Applying the rectangles reproduces the wanted picture, pixel for pixel.
4. A partial update is never chosen when a full one costs less.
5. A price is never shown before it starts, or on a battery too weak to finish drawing it.
6. A label that the server has is off STALE only if its own latest report was of its current price's picture, and it hasn't since been told to show another. A removed label has left the shelf, and is in no listing.
7. Ghosting never builds up past its limit, and a label flashes just to clear it only in the quiet hours.
8. Nothing that staff can do makes the server believe a WAKE that it has already answered.
9. Every token that the server starts with can sign in.
10. A launch, or a move of a promotion's end, takes effect on all of its labels or on none, even in a crash.
11. A label is never told to show an offer that isn't running, and never has two running.
12. A promotion never changes or loses a regular price, and nor does moving its end.
13. However many labels wake at once, prices keep arriving. A reply is only sent while its label listens.
14. Under any memory limit that the server starts with, short memory gives `full`, and every price that it accepts gets shown.
15. A label whose `since` is over a minute ahead is on STALE.
16. Changing a key never loses a price or an offer, or lets an old WAKE be believed, even in a crash.

## Other rules
- It's a safe time to show a picture once the label has every piece, the price has started, and the battery can finish a refresh. A new price never waits for the store to close. Only a refresh that just clears ghosting does.
- A full update is the full image alone. The refresh is chosen separately, by ghosting, so it costs the same however the picture was sent.
- No label is over 1,024 pixels on a side. If a larger one is added with a smaller size, it gets no replies, and is listed as `silent` and not `wrong_size`.
- The protocol, the battery costs, the lowest safe voltage and the ghosting limits are this program's own, since SPEC.md names no hardware.
- Pictures are black and white. Staff draw them, and the server doesn't check that one says the price it's listed under.
- A transfer costs 150 µJ a piece and 2 µJ a byte. Rectangles also cost 0.1 µJ for each byte of the picture, which the label has to copy. Pieces that the label already holds cost nothing more. A tie goes to the full image.
- A label whose picture the server doesn't know gets a full image and a full refresh. It knows the current price's, the one last confirmed and the one last told, but not an upcoming price's, or that of a regular price which an offer hides.
- A label under 2.4 V gets no pieces or cleaning either, and one of the wrong size gets no picture.
- An idle label sleeps for 60 seconds, so a new price may take that long to begin arriving.
- By day, a change gets a full refresh after eight quick ones. In the quiet hours it gets one after two, and a label with three or more is cleaned unless a different picture is due within the minute. If the quiet hours start and end at the same hour, there are none.
- Only a label's next different picture is sent ahead of time. If several prices start while it's away, it skips to the latest. A regular price that an offer wholly hides isn't sent.
- A SHOW that's already on its way can't be called back. If the price changes just then, the label shows the earlier one whole, and is stale until it catches up.
- Setting a price now leaves the upcoming ones in place. An upcoming price replaces one with the same start, and a start that has passed is refused.
- A label's current price is its running offer, or else its regular price. `since` is when that last became current, so dropping a draft or a scheduled offer doesn't move it.
- A price that the server has saved as current stays so if the clock is set back. A promotion's start and end are saved within about a second. After that it stays running, or gone, and a running one overlaps any that starts before its end.
- LAUNCH names the lowest id that has either fault. Promotions that only touch, with one's end as the other's start, don't overlap.
- OFFER gets the first that fits of `bad`, `full`, `missing`, `size` and `launched`. PROMO gets `full` last, even when it's memory that's short. A launched promotion that has been emptied gets `launched` from LAUNCH.
- UNTIL gets the first that fits of `bad` (a malformed name or time), `missing`, `bad` (the end isn't after the start), `past` and `overlap`, which names the lowest id. Only a later end for a launched promotion can overlap, since a draft is checked when it's launched. It never gets `full`.
- After UNTIL, it's as if the promotion had always had that end, so nothing happens at the old one and no `since` moves. A label that's asleep learns of it at its next waking, so it may be up to a minute late for an end that's brought forward.
- READY gives a draft's labels their stages too. A label of the wrong size is `waiting`, whatever it reports. One that hasn't woken since the version without promotions isn't `loaded`, as that version didn't save what it had sent.
- A removed label keeps its picture, and gets no replies. If it's added again with the same key, its count of wakings carries on, however long it was away. With a new key, it starts again. Those counts are kept for good, and don't count toward the 50,000 labels.
- KEY gets the first that fits of `bad`, `full` and `missing`, so it gets `full` even for the key that the label has. Counts go as with REMOVE and ADD. The label keeps its `since`, and is `waiting` in READY until it wakes.
- A token is one word if it has no ASCII white space. Other spaces, such as a no-break one, are part of the word, as they are in AUTH.
- A token under 16 bytes gets a warning in the log. It may get `ERR busy` for a while, after wrong tries from the same address.
- When more labels wake than the server can answer, those that have gone longest without an answer come first. A WAKE that may have waited for 0.45 s is dropped, as if it had been lost. A reply that isn't ready by 0.9 s is dropped too, though its waking has been recorded.
- While the server can't save, labels get no replies and keep their pictures.
- There's room for 50,000 labels, with 16 upcoming prices each. A price's or a promotion's name may take 64 bytes.
- ADD, KEY, SET, PROMO and OFFER get `full` once the data, with 8 MiB more and 4 KiB for each label, takes 70% of the memory limit. The rest is for showing the prices that were accepted, and for one listing, drop or ending at a time. Any other command gets `full` if there's no memory to save it.
