# Reviews

## 2027-01-08, at b5c6681
One bug was found, and only with a memory limit under 64 MB.

### Bug: with a small memory limit, accepted prices stop labels from being updated
**Input.** Start on empty data, with `STET_MEMORY=32M`. Send one command or WAKE at a time.
1. Add 30 labels of 1024x1024 with white screens. Set a white picture on each, and wake it once, so that it confirms that.
2. SET a new price on each, with a picture of random bytes. All get `OK`.
3. Going round the labels, SET upcoming prices, each with another random picture and a start far ahead, until one is refused.
4. Wake the labels in turn, with room for 17 pieces.

**The right answer.** Step 3 ends with `ERR full`. Every waking then gets pieces or a SHOW, and STALE empties. NOTES.md says that SET gets `full` at 70%, and that the rest "is for showing the prices that were accepted". README.md's limit about data that "already fills the memory limit" doesn't cover this, since the server accepted all of the data under the same limit. With `STET_MEMORY=64M`, these steps do end that way, in 2,490 wakings.

**What it did.** The 100th SET of step 3 got `ERR down`, which tells staff that it may have been saved. The log said "memory is full, so nothing was saved". Over the next two minutes, 811 of 900 wakings got no reply within 0.15 s, the log kept saying "task stopped: Memory", and all 30 labels stayed on their old price. After a restart, it was 403 of 450, and still all 30. A second run did the same, as did one that woke all 30 together and waited 2 s. STALE did list them all.

Milder forms of it:
- At 40 MB, 25 of 2,520 wakings were lost, and the labels finished.
- A full memory also gave `ERR down`, and not `ERR full`, with 200 labels of 296x128 at 24 MB, with 60 of 800x480 at 32 MB, and in one of two runs with 30 of 1024x1024 at 48 MB.
- With 300 labels of 296x128 at 32 MB, waking 150 at a time, one run in three lost 134 of 1,500 wakings. The labels finished.

### Known gaps, for the owner to decide
README.md or NOTES.md allows each of these. All were tried, and could hurt a user.
- **A clock that's briefly fast does lasting harm.** In a simulation, the clock ran a day ahead for a few seconds, during which a label woke, and was then put right. A promotion due in an hour was gone for good. The label showed a price that was due in 20 hours, and STALE gave `OK 0`.
- **A label that the server no longer hears stays off STALE.** One confirmed its price, and then lost its count of wakings and its picture. Its WAKE was ignored, and STALE gave `OK 0`. The only sign would be `silent` in LIST, ten minutes later.
- **A new price with the old picture isn't noticed.** After a SET of 2.49 with the picture of 1.99, STALE gave `OK 0`. From its next waking, the label was listed with `shows=2.49`.
- **UNTIL can't lengthen a promotion into another on the same label.** It gets `ERR overlap id`, which the ticket doesn't list. That's the open question in NOTES.md.
- **With memory full, listings at once are cut off.** With 300 labels at 32 MB, 20 LISTs at once all had their connections reset. The owner has already accepted this limit.

### Also tried, with nothing wrong
- About 53,000 random commands and wakings on the built program, against a separate model of prices, promotions, UNTIL, refusals, `since`, sleep times and STALE, with lost replies and 78 kills.
- The edges of ids, sizes, names, times, PBM headers and TOKENS. A command cut short, slow and half-closed batches, wrong tokens, 900 idle strangers, and 300,000 forged WAKEs.
- A promotion of 50,000 labels with the longest names, through launch, UNTIL, its end and a restart. 1,000 labels in 200 launched promotions each. Awkward pictures at the largest size, which take up to 3 ms a waking.
- Memory filled at 64, 128 and 512 MB. At 64 MB, over a million wakings were then all answered, while the log was rewritten.
- Data that was damaged, missing, reached through a link, replaced while in use, or opened twice. A file cut short after a clean stop is refused. One cut short after a kill opens without the lost writes, and only the log hints at it, since the store can't tell that from a torn write.
