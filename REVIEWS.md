# Reviews

Both bugs below have since been fixed. Of the gaps, a fast clock now gives `early`, KEY cures a lost count, STATUS gives a hidden regular price, README.md gives LAUNCH's delay, and UNTIL's `ERR overlap` is settled.

## 2027-01-08, at b5c6681
One bug was found, and only with a memory limit under 64 MB.

### Bug: with a small memory limit, accepted prices stop labels from being updated
**Input.** Start on empty data, with `STET_MEMORY=32M`. Send one command or WAKE at a time.
1. Add 30 labels of 1024x1024 with white screens. Set a white picture on each, and wake it once, so that it confirms that.
2. SET a new price on each, with a picture of random bytes. All get `OK`.
3. Going round the labels, SET upcoming prices, each with another random picture and a start far ahead, until one is refused.
4. Wake the labels in turn, with room for 17 pieces.

**The right answer.** Step 3 ends with `ERR full`. Every waking then gets pieces or a SHOW, and STALE empties. NOTES.md says that SET gets `full` at 70%, and that the rest "is for showing the prices that were accepted". README.md's limit about data that "already fills the memory limit" doesn't cover this, since the server accepted all of the data under the same limit. With `STET_MEMORY=64M`, these steps do end that way, in 2,490 wakings.

**What it did.** The 100th SET of step 3 got `ERR down`, which tells staff that it may have been saved. The log said "memory is full, so nothing was saved". Over the next two minutes, 811 of 900 wakings got no reply within 0.15 s, the log kept saying "task stopped: Memory", and all 30 labels stayed on their old price. After a restart, it was 403 of 450, and still all 30. A second run did the same, as did one that woke all 30 together and waited 2 s. STALE did list them all.

Milder forms of it:
- At 40 MB, 25 of 2,520 wakings were lost, and the labels finished.
- A full memory also gave `ERR down`, and not `ERR full`, with 200 labels of 296x128 at 24 MB, with 60 of 800x480 at 32 MB, and in one of two runs with 30 of 1024x1024 at 48 MB.
- With 300 labels of 296x128 at 32 MB, waking 150 at a time, one run in three lost 134 of 1,500 wakings. The labels finished.

### Known gaps, for the owner to decide
README.md or NOTES.md allows each of these. All were tried, and could hurt a user.
- **A clock that's briefly fast does lasting harm.** In a simulation, the clock ran a day ahead for a few seconds, during which a label woke, and was then put right. A promotion due in an hour was gone for good. The label showed a price that was due in 20 hours, and STALE gave `OK 0`.
- **A label that the server no longer hears stays off STALE.** One confirmed its price, and then lost its count of wakings and its picture. Its WAKE was ignored, and STALE gave `OK 0`. The only sign would be `silent` in LIST, ten minutes later.
- **A new price with the old picture isn't noticed.** After a SET of 2.49 with the picture of 1.99, STALE gave `OK 0`. From its next waking, the label was listed with `shows=2.49`.
- **UNTIL can't lengthen a promotion into another on the same label.** It gets `ERR overlap id`, which the ticket doesn't list. That's the open question in NOTES.md.
- **With memory full, listings at once are cut off.** With 300 labels at 32 MB, 20 LISTs at once all had their connections reset. The owner has already accepted this limit.

### Also tried, with nothing wrong
- About 53,000 random commands and wakings on the built program, against a separate model of prices, promotions, UNTIL, refusals, `since`, sleep times and STALE, with lost replies and 78 kills.
- The edges of ids, sizes, names, times, PBM headers and TOKENS. A command cut short, slow and half-closed batches, wrong tokens, 900 idle strangers, and 300,000 forged WAKEs.
- A promotion of 50,000 labels with the longest names, through launch, UNTIL, its end and a restart. 1,000 labels in 200 launched promotions each. Awkward pictures at the largest size, which take up to 3 ms a waking.
- Memory filled at 64, 128 and 512 MB. At 64 MB, over a million wakings were then all answered, while the log was rewritten.
- Data that was damaged, missing, reached through a link, replaced while in use, or opened twice. A file cut short after a clean stop is refused. One cut short after a kill opens without the lost writes, and only the log hints at it, since the store can't tell that from a torn write.

## 2027-01-08, at 5a3b186
This looked where the review above didn't: at labels that keep their own time, a failing disk, older data, time zones and the limits taken together. One new bug was found. The memory bug above is still open.

### Bug: when many labels collect large changes, replies come too late for any to use
**Input.** Start on empty data, with the default memory limit. Each label behaves as demo/label.py does: it has room for 4 pieces, listens for up to 1 s, and wakes again 1 s later, whether or not it heard anything.
1. Add 5,000 labels of 800x480. SET a picture of random bytes on them, standing in for a dithered photo, and have each report it in one WAKE.
2. SET a new price on each, with another such picture. That's 500 pieces for a label.
3. Let the labels wake by their own clocks, with their first wakings spread over a minute.

**The right answer.** A busy server may leave some wakings unanswered, but the labels that it answers have to hear it, so that the prices arrive. SPEC.md is about "brief waking moments" and saving the battery, NOTES.md has room for 50,000 labels, and no limit is given on how many may collect at once. The server can do the work: with labels that listen for 10 s, the same steps updated all 5,000 in 7.5 minutes.

**What it did.** After 15 minutes, none of the 5,000 showed its new price, and they held 159 of their 500 pieces on average. From the second minute on, 92% of wakings heard nothing. In five separate minutes, not one of about 150,000 did. The server kept sending over 300,000 pieces in most minutes, but they came after their labels had stopped listening. The labels spent their batteries all that time. STALE listed them all, but those that were looked at were `ok`, with a recent `heard`, and the log gave no sign. A second, shorter run did the same, as did one with 8,000 labels.

Other labels suffer too. During the second run, demo/label.py itself was given demo/1.99.pbm on a 296x128 label, which takes about 15 s on an idle server. After 150 s it had 24 of its 50 pieces.

For a quick look, do steps 1 and 2 with 2,400 labels, and send one WAKE from each at once. All are answered, and the last after 1.15 s.

Where it begins, on a machine of 4 cores:
- With random pictures of 1024x1024, about 63% of wakings heard nothing with 1,500 labels, and up to 60% with 900. Those kept collecting, slowly.
- These finished, though many wakings were lost: 18,000 labels of 800x480 with a change like a block of text, in 131 s, and 19,000 of 296x128 with random pictures, all waking in the same second, in 41 s.

### Known gaps, for the owner to decide
README.md allows each of these. All were tried, and could hurt a user.
- **The cure for a lost count takes a label out of its promotions.** After REMOVE, ADD and SET, the label showed 1.99 while its promotion of 1.49 ran, and STALE gave `OK 0`. OFFER gets `ERR launched`, so only another promotion can put it back.
- **A regular price that an offer hides is in no listing.** A mistyped SET of 19.9 during a promotion got `OK`, and was in neither STATUS nor LIST. Staff can't check it before the promotion ends and the label shows it.
- **Wakings wait for LAUNCH, which README.md's limits don't say.** For 50,000 labels that are each in 200 promotions, a LAUNCH took 2 to 3 s, and so did UNTIL, during which no other change could run.

### Also tried, with nothing wrong
- 50,000 labels with 16 upcoming prices each and the longest names. 50,000 labels in all 200 promotions, through UNTIL, STALE, READY, DROP and a restart. READY for 5,000 labels of 800x480, during which wakings were answered within 3 ms.
- Memory filled at five limits from 64 MB to 2 GB, with labels from 8x8 to 1024x1024, and then wakings, listings, a restart, CANCEL and REMOVE.
- Writes that failed while a promotion ended. Commands got `ERR down`, STALE stayed right, and the labels caught up once writes worked again.
- Data from the builds at a19cf10, 89bde2a and af6b63a, saved partway through transfers, after a kill and after a clean stop. Those builds refuse today's data, and leave it whole. The first of them didn't keep a removed label's count, so an old WAKE of such a label is believed.
- The quiet hours under 22 values of `TZ`. A radio on IPv6, and datagrams that are empty, short or too long. CR LF, a line that's too long after good ones, and SIGTERM, SIGINT and SIGHUP amid writes, which lost none that had got `OK`.
