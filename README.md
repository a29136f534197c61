# Shelf labels
A UDP server for battery-powered electronic paper labels. When a label wakes, the server compares the picture that it confirms with the one that staff want, and sends a few pieces of either the changed rectangles or a full image, whichever costs the battery less. Once the label has them all, the price has started and the battery is strong enough, it's told to show them. The server also schedules full refreshes to clear ghosting, runs promotions on many labels at once, and lists the labels that may still show an old price.

[PROTOCOL.md](PROTOCOL.md) has the labels' packets, and [NOTES.md](NOTES.md) has the finer rules.

## Running it
    stet build
    TOKENS=ann:0123456789abcdefghij tmp/main --radio 127.0.0.1:7000 --staff 127.0.0.1:7001 --data data

`TOKENS` has a `name:token` pair for each member of staff, with commas between them. The server won't start unless each token is one word, of up to 500 bytes. `--quiet-from 2 --quiet-until 5` are the local hours in which labels may flash to clear ghosting, in the time zone that `TZ` names or else the machine's. The staff's port isn't encrypted, so keep it on this machine or behind a tunnel. The pictures are kept in memory, and `STET_MEMORY=2G` sets its limit, which is otherwise the container's or the machine's. The server won't start with a limit under 64 MB.

| Exit code | Why |
|-|-|
| 0 | It was shut down by SIGTERM or SIGINT. |
| 1 | A failure that has no code of its own, such as a port that's in use. |
| 2 | A setting is bad, such as a flag, a token, an unknown time zone or too small a memory limit, or this build can't keep the saved data. |
| 3 | Another process is using the data. |
| 4 | The data is damaged. |
| 101, 102 | It panicked, or ran out of memory. |
| 143 | A shutdown interrupted a write. |

In another bash shell, add a label, give it a price, and play the label's part:

    KEY=000102030405060708090a0b0c0d0e0f
    exec 3<> /dev/tcp/127.0.0.1/7001
    cat <&3 &
    echo "AUTH 0123456789abcdefghij" >&3
    echo "ADD 17 296 128 $KEY" >&3
    echo "SET 17 1.99 $(base64 -w0 demo/1.99.pbm)" >&3
    echo "SET 17 1.49 $(base64 -w0 demo/1.49.pbm) $(date -Iseconds -d '25 seconds')" >&3
    echo "STALE" >&3
    timeout 30 demo/label.py 7000 17 296 128 $KEY

The label collects 50 pieces and shows 1.99. It then gets 1.49 as a few pieces of rectangles, and sleeps until that price starts.

## Staff commands
Each is one line, over TCP. The reply is `OK`, or `ERR` and a word. A listing is `OK n` and then n lines.

| Command | What it does |
|-|-|
| `AUTH token` | Signs in. It has to come first. |
| `ADD id width height key` | Adds a label. Its id is a 32-bit number, each side is up to 1,024 pixels, and its key is 32 hex digits. |
| `REMOVE id` | Removes a label, its prices and its offers, so that it's in no listing. Its count of wakings is kept, in case it's added again. |
| `KEY id key` | Gives a label another key. It keeps its prices and its offers, and is `silent` and on STALE until it wakes under that key. Giving the key that it has changes nothing. |
| `SET id price picture [start]` | Sets a regular price, now or from an RFC 3339 time. `price` is a word for listings, and `picture` is a binary PBM file in base64. |
| `CANCEL id` | Drops the label's regular prices that haven't started. |
| `STALE` | Lists the labels that may show a wrong price. The `stale` ones come first, from the earliest `since`. Then come the `early` ones and the `unpriced` ones, each from the lowest id. |
| `LIST` | Lists every label. |
| `STATUS id` | Lists one label. While a running offer hides its regular price, that comes next, as `regular=19.9 starts=…`. Then come its upcoming regular prices as `next=` lines, and its launched promotions as `promo=` lines, by start. |
| `PROMO name start end` | Makes an empty draft of a promotion. Names and times are as in SET, but the start may have passed. |
| `OFFER name id price picture` | Puts a label's offer in a draft, replacing any that it had there. |
| `LAUNCH name` | Commits the whole draft. Until then, it affects no label. `ERR unpriced id` or `ERR overlap id` names the lowest label that stops it. |
| `UNTIL name end` | Moves a promotion's end, earlier or later, even while it runs. `ERR overlap id` names the lowest label on which it would run into another launched promotion. Choose an earlier end, or take that label out of one of them. |
| `DROP name [id]` | Deletes a promotion, or takes one label out of it, at once, even while it runs. |
| `PROMOS` | Lists the promotions by start and then by name, as `name state labels=n starts=… ends=…`. The state is `draft`, `scheduled` or `running`. |
| `READY name` | Lists its labels by id, as `id price stage health`. |

    17 stale low_battery shows=1.99 wants=1.49 since=2027-01-07T08:00:00.000Z heard=2027-01-07T09:14:02.113Z

A label is `current`, `stale`, `early` or `unpriced`, and then `ok`, `silent` (not heard for ten minutes), `wrong_size` (not the size it was added with) or `low_battery`. `shows` is left out if its picture isn't known, and `told` is a price that it was told to show but hasn't confirmed. `since` is when its price last became current.

An `unpriced` label has no price that has started, so it may still show an old one. Spare labels are on STALE for that reason. To take one off, set a blank picture as its price, under a name such as `spare`.

**A launched offer** is its label's current price from the promotion's start up to its end. The regular prices carry on underneath, and when the offer ends or is dropped, the label goes back to the one that's in force then. At its end a promotion is gone, even a draft. In READY, a label is `showing` once it has reported the offer's picture and until it's told to show another, `loaded` once it has reported every piece of it and until it's sent pieces of another, and otherwise `waiting`.

**A fast clock starts prices and ends promotions for good.** The server can't know which time was true, so putting the clock right doesn't undo that. A label that would be `current` is `early` while its `since` is more than 60 seconds after the clock. To put things right:
1. Correct the clock, and run STALE at once, since a label is no longer `early` when the clock catches up. A `stale` one whose `since` is in the future needs the same care.
2. On each such label, SET the price that it should have now. Then SET again the upcoming prices that STATUS no longer lists.
3. Look at PROMOS. DROP any promotion that's running too soon. Make and launch it again, along with any that's gone. A draft that's gone leaves no sign on STALE, and nor does a regular price that an offer hides, so look at `regular=` in STATUS too.

**If a label has lost its count of wakings,** the server ignores it. Give it a new key, and tell the server with KEY. Never give a label back an earlier key once it has lost its count: the server keeps the count for each key, so it would ignore the label, and could take a WAKE that went astray under that key for news.

[src/rejection.stet](src/rejection.stet) explains most errors. The others are `denied` for a bad token, `too_long` for a line over 256 KiB, and `down` for a write that may not have been saved.

## Limits
- There's room for 200 promotions.
- A label listens for a second, so a waking that's held up for about half of that goes unanswered, and the label tries again. When many labels collect large changes, they take turns: new photos on 5,000 labels of 800x480 take about five minutes.
- Wakings are held up while a promotion is dropped or ends, which takes under a second for 50,000 labels. LAUNCH and UNTIL hold them up too, for about 0.2 s if each of those labels is in four promotions, and up to 3 s if each is in 200. READY takes about 2 s for that many, and longer with larger pictures.
- Data from before promotions still opens, but an earlier version can't open this one's.
- A PBM file with a comment after its height is refused.
- With memory at its fullest, several listings at once may be cut off. So may scores of people who send the largest pictures at once.
- The server still starts after its memory limit has been lowered, but data that fills the new limit can block wakings. It can also keep an ended promotion's memory from being freed by itself, and a very large promotion from being dropped all at once. With 81 MB in use and a limit of 90 MB, CANCEL made room, and the price arrived. With a limit of 80 MB, even AUTH got no reply. Raising the limit again cured that, with nothing lost.
- A label that hasn't woken since the version without promotions isn't `loaded` in READY, as that version didn't save what it had sent.
- A count of wakings that an earlier version's FORGET dropped is gone. Give such a label a new key, or a recording of one of its old WAKEs could be believed.

## What's proved
A label's *current price* is its running offer, or else its regular price. A *transfer* is the full image or the rectangles that a label collects, in pieces.

These rules are about what the server decides. **That it always replies isn't proved.** If the server is busy, memory runs short, a save fails or the code panics, a waking goes unanswered or a valid command fails, and that can happen again at every try.

**At each waking,** going by what the label reports:
- **A label is told to show a picture exactly when** it doesn't show its current price, is the size it was added with, has at least 2.4 V, and reports every piece of the transfer for that price.
- **That transfer gives exactly the price's picture.** It's the full image, or rectangles that turn the picture which the label reported into it, pixel for pixel, and paint nothing past its edges.
- **A label with an old price is only ever answered with pieces or a SHOW,** if it's the right size and has the battery. The pieces are true pieces of that transfer, beginning with the first that it lacks, and as many as it can take. That the transfer then ends, over a bad link, is only tested.
- **A partial update is never chosen when a full one costs less,** nor the other way round, by the costs in NOTES.md. The rectangles may not be the cheapest possible, and a label whose picture the server doesn't know gets a full image.
- **There are never more than eight quick refreshes in a row,** and a label is only cleaned in the quiet hours. One that's due for cleaning and has nothing left to collect gets it, unless its next picture is due within a minute. Turning the time into a local hour is only tested.
- **A label that has collected a price is told to wake no later than a second after it starts,** if it has the battery to show it.
- **A WAKE counts only if it's newer than the last one answered under its key, whatever staff do.** So none is answered twice.

**For staff:**
- **A label is off STALE only if its last accepted report was of its current price's picture,** and it hasn't since been told to show another. One that reports that picture, and the right size, comes off the list, unless it's `early`. Falling silent doesn't put it back, so look for `silent` in LIST too.
- **A label whose `since` is over a minute ahead is on STALE.**
- **Setting a price keeps the other upcoming ones,** in order, apart from one with the same start. Canceling drops just those that haven't started. The latest to have started is the regular price.
- **KEY keeps a label's size, regular prices and offers, and the count of wakings under every key.** With another key, what the label reported and was told is forgotten.
- **ADD, REMOVE, KEY, SET and CANCEL succeed exactly when they're valid.** Neither they nor a waking change any other label or its offers.
- **ADD, KEY, SET, PROMO and OFFER first check that there's memory to spare.** That this leaves enough for wakings and a listing is only tested, with limits of 64 to 80 MB.
- **The server keeps every picture that a label or an offer needs, and no others.** Each is the size of its label.

**For promotions:**
- **A label is only told to show an offer that's running,** or its regular price if none is. **No label ever has two running.**
- **Making, launching, dropping or ending a promotion, or moving its end, never changes a regular price.** Nor do SET, CANCEL or a waking change an offer.
- **LAUNCH and UNTIL take effect on all of a promotion's labels together, and change nothing if they're refused.**
- **UNTIL changes just the end.** A running offer carries on up to the new end, and none outlasts it. No other promotion can stop a draft's end from being moved, or any end from being brought forward.
- **PROMO, OFFER, LAUNCH, UNTIL and DROP succeed exactly when they're valid.** DROP removes just the offers that were named, and no offer starts or ends early by itself. It's only tested that a promotion is gone at its end, so that LAUNCH or UNTIL can't bring it back.
- **A picture is only sent ahead if it's due to become current,** so one that an offer wholly hides isn't. The one that's sent is the next different picture that the label has to show.
- **In READY, a label is `showing`, `loaded` or `waiting` by the rule under "Staff commands".**

**Who may do what:**
- **No command runs until a token has been accepted,** and no WAKE is recorded unless its tag was accepted under the label's present key. Those two checks themselves are only tested. What a label is told is saved before it's sent.
- **A label's key makes no difference to STATUS, or to its line in a listing.** That it makes none to the other replies to staff, or to the log, is only tested. Timing isn't covered, and staff can tell afterward whether KEY gave a label the key that it had.

**Where the proofs stop.** Pictures and transfers are told apart by 64 bits of SHA-256, and nothing proves that two never share those. The proofs trust the machine's clock. They also trust the store to save each change whole, even in a crash, and to give back what was saved. Data that's loaded isn't checked against these rules.

The rest is only tested. That includes:
- reading commands, settings and PBM files, the packets' bytes, and passing the right time to the proved code
- which error a refusal gives, and which label it names
- sorting and writing out the listings, and the time in `since`
- that replies come while their labels listen, and that labels take turns when too many wake. The time that's left is checked before every reply
- that UNTIL and DROP work when memory is short
- that every token which the server starts with can sign in

The tests also run three labels over a link that loses, repeats and reorders packets, while their batteries change and staff run promotions, move their ends, change keys, and remove the labels and add them again. They crash the server as it saves, and drive the built program with 500 labels, with 2,400 waking at once, with the largest picture, with its memory full, and through a crash in a launch of 5,000. slow/repricing.py, which is run by hand, gives 5,000 labels new photos while each wakes by its own clock.
