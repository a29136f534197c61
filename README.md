# Shelf labels
This server keeps a store's electronic paper shelf labels showing the right prices. Staff give it a picture of each price, and it gets that picture to the label over UDP, using little of the label's battery. It also runs promotions on many labels at once, and lists the labels that may still show an old price.

[PROTOCOL.md](PROTOCOL.md) has the labels' packets, [NOTES.md](NOTES.md) has the finer rules, and [AGENTS.md](AGENTS.md) shows a programmer around the code.

## How it works
Staff give each label a *regular price*, and may set *upcoming* ones that start later. A *promotion* gives each of many labels an *offer* for a while. A label's *current price* is the one that it should show now, which is its running offer, or else its regular price.

A label sleeps most of the time. At each *waking* it sends one WAKE packet, which reports what it shows, and then listens for a second. If it needs another picture, the server chooses a *transfer*, which is either the changed rectangles or the full image, whichever costs the battery less. The label collects that in small *pieces*, over several wakings. Once it has them all, the price has started and the battery is strong enough, it's sent a SHOW, which tells it to draw the picture.

A quick refresh of the screen leaves traces of the old picture, which are called *ghosting*. The server clears them now and then with a full refresh, which makes the label flash. A full refresh with no new picture is called *cleaning*, and waits for the store's quiet hours.

## Trying it
Build the server and start it, from the project's top folder:

    stet build
    TOKENS=ann:0123456789abcdefghij tmp/main --radio 127.0.0.1:7000 --staff 127.0.0.1:7001 --data data

Once it says that it's listening, open another bash shell in the same folder. These commands sign in, add a label, give it one price now and another in 25 seconds, and then play the label's part. They need Python 3 and the GNU tools.

    KEY=000102030405060708090a0b0c0d0e0f
    exec 3<> /dev/tcp/127.0.0.1/7001
    cat <&3 &
    echo "AUTH 0123456789abcdefghij" >&3
    echo "ADD 17 296 128 $KEY" >&3
    echo "SET 17 1.99 $(base64 -w0 demo/1.99.pbm)" >&3
    echo "SET 17 1.49 $(base64 -w0 demo/1.49.pbm) $(date -Iseconds -d '25 seconds')" >&3
    echo "STALE" >&3
    timeout 30 demo/label.py 7000 17 296 128 $KEY

The first four commands get `OK`, and STALE lists label 17, since it doesn't show its price yet. The label collects 50 pieces and draws 1.99 in the terminal. It then gets 1.49 as a few pieces of rectangles, sleeps until that price starts, and draws it. Press Ctrl-C in the first shell to stop the server.

## Settings
| Setting | What it does |
|-|-|
| `--radio host:port` | Labels send their UDP packets here. |
| `--staff host:port` | Staff connect here, over TCP. It isn't encrypted, so keep it on this machine or behind a tunnel. |
| `--data folder` | The server saves its data here. |
| `--quiet-from 2 --quiet-until 5` | These are the quiet hours, in the time zone that `TZ` names or else the machine's. They run from 2 until 5 unless you set them. |
| `TOKENS` | This has a `name:token` pair for each member of staff, with commas between them. The server won't start unless each token is one word, of up to 500 bytes. |
| `STET_MEMORY=2G` | The pictures are kept in memory, and this sets its limit, which is otherwise the container's or the machine's. The server won't start with a limit under 64 MB. |

## Staff commands
Each command is one line. The reply is `OK`, or `ERR` and a word. A listing is `OK n` and then n lines. [src/rejection.stet](src/rejection.stet) explains most errors. The others are `denied` for a bad token, `too_long` for a line over 256 KiB, and `down` for a write that may not have been saved.

| Command | What it does |
|-|-|
| `AUTH token` | Signs in. It has to come first. |
| `ADD id width height key` | Adds a label. Its id is a 32-bit number, each side is up to 1,024 pixels, and its key is 32 hex digits. |
| `REMOVE id` | Removes a label, its prices and its offers, so that it's in no listing. Its count of wakings is kept, in case it's added again. |
| `KEY id key` | Gives a label another key. It keeps its prices and its offers, and is `silent` and on STALE until it wakes under that key. Giving the key that it has changes nothing. |
| `SET id price picture [start]` | Sets a regular price, now or from an RFC 3339 time. `price` is a word for listings, and `picture` is a binary PBM file in base64. |
| `CANCEL id` | Drops the label's regular prices that haven't started. |
| `STALE` | Lists the labels that may show a wrong price. The `stale` ones come first, from the earliest `since`. Then come the `early` ones and the `unpriced` ones, each from the lowest id. |
| `LIST` | Lists every label. |
| `STATUS id` | Lists one label. While a running offer hides its regular price, that comes next, as `regular=19.9 starts=…`. Then come its upcoming regular prices as `next=` lines, and its launched promotions as `promo=` lines, by start. |
| `PROMO name start end` | Makes an empty draft of a promotion. Names and times are as in SET, but the start may have passed. |
| `OFFER name id price picture` | Puts a label's offer in a draft, replacing any that it had there. |
| `LAUNCH name` | Commits the whole draft. Until then, it affects no label. `ERR unpriced id` or `ERR overlap id` names the lowest label that stops it. |
| `UNTIL name end` | Moves a promotion's end, earlier or later, even while it runs. `ERR overlap id` names the lowest label on which it would run into another launched promotion. Choose an earlier end, or take that label out of one of them. |
| `DROP name [id]` | Deletes a promotion, or takes one label out of it, at once, even while it runs. |
| `PROMOS` | Lists the promotions by start and then by name, as `name state labels=n starts=… ends=…`. The state is `draft`, `scheduled` or `running`. |
| `READY name` | Lists its labels by id, as `id price stage health`. |

### Reading a listing
STALE, LIST and STATUS describe a label with a line like this:

    17 stale low_battery shows=1.99 wants=1.49 since=2027-01-07T08:00:00.000Z heard=2027-01-07T09:14:02.113Z

The word after the id says whether the label shows its current price.
- A `current` label has confirmed that price's picture, and hasn't since been told to show another.
- A `stale` label may be showing something else.
- An `early` label would be `current`, but its `since` is more than 60 seconds after the clock. See "The clock has been fast" below.
- An `unpriced` label has no price that has started, so it may still show an old one. Spare labels are on STALE for that reason. To take one off, set a blank picture as its price, under a name such as `spare`.

The next word is its health, which is `ok`, `silent` (not heard for ten minutes), `wrong_size` (not the size it was added with) or `low_battery`.

`shows` is the price that it has confirmed, and is left out if its picture isn't known. `told` is a price that it was told to show but hasn't confirmed. `wants` is its current price, `since` is when that last became current, and `heard` is when the label was last heard.

### Running a promotion
Make a draft with PROMO, give it an OFFER for each label, and then LAUNCH it. A launched offer is its label's current price from the promotion's start up to its end. The regular prices carry on underneath, and when the offer ends or is dropped, the label goes back to the one that's in force then. At its end a promotion is gone, even a draft.

READY gives each label's stage. A label is `showing` once it has reported the offer's picture, and until it's told to show another. It's `loaded` once it has reported every piece of that picture, and until it's sent pieces of another. Otherwise it's `waiting`.

## When something goes wrong

### The clock has been fast
A fast clock starts prices and ends promotions for good. The server can't know which time was true, so putting the clock right doesn't undo that. To put things right, take these steps:
1. Correct the clock, and run STALE at once, since a label is no longer `early` when the clock catches up. A `stale` one whose `since` is in the future needs the same care.
2. On each such label, SET the price that it should have now. Then SET again the upcoming prices that STATUS no longer lists.
3. Look at PROMOS. DROP any promotion that's running too soon. Make and launch it again, along with any that's gone. A draft that's gone leaves no sign on STALE, and nor does a regular price that an offer hides, so look at `regular=` in STATUS too.

### A label has lost its count of wakings
A label numbers its wakings, so that an old WAKE can't be taken for a new one. If it loses that count, the server ignores it. Give it a new key, and tell the server with KEY. Never give a label back an earlier key once it has lost its count. The server keeps the count for each key, so it would ignore the label, and could take a WAKE that went astray under that key for news.

### The server has stopped
Its exit code says why.

| Exit code | Why |
|-|-|
| 0 | It was shut down by SIGTERM or SIGINT. |
| 1 | A failure that has no code of its own, such as a port that's in use. |
| 2 | A setting is bad, such as a flag, a token, an unknown time zone or too small a memory limit, or this build can't keep the saved data. |
| 3 | Another process is using the data. |
| 4 | The data is damaged. |
| 101, 102 | It panicked, or ran out of memory. |
| 143 | A shutdown interrupted a write. |

## Limits
- There's room for 200 promotions.
- A label listens for a second, so a waking that's held up for about half of that goes unanswered, and the label tries again. When many labels collect large changes, they take turns: new photos on 5,000 labels of 800x480 take about five minutes.
- Wakings are held up while a promotion is dropped or ends, which takes under a second for 50,000 labels. LAUNCH and UNTIL hold them up too, for about 0.2 s if each of those labels is in four promotions, and up to 3 s if each is in 200. READY takes about 2 s for that many, and longer with larger pictures.
- A PBM file with a comment after its height is refused.
- With memory at its fullest, several listings at once may be cut off. So may scores of people who send the largest pictures at once.
- The server still starts after its memory limit has been lowered, but data that fills the new limit can block wakings. It can also keep an ended promotion's memory from being freed by itself, and a very large promotion from being dropped all at once. With 81 MB in use and a limit of 90 MB, CANCEL made room, and the price arrived. With a limit of 80 MB, even AUTH got no reply. Raising the limit again cured that, with nothing lost.

### Data from earlier versions
- Data from before promotions still opens, but an earlier version can't open this one's.
- A label that hasn't woken since the version without promotions isn't `loaded` in READY, as that version didn't save what it had sent.
- A count of wakings that an earlier version's FORGET dropped is gone. Give such a label a new key, or a recording of one of its old WAKEs could be believed.

## What's proved
`stet prove` proves the rules below, which are about what the server decides. **That it always replies isn't proved.** If the server is busy, memory runs short, a save fails or the code panics, a waking goes unanswered or a valid command fails, and that can happen again at every try.

### At each waking
These rules go by what the label reports.
- **A label is told to show a picture exactly when** it doesn't show its current price, is the size it was added with, has at least 2.4 V, and reports every piece of the transfer for that price.
- **That transfer gives exactly the price's picture.** It's the full image, or rectangles that turn the picture which the label reported into it, pixel for pixel, and paint nothing past its edges.
- **A label with an old price is only ever answered with pieces or a SHOW,** if it's the right size and has the battery. The pieces are true pieces of that transfer, beginning with the first that it lacks, and as many as it can take.
- **A partial update is never chosen when a full one costs less,** nor the other way round, by the costs in NOTES.md. The rectangles may not be the cheapest possible, and a label whose picture the server doesn't know gets a full image.
- **There are never more than eight quick refreshes in a row,** and a label is only cleaned in the quiet hours. One that's due for cleaning and has nothing left to collect gets it, unless its next picture is due within a minute.
- **A label that has collected a price is told to wake no later than a second after it starts,** if it has the battery to show it.
- **A WAKE counts only if it's newer than the last one answered under its key, whatever staff do.** So none is answered twice.

### For staff
- **A label is off STALE only if its last accepted report was of its current price's picture,** and it hasn't since been told to show another. One that reports that picture, and the right size, comes off the list, unless it's `early`. Falling silent doesn't put it back, so look for `silent` in LIST too.
- **A label whose `since` is over a minute ahead is on STALE.**
- **Setting a price keeps the other upcoming ones,** in order, apart from one with the same start. Canceling drops just those that haven't started. The latest to have started is the regular price.
- **KEY keeps a label's size, regular prices and offers, and the count of wakings under every key.** With another key, what the label reported and was told is forgotten.
- **ADD, REMOVE, KEY, SET and CANCEL succeed exactly when they're valid.** Neither they nor a waking change any other label or its offers.
- **ADD, KEY, SET, PROMO and OFFER first check that there's memory to spare.**
- **The server keeps every picture that a label or an offer needs, and no others.** Each is the size of its label.

### For promotions
- **A label is only told to show an offer that's running,** or its regular price if none is. **No label ever has two running.**
- **Making, launching, dropping or ending a promotion, or moving its end, never changes a regular price.** Nor do SET, CANCEL or a waking change an offer.
- **LAUNCH and UNTIL take effect on all of a promotion's labels together, and change nothing if they're refused.**
- **UNTIL changes just the end.** A running offer carries on up to the new end, and none outlasts it. No other promotion can stop a draft's end from being moved, or any end from being brought forward.
- **PROMO, OFFER, LAUNCH, UNTIL and DROP succeed exactly when they're valid.** DROP removes just the offers that were named, and no offer starts or ends early by itself.
- **A picture is only sent ahead if it's due to become current,** so one that an offer wholly hides isn't. The one that's sent is the next different picture that the label has to show.
- **In READY, a label is `showing`, `loaded` or `waiting` by the rule under "Running a promotion".**

### Who may do what
- **No command runs until a token has been accepted,** and no WAKE is recorded unless its tag was accepted under the label's present key. What a label is told is saved before it's sent.
- **A label's key makes no difference to STATUS, or to its line in a listing.** Timing isn't covered, and staff can tell afterward whether KEY gave a label the key that it had.

### Where the proofs stop
Pictures and transfers are told apart by 64 bits of SHA-256, and nothing proves that two never share those. The proofs trust the machine's clock. They also trust the store to save each change whole, even in a crash, and to give back what was saved. Data that's loaded isn't checked against these rules.

## What's only tested
Everything else is only tested, by `stet test --thorough --scripts`. That includes the following:
- Commands, settings, PBM files and the packets' bytes are read and written correctly.
- A token or a WAKE's tag is accepted only if it's right, and every token that the server starts with can sign in.
- The proved code is given the right time, and that's turned into the right local hour.
- A transfer comes to an end, even over a bad link.
- Replies come while their labels listen, and labels take turns when too many wake. The time that's left is checked before every reply.
- A promotion is gone at its end, so that LAUNCH or UNTIL can't bring it back.
- A refusal gives the right error, and names the right label.
- The listings are sorted and written out correctly, with the right time in `since`.
- The memory that's kept spare is enough for wakings and a listing, with limits of 64 to 80 MB. UNTIL and DROP work when memory is short.
- A label's key makes no difference to the log, or to the replies to staff that the proof leaves out.

The tests also run three labels over a link that loses, repeats and reorders packets, while their batteries change and staff run promotions, move their ends, change keys, and remove the labels and add them again. They crash the server as it saves, and drive the built program with 500 labels, with 2,400 waking at once, with the largest picture, with its memory full, and through a crash in a launch of 5,000. slow/repricing.py, which is run by hand, gives 5,000 labels new photos while each wakes by its own clock.
