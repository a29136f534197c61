# The labels' protocol
Numbers are unsigned, with the high byte first.

## Pictures and transfers
A **picture** is its rows, from the top. A row has eight pixels in each byte, with the leftmost in the top bit and 1 for black, and is padded with zeros to a whole byte. A picture's **fingerprint** is the first 8 bytes of its SHA-256.

A **patch** is a run of rectangles. Each has a left, a top, a width and a height, in 2 bytes each, and then width × height bytes of pixels, row by row. The left and the width count bytes, and not pixels. A label applies a patch by copying each rectangle onto a copy of the picture that it shows.

A **transfer** is a whole picture or a patch, and its **id** is the first 8 bytes of its SHA-256. It's cut into **pieces** of 96 bytes, numbered from 0, of which the last may be shorter.

## A waking
A label sends one WAKE datagram, and listens for up to 1 second. The server replies with a few PIECEs, or with one of the other packets. It never sends unasked, and never sends again by itself, since the next WAKE says what was lost. A busy server replies within that second or not at all, and a label that hears nothing just wakes again.

| WAKE's fields | Bytes | |
|-|-|-|
| kind | 1 | Always 1 |
| label | 4 | Its id |
| waking | 4 | At least 1, and higher than in any earlier WAKE, even after a new battery. It may start again only with a key that the label has never had |
| width, height | 2 + 2 | Of its screen, in pixels, from 1 to 1,024 |
| showing | 8 | The fingerprint of the picture on its screen, or 0 if it isn't sure |
| transfer | 8 | The id of the transfer that it's collecting, or 0 |
| first missing | 2 | The lowest number of a piece that it doesn't have |
| later pieces | 2 | Bit n, from the lowest, is set if it has piece `first missing + 1 + n` |
| room | 1 | How many pieces it will listen for, at least 1 |
| battery | 2 | In millivolts |
| ghosts | 1 | How many quick refreshes it has made since its last full one |
| tag | 8 | The start of the HMAC-SHA-256 of all the above, by the label's 16-byte key |

| Reply | Kind | Fields, and their bytes | What the label does |
|-|-|-|-|
| PIECE | 2 | transfer 8, number 2, data | Keeps it. If it's of a different transfer, the label **first drops every piece that it has**. |
| SHOW | 3 | transfer 8, fingerprint 8, form 1, refresh 1 | Joins its pieces into a whole picture (form 0) or a patch (1), shows the result if the id and the fingerprint both match, and drops the pieces either way. The refresh is quick (0) or full (1). |
| SLEEP | 4 | seconds 2 | Sleeps for that long. |
| CLEAN | 5 | | Draws its picture again with a full refresh, and keeps its pieces. |

Each reply ends with a tag too, which is made from the reply followed by the WAKE's tag. A label ignores a reply unless its tag is right for the latest WAKE. A SHOW, a SLEEP or a CLEAN ends the waking, so a second copy of it is ignored too. After anything but a SLEEP, a label wakes again as soon as its battery allows.

The server ignores a WAKE that's malformed, is from an unknown label, has the wrong tag, or isn't newer than the last one that it answered. That holds even if staff have since removed the label and added it again with the same key, or given it another key and then that one again.
