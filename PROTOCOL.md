# The labels' protocol
Numbers are unsigned, with the high byte first.

## Pictures and transfers
A **picture** is its rows, from the top. A row has eight pixels in each byte, with the leftmost in the top bit and 1 for black, and is padded with zeros to a whole byte. A picture's **fingerprint** is the first 8 bytes of its SHA-256.

A **patch** is a run of rectangles. Each has a left, a top, a width and a height, in 2 bytes each, and then width × height bytes of pixels, row by row. The left and the width count bytes, and not pixels. A label applies a patch by copying each rectangle onto a copy of the picture that it shows.

A **transfer** is a whole picture or a patch, and its **id** is the first 8 bytes of its SHA-256. It's cut into **pieces** of 96 bytes, numbered from 0, of which the last may be shorter.
