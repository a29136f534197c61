# Notes

## Open questions
- **What is "a safe time to show it"?** Taken as: the label has every piece, the price has started, and the battery can finish a refresh. A new price never waits for the store to close. Only a refresh that just clears ghosting does.
- **What do real labels spend?** SPEC.md names no hardware, so the protocol, the battery costs, the lowest safe voltage and the ghosting limits are this program's own. They need checking against a real label.
- **Does "a full update" mean a full image, or a full refresh too?** Taken as the image. The refresh is chosen separately, by ghosting, so it costs the same however the picture was sent.

## Rules that must always hold
1. A label is never told to show a picture that it has only partly received.
2. A label is never told to show a mix of two prices.
3. Applying the rectangles reproduces the wanted picture, pixel for pixel.
4. A partial update is never chosen when a full one costs less.
5. A price is never shown before it starts, or on a battery too weak to finish drawing it.
6. A label that may be showing an old price is always on the list of stale labels.
7. Ghosting never builds up past its limit, and a label flashes just to clear it only in the quiet hours.
