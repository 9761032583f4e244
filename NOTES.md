# Notes

## Open questions
None.

## Rules that must always hold
1. No twist loses, duplicates or blends a pixel.
2. A twist never disturbs another ring.
3. The right combination gives me my picture back byte for byte, even after the locked picture has
   been saved and reloaded, by this version of the program or a later one.
4. A twist really turns its ring, by three wrapping shears, and a pixel that lands outside the ring
   always comes back.
5. A mistyped combination, a damaged picture or a failed save never spoils a file that I have.
6. A few dozen twists of a million pixels take no more than a second or two, and only a couple of
   copies of the picture.
