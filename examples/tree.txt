...GG...
..GGGG..
.GGGGGG.
...BB...
...BB...
...BB...
EEEEEEEE
