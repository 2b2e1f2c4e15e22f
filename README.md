# makeorbuy

A Stet package that searches alternative recipes for a cheap way to obtain wanted items.
