# Readable Palette Editor

Tune a terminal color palette, and see which pairs of colors readers might struggle with.
