# cfar
Constant false alarm rate detection: a separate threshold for every cell of a noisy line or grid, from its neighbors and its past.
