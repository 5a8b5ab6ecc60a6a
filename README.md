# earthmover

Measures how far apart two distributions over a category tree are, and gives the moves that turn one into the other.
