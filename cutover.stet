// Moves a flow to a new path, which is built before the old one is released.
