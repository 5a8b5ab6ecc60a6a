// The earth mover's distance between distributions over a category tree.

pub module
