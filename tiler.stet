// Lines up the staggered color rows from a scanning satellite camera, and releases square tiles.
