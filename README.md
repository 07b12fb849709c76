# Satellite Strip Tiler
A library, for a ground station in C++, that turns a scanning camera's numbered rows into square tiles.
