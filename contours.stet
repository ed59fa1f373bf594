// Turns a lake's gridded soundings into depth contours, by marching squares.

pub module
