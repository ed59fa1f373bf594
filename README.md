# contours

Turns a lake's gridded soundings into depth contours, for a boating app to draw.
