room -2,0 3,3
fill ~ 0,1
paint + 3,1
block blank -2,0 -1,3
tidy
undo 2
