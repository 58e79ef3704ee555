room -40,-3 36,3
paint o -30,-2 -20,2 -10,-2
paint ! -20,-2
tidy --regions 1
paint | 20,-3 20,3
fill ~ 30,0
paint + 36,1
block blank -40,3 -38,3
block , 600,-700 699,-601
paint A 9223372036854775807,-9223372036854775808
paint Z -9223372036854775808,9223372036854775807
paint x 2000,2000
paint blank 2000,2000
