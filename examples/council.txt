# Four founding chapters each go along with any two of the other three.
chapter alps:   2 of baltic coast delta
chapter baltic: 2 of alps coast delta
chapter coast:  2 of alps baltic delta
chapter delta:  2 of alps baltic coast

# Newer chapters choose for themselves.
chapter fjords: baltic coast | alps delta
chapter isles:  coast fjords

question How are cobbled streets tagged?
proposal surface=sett: alps baltic coast fjords
proposal surface=cobblestone: delta

question Where are sidewalks mapped?
proposal footway=sidewalk: alps baltic fjords isles
proposal sidewalk:both=yes: coast delta
