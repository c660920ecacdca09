arden68
moreau75
okafor79
brandt71
ishida75
haddad86
novak90
amari94
chen98
rao02
whit98
keller02
park09
nair12
adey15
torres19
alvar25
quispe71
lind82
young05
