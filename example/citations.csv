citing,cited
quispe71,arden68
moreau75,arden68
moreau75,quispe71
ishida75,brandt71
okafor79,moreau75
okafor79,ishida75
okafor79,quispe71
vidal82,okafor79
vidal82,moreau75
lind82,okafor79
lind82,ishida75
haddad86,lind82
haddad86,okafor79
haddad86,rowe86
rowe86,lind82
rowe86,haddad86
mamani86,vidal82
tesfay90,mamani86
tesfay90,vidal82
novak90,haddad86
novak90,rowe86
novak90,lind82
duarte94,novak90
duarte94,tesfay90
duarte94,rowe86
amari94,novak90
amari94,greer90
chen98,amari94
chen98,greer90
whit98,duarte94
whit98,novak90
petrov98,duarte94
rao02,chen98
rao02,amari94
keller02,whit98
keller02,duarte94
yilmaz02,petrov98
osei05,whit98
silva05,rao02
silva05,chen98
park09,keller02
park09,silva05
park09,rao02
park09,whit98
fisch09,yilmaz02
fisch09,petrov98
nair12,park09
nair12,novak90
bianchi12,osei05
adey15,nair12
adey15,park09
kowal15,fisch09
kowal15,yilmaz02
huang15,park09
torres19,adey15
torres19,kowal15
torres19,nair12
eze19,huang15
marsh19,bianchi12
marsh19,osei05
sung22,torres19
sung22,eze19
sung22,adey15
alvar25,sung22
alvar25,torres19
