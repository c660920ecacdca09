id,year,authors,title
arden68,1968,Arden,Drip under ridge-top pines as a source of water
quispe71,1971,Quispe & Lowe,A standard gauge for intercepted fog
brandt71,1971,Brandt,Droplet impaction on thin cylinders
moreau75,1975,Moreau,Three winters of fog yields on a desert coast
ishida75,1975,Ishida & Brandt,Wind-tunnel tests of wire grids
okafor79,1979,Okafor,A theory of collection by meshes
vidal82,1982,Vidal et al.,A fog-fed water supply for one village
lind82,1982,Lindqvist,The shade coefficient and its optimum
haddad86,1986,Haddad,"Clogging, not capture, limits the yield"
rowe86,1986,Rowe & Sato,Re-entrainment: a reply to Haddad
mamani86,1986,Mamani,Who mends the nets?
tesfay90,1990,Tesfay & Vidal,Why fog projects are abandoned
novak90,1990,Novák,A drainage model for woven meshes
greer90,1990,Greer,Fog basking in dune beetles
duarte94,1994,Duarte et al.,Double-layer nets in a ten-year field trial
amari94,1994,Amari,How cactus spines move droplets
chen98,1998,Chen & Amari,Patterned wettability after the beetle
whit98,1998,Whitlock,Scaling laws for large collectors
petrov98,1998,Petrov,Charging fog by corona discharge
rao02,2002,Rao et al.,Spindle-knot fibers spun like spider silk
keller02,2002,Keller & Whitlock,Simulating flow through porous screens
yilmaz02,2002,Yılmaz,Electric fields steer droplets to the wire
osei05,2005,Osei,Mapping fog belts from satellites
silva05,2005,Silva & Rao,Coatings fail after one season outdoors
park09,2009,Park et al.,Wetting and aerodynamics in one design chart
fisch09,2009,Fischer & Yılmaz,The energy cost of a charged collector
nair12,2012,Nair,Fog harps: parallel wires do not clog
bianchi12,2012,Bianchi & Osei,Coastal fog is declining
adey15,2015,Adeyemi & Nair,Tangling in full-size harps
kowal15,2015,Kowalski,Recovering water from cooling-tower plumes
huang15,2015,Huang et al.,Kirigami sheets that shed vortices
torres19,2019,Torres et al.,Charged harps double the yield
eze19,2019,Eze & Huang,Printed lattices for shifting winds
marsh19,2019,Marsh,Siting collectors for a warmer climate
sung22,2022,Sung & Torres,A common benchmark for fog collectors
alvar25,2025,Álvarez et al.,Fog water for a city: a costed plan
