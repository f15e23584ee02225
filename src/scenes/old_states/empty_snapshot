follow-catalog state
ƒN…è…vk#®cìîø`	©üy ‚0<càK{"price":0}ÀÃ]‚P;Ø]À^Bc1‚0<cBc1L{"price":10}ÀÃ]‚P;Ø]Àd¤Bp1‚0<cBc1L{"price":20}ÀÃ]‚P;Ø]Àd¤Bp2‚0<cBc1L{"price":30}ÀÃ]‚P;Ø]Àd¤Bp3‚0<cBc1L{"price":40}ÀÃ]‚P;Ø]Àd¤Bp4‚0<cBp1L{"price":11}ÀÃ]‚P;Ø]À“Bv1‚0<cBp2L{"price":21}ÀÃ]‚P;Ø]À“Bv2‚0<cBp3L{"price":31}ÀÃ]‚P;Ø]À“Bv3‚0<cBp4L{"price":41}ÀÃ]‚P;Ø]À“Bv4¶’r‚P;Ø]À^Bc1‚0<càK{"price":0}‚P;Ø]Àd¤Bp1‚0<cBc1L{"price":10}‚P;Ø]Àd¤Bp2‚0<cBc1L{"price":20}‚P;Ø]Àd¤Bp3‚0<cBc1L{"price":30}‚P;Ø]Àd¤Bp4‚0<cBc1L{"price":40}‚P;Ø]À“Bv1‚0<cBp1L{"price":11}‚P;Ø]À“Bv2‚0<cBp2L{"price":21}‚P;Ø]À“Bv3‚0<cBp3L{"price":31}‚P;Ø]À“Bv4‚0<cBp4L{"price":41}Á4·Estartƒ~G#®«í		`ãæóñ