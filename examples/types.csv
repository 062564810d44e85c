question,form,type
apple core,Bitschgi,Bütschgi
apple core,Bätzgi,Bätzi
apple core,Bitzgi,Bätzi|Bütschgi
butter,Angge|Aahe|Aichu,Anke
onion,Ziibele,Zibele
onion,Belle,Bölle
snow,schniie,schneie
milk,Miuch|Melch|Müuch|Möuch,Milch
something,eppis|ebbis,öppis
evening,Aabe|Abed|Abig|Abund|Obe|Obed|Obig|Oobe,Aabig
child,Ching|Chinn|Chend|Kind,Chind
have,händ|hän|hei|hein|heind|hii,hend
crust,Mürggu,Mürggel
,?|NA,
