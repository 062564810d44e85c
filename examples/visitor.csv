question,answer
apple core,Gigetschi|Gröibschi
butter,Anke
onion,Zibele
milk,Miuch
evening,Aabe
child,Ching
have,händ
crust,
