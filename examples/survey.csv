village,latitude,longitude,apple core,butter,onion,snow,milk,something,evening,child,have,crust
Aarau,47.39,8.05,Bütschgi,Anke,Zibele,schneie,Milch,öppis,Obe,Chind,händ,Mürggel
Altdorf,46.88,8.64,Bätzi,Anke,Belle,schniie,Milch,eppis,Abig,Chind,hend,Mutsch
Appenzell,47.33,9.41,Bitzgi,Schmalz,Bölle,schneie,Melch,näbis,Obed,Goof,hend,Aahau
Baden,47.47,8.31,Bütschgi,Anke,Bölle|Zibele,schneie,Milch,öppis,Obig,Chind,händ,Aahau
Basel,47.56,7.59,Ürbsi,Angge,Ziibele,schneie,Milch,ebbis,Obe,Kind,hän,Gupf
Bern,46.95,7.45,Gröibschi,Anke,Zibele,schneie,Miuch,öppis,Aabe,Ching,hei,Mürggu
Biel,47.14,7.25,Gröibschi,Anke,Zibele,schneie,Miuch,öppis,Oobe,Ching,hei,
Brig,46.32,7.99,Grääni,Aichu,Zibele,schniie,Milch,eppis,Abund,Chind,hei,
Burgdorf,47.06,7.63,Gröibschi|Gigetschi,Anke,Zibele,schneie,Miuch,öppis,Aabe,Ching,hei,Mürggu
Chur,46.85,9.53,Bitschgi,Schmalz|Putter,Bölle,schneie,Milch,öppis,Obig,Kind,hend,Aahau
Davos,46.80,9.84,Bitschgi,Schmalz,Bölle,schniie,Milch,eswas,Abed,Chind,heind,
Einsiedeln,47.13,8.75,Bätzgi,Anke,Bölle,schniie,Milch,öppis,Abig,Chind,hend,Mutsch
Frauenfeld,47.56,8.90,Bütschgi|Bitzgi,Putter,Bölle,schneie,Milch,öppis,Obed,Chind,hend,Aahau
Freiburg,46.81,7.16,Gröibschi,Aahe,Zibele,schniie,Müuch,öppis,Aabe,Chinn,hii,Mürggu
Glarus,47.04,9.07,Bätzgi,Anke,Bölle,schniie,Milch,öppis|etis,Abed,Chind,händ,Aahau
Interlaken,46.69,7.86,Gröibschi,Anke,Zibele,schniie,Milch,eppis,Aabe,Chind,hei,Mürggel
Liestal,47.48,7.73,Ürbsi,Anke,Ziibele,schneie,Milch,öppis,Obe,Chind,hei,Gupf
Luzern,47.05,8.31,Bätzi|Bütschgi,Anke,Zibele,schneie,Möuch,öppis,Obig,Chend,hend,Mutsch
Meiringen,46.73,8.19,Bätzi,Anke,Zibele,schniie,Milch,eppis,Aabe,Chind,hein,Mürggel
Olten,47.35,7.90,Gigetschi,Anke,Zibele,schneie,Miuch,öppis,Obe,Ching|Chind,hei,Mürggu
Sargans,47.05,9.44,Bitschgi,Schmalz,Bölle,schneie,Milch,öppis,Obed,Chind,hend,Aahau
Sarnen,46.90,8.25,Bätzi,Anke,Belle,schniie,Milch,eppis,Abig,Chind,hend,Mutsch
Schaffhausen,47.70,8.63,Bitzgi,Anke|Putter,Bölle,schneie,Milch,öppis,Obed,Chind,hend,Aahau
Schwyz,47.02,8.65,Bätzi,Anke,Bölle,schniie,Milch,öppis,Abig,Chind,hend,Mutsch
Solothurn,47.21,7.54,Gigetschi,Anke,Zibele,schneie,Miuch,öppis,Obe,Ching,hei,Mürggu
St. Gallen,47.42,9.37,Bitzgi,Putter,Bölle,schneie,Milch,öppis|näbis,Obed,Chind,hend,Aahau
Thun,46.76,7.63,Gröibschi,Anke,Zibele,schneie,Miuch,öppis,Aabe,Ching|Chind,hei,Mürggu
Visp,46.29,7.88,Grääni,Aichu,Zibele,schniie,Milch,eppis,Abund,Chind,hei,Grotji
Winterthur,47.50,8.72,Bütschgi,Anke,Bölle,schneie,Milch,öppis,Aabig,Chind,händ,Aahau
Zug,47.17,8.52,Bütschgi,Anke,Bölle,schneie,Milch,öppis,Aabig,Chind,hend,Mutsch|Aahau
Zürich,47.38,8.54,Bütschgi,Anke,Bölle,schneie,Milch,öppis,Aabig,Chind,händ,Aahau
