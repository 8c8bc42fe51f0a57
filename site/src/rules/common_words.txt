about above actually after again against agree ago all almost already also always and another any anybody anyone anything anyway are aren around ask asked away
back bad because been before behind being below best better between big both but call came can cannot come comes coming could couldn
day days did didn does doesn doing don done down during each else enough even ever every everybody everyone everything far few find fine first folks for found from
gave get gets getting give goes going gone good got great guy guys had half has hasn have haven having hear heard her here hers hey him his hour hours how
into isn its just keep kept knew know last late least leave left less let like little long look looks lot made make makes man many may maybe mean might mine minute minutes more most much must myself
near need needs never new next nobody none nor not nothing now off okay old once one only onto other others our out over own past people please post pretty put quite
ran rather really right run runs said same saw say says see seen she should shouldn since some somebody someone something soon sorry still such sure
take takes tell than thank thanks that the their them then there these they thing things think this those though thought thread three through till time times today told tonight too took tried try two
under until upon use used very want wanted wants was wasn way week well went were weren what when where which while who whole whose why will with without won work works worth would wouldn wrote
yeah year years yes yet you your yours
