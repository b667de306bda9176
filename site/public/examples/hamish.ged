0 HEAD
1 GEDC
2 VERS 5.5.1
2 FORM LINEAGE-LINKED
1 CHAR UTF-8
1 SUBM @U1@
1 NOTE Everyone in this tree is invented.
0 @U1@ SUBM
1 NAME Hamish
0 @I1@ INDI
1 NAME James /Stuart/
1 SEX M
1 BIRT
2 DATE ABT 1712
2 PLAC Appin
1 DEAT
2 DATE 16 APR 1746
2 PLAC Culloden
1 FAMS @F1@
0 @I2@ INDI
1 NAME Duncan /Campbell/
1 SEX M
1 BIRT
2 DATE ABT 1740
2 PLAC Argyll
1 DEAT
2 DATE 1809
1 OCCU Innkeeper
1 NOTE Colin grew up at the inn, so this must be his father.
1 FAMS @F2@
0 @I3@ INDI
1 NAME Bella /Stuart/
1 SEX F
1 BIRT
2 DATE ABT 1746
2 PLAC Appin
1 FAMC @F1@
1 FAMS @F2@
0 @I4@ INDI
1 NAME Gilleasbuig /Campbell/
1 SEX M
1 BIRT
2 DATE ABT 1776
2 PLAC Argyll
1 DEAT
2 DATE 1852
1 OCCU Minister
1 FAMC @F2@
0 @I5@ INDI
1 NAME Colin /Campbell/
1 SEX M
1 BIRT
2 DATE 1801
2 PLAC Kilmartin
1 DEAT
2 DATE 1877
2 PLAC Oban
1 OCCU Cooper
1 FAMC @F2@
1 FAMS @F3@
0 @I6@ INDI
1 NAME Florence /McLean/
1 SEX F
1 BIRT
2 DATE ABT 1805
2 PLAC Mull
1 FAMS @F3@
0 @I7@ INDI
1 NAME Duncan /Campbell/
1 SEX M
1 BIRT
2 DATE ABT 1831
2 PLAC Oban
1 FAMC @F3@
0 @I8@ INDI
1 NAME Nellie /Campbell/
1 SEX F
1 BIRT
2 DATE 1834
2 PLAC Oban
1 DEAT
2 DATE 1915
2 PLAC Dunedin, Otago
1 NOTE Hamish's great-great-grandmother.
1 FAMC @F3@
0 @F1@ FAM
1 HUSB @I1@
1 CHIL @I3@
0 @F2@ FAM
1 HUSB @I2@
1 WIFE @I3@
1 CHIL @I4@
1 CHIL @I5@
0 @F3@ FAM
1 HUSB @I5@
1 WIFE @I6@
1 CHIL @I7@
1 CHIL @I8@
0 TRLR
