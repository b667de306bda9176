0 HEAD
1 GEDC
2 VERS 5.5.1
2 FORM LINEAGE-LINKED
1 CHAR UTF-8
1 SUBM @U1@
1 NOTE Everyone in this tree is invented.
0 @U1@ SUBM
1 NAME Ishbel
0 @I1@ INDI
1 NAME Duncan /Campbell/
1 SEX M
1 BIRT
2 DATE ABT 1710
2 PLAC Kilmartin, Argyll
1 DEAT
2 DATE 1779
1 OCCU Drover
1 FAMS @F1@
0 @I2@ INDI
1 NAME Grizel /MacCallum/
1 SEX F
1 BIRT
2 DATE ABT 1715
1 FAMS @F1@
0 @I3@ INDI
1 NAME Duncan /Campbell/
1 SEX M
1 BIRT
2 DATE 1741
2 PLAC Kilmartin, Argyll
1 DEAT
2 DATE 1809
2 PLAC Kilmartin, Argyll
1 OCCU Innkeeper
1 FAMC @F1@
1 FAMS @F2@
0 @I4@ INDI
1 NAME Isobel /Stewart/
1 SEX F
1 BIRT
2 DATE 1745
2 PLAC Appin, Argyll
1 DEAT
2 DATE 1820
1 FAMS @F2@
0 @I5@ INDI
1 NAME Duncan /Campbell/
1 SEX M
1 BIRT
2 DATE 3 JUN 1772
2 PLAC Kilmartin, Argyll
1 DEAT
2 DATE 1803
2 PLAC At sea
1 OCCU Fisherman
1 NOTE Drowned off Jura. His parents brought up his two boys.
1 FAMC @F2@
1 FAMS @F3@
0 @I6@ INDI
1 NAME Archibald /Campbell/
1 SEX M
1 BIRT
2 DATE 1775
2 PLAC Kilmartin, Argyll
1 DEAT
2 DATE 1850
1 OCCU Minister
1 FAMC @F2@
0 @I7@ INDI
1 NAME Helen /Munro/
1 SEX F
1 BIRT
2 DATE 1778
1 DEAT
2 DATE 1804
1 FAMS @F3@
0 @I8@ INDI
1 NAME Colin /Campbell/
1 SEX M
1 BIRT
2 DATE 21 SEP 1801
2 PLAC Kilmartin, Argyll
1 DEAT
2 DATE 1877
2 PLAC Oban, Argyll
1 OCCU Cooper
1 FAMC @F3@
1 FAMS @F4@
0 @I9@ INDI
1 NAME Duncan /Campbell/
1 SEX M
1 BIRT
2 DATE 1799
2 PLAC Kilmartin, Argyll
1 DEAT
2 DATE 1868
1 FAMC @F3@
0 @I10@ INDI
1 NAME Flora /MacLean/
1 SEX F
1 BIRT
2 DATE 1806
2 PLAC Mull
1 DEAT
2 DATE 1888
1 FAMS @F4@
0 @I11@ INDI
1 NAME Duncan /Campbell/
1 SEX M
1 BIRT
2 DATE 1830
2 PLAC Oban, Argyll
1 DEAT
2 DATE 1902
1 FAMC @F4@
0 @F1@ FAM
1 HUSB @I1@
1 WIFE @I2@
1 CHIL @I3@
0 @F2@ FAM
1 HUSB @I3@
1 WIFE @I4@
1 CHIL @I5@
1 CHIL @I6@
0 @F3@ FAM
1 HUSB @I5@
1 WIFE @I7@
1 CHIL @I9@
1 CHIL @I8@
0 @F4@ FAM
1 HUSB @I8@
1 WIFE @I10@
1 CHIL @I11@
0 TRLR
