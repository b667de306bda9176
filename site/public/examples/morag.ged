0 HEAD
1 GEDC
2 VERS 5.5.1
2 FORM LINEAGE-LINKED
1 CHAR UTF-8
1 SUBM @U1@
1 NOTE Everyone in this tree is invented.
0 @U1@ SUBM
1 NAME Morag
0 @I1@ INDI
1 NAME Donald /MacLeod/
1 SEX M
1 BIRT
2 DATE ABT 1730
2 PLAC Duntulm, Skye
1 DEAT
2 DATE 1801
2 PLAC Kilmuir, Skye
1 OCCU Boatman
1 FAMS @F1@
0 @I2@ INDI
1 NAME Margaret /Nicolson/
1 SEX F
1 BIRT
2 DATE ABT 1735
1 BURI
2 DATE 12 DEC 1809
2 PLAC Kilmuir, Skye
1 FAMS @F1@
0 @I3@ INDI
1 NAME John /MacLeod/
1 SEX M
1 BIRT
2 DATE 1760
2 PLAC Kilmuir, Skye
1 DEAT
2 DATE 9 NOV 1832
2 PLAC Kilmuir, Skye
1 OCCU Tenant farmer
1 NOTE Named in the estate rental of 1802.
1 FAMC @F1@
1 FAMS @F2@
0 @I4@ INDI
1 NAME Catherine /MacDonald/
1 SEX F
1 BIRT
2 DATE 1764
2 PLAC Snizort, Skye
1 DEAT
2 DATE 1840
1 FAMS @F2@
0 @I5@ INDI
1 NAME Donald /MacLeod/
1 SEX M
1 BIRT
2 DATE 12 MAR 1790
2 PLAC Kilmuir, Skye
1 DEAT
2 DATE 2 FEB 1861
2 PLAC Kilmuir, Skye
1 BURI
2 DATE 6 FEB 1861
2 PLAC Kilmuir, Skye
1 OCCU Miller
1 NOTE His stone in Kilmuir graveyard gives 1861.
1 FAMC @F2@
1 FAMS @F3@
1 FAMS @F4@
0 @I6@ INDI
1 NAME Alexander /MacLeod/
1 SEX M
1 BIRT
2 DATE 1793
2 PLAC Kilmuir, Skye
1 DEAT
2 DATE 18 JUN 1815
2 PLAC Waterloo
1 OCCU Soldier
1 FAMC @F2@
0 @I7@ INDI
1 NAME Margaret /MacLeod/
1 SEX F
1 BIRT
2 DATE 4 OCT 1796
2 PLAC Kilmuir, Skye
1 FAMC @F2@
0 @I8@ INDI
1 NAME Mary /MacKinnon/
1 SEX F
1 BIRT
2 DATE 1793
2 PLAC Strath, Skye
1 DEAT
2 DATE 20 APR 1821
2 PLAC Kilmuir, Skye
1 BURI
2 DATE 23 APR 1821
2 PLAC Kilmuir, Skye
1 NOTE The register says that she died in childbed.
1 FAMS @F3@
0 @I9@ INDI
1 NAME Janet /Matheson/
1 SEX F
1 BIRT
2 DATE 1799
2 PLAC Portree, Skye
1 DEAT
2 DATE 1874
2 PLAC Kilmuir, Skye
1 FAMS @F4@
0 @I10@ INDI
1 NAME John /MacLeod/
1 SEX M
1 BIRT
2 DATE 1815
2 PLAC Kilmuir, Skye
1 DEAT
2 DATE 1816
1 NOTE Died an infant. The next son was given his name.
1 FAMC @F3@
0 @I11@ INDI
1 NAME John /MacLeod/
1 SEX M
1 BIRT
2 DATE 7 JAN 1818
2 PLAC Kilmuir, Skye
1 DEAT
2 DATE 1890
2 PLAC Uig, Skye
1 OCCU Miller
1 FAMC @F3@
1 FAMS @F5@
0 @I12@ INDI
1 NAME Alexander /MacLeod/
1 SEX M
1 BIRT
2 DATE 16 APR 1821
2 PLAC Kilmuir, Skye
1 NOTE Baptized on the day of his mother's burial. Not in the 1851 census.
1 FAMC @F3@
0 @I13@ INDI
1 NAME Donald /MacLeod/
1 SEX M
1 BIRT
2 DATE 1825
2 PLAC Kilmuir, Skye
1 DEAT
2 DATE 1899
2 PLAC Glasgow
1 OCCU Ship's carpenter
1 FAMC @F4@
0 @I14@ INDI
1 NAME Catherine /MacLeod/
1 SEX F
1 BIRT
2 DATE 1829
2 PLAC Kilmuir, Skye
1 DEAT
2 DATE 1830
2 PLAC Kilmuir, Skye
1 FAMC @F4@
0 @I15@ INDI
1 NAME Ann /Beaton/
1 SEX F
1 BIRT
2 DATE 1822
2 PLAC Uig, Skye
1 DEAT
2 DATE 1901
1 FAMS @F5@
0 @I16@ INDI
1 NAME Donald /MacLeod/
1 SEX M
1 BIRT
2 DATE 1846
2 PLAC Uig, Skye
1 DEAT
2 DATE 1921
2 PLAC Portree, Skye
1 OCCU Schoolmaster
1 NOTE Morag's great-great-grandfather.
1 FAMC @F5@
0 @I17@ INDI
1 NAME Mary /MacLeod/
1 SEX F
1 BIRT
2 DATE 1849
2 PLAC Uig, Skye
1 DEAT
2 DATE 1930
1 FAMC @F5@
0 @F1@ FAM
1 HUSB @I1@
1 WIFE @I2@
1 CHIL @I3@
0 @F2@ FAM
1 HUSB @I3@
1 WIFE @I4@
1 MARR
2 DATE 16 JAN 1787
2 PLAC Snizort, Skye
1 CHIL @I5@
1 CHIL @I6@
1 CHIL @I7@
0 @F3@ FAM
1 HUSB @I5@
1 WIFE @I8@
1 MARR
2 DATE 3 FEB 1814
2 PLAC Strath, Skye
1 CHIL @I10@
1 CHIL @I11@
1 CHIL @I12@
0 @F4@ FAM
1 HUSB @I5@
1 WIFE @I9@
1 MARR
2 DATE 25 NOV 1823
2 PLAC Portree, Skye
1 CHIL @I13@
1 CHIL @I14@
0 @F5@ FAM
1 HUSB @I11@
1 WIFE @I15@
1 MARR
2 DATE 9 JAN 1844
2 PLAC Uig, Skye
1 CHIL @I16@
1 CHIL @I17@
0 TRLR
