0 HEAD
1 GEDC
2 VERS 5.5.1
2 FORM LINEAGE-LINKED
1 CHAR UTF-8
1 SUBM @U1@
1 NOTE Everyone in this tree is invented.
0 @U1@ SUBM
1 NAME Calum
0 @I1@ INDI
1 NAME Angus /McDonald/
1 SEX M
1 BIRT
2 DATE ABT 1732
2 PLAC Skye
1 OCCU Piper
1 FAMS @F1@
0 @I2@ INDI
1 NAME Iain /McLeod/
1 SEX M
1 BIRT
2 DATE ABT 1758
2 PLAC Skye
1 DEAT
2 DATE ABT 1830
1 FAMS @F2@
0 @I3@ INDI
1 NAME Kate /McDonald/
1 SEX F
1 BIRT
2 DATE ABT 1765
2 PLAC Skye
1 FAMC @F1@
1 FAMS @F2@
0 @I4@ INDI
1 NAME Dòmhnall /McLeod/
1 SEX M
1 BIRT
2 DATE ABT 1791
2 PLAC Skye
1 DEAT
2 DATE 1863
2 PLAC Skye
1 BURI
2 PLAC Kilmuir
1 OCCU Miller
1 NOTE Dates from the family Bible, written up in Cape Breton years later.
1 FAMC @F2@
1 FAMS @F3@
1 FAMS @F4@
0 @I5@ INDI
1 NAME Peggy /McLeod/
1 SEX F
1 BIRT
2 DATE ABT 1797
2 PLAC Skye
1 DEAT
2 DATE 1880
2 PLAC Pictou, Nova Scotia
1 FAMC @F2@
0 @I6@ INDI
1 NAME Màiri /McKinnon/
1 SEX F
1 DEAT
2 DATE BEF 1823
1 FAMS @F3@
0 @I7@ INDI
1 NAME Jessie /Mathieson/
1 SEX F
1 BIRT
2 DATE ABT 1800
2 PLAC Skye
1 FAMS @F4@
0 @I8@ INDI
1 NAME John /McLeod/
1 SEX M
1 BIRT
2 DATE ABT 1817
2 PLAC Skye
1 DEAT
2 DATE 1890
2 PLAC Skye
1 NOTE Stayed behind to keep the mill.
1 FAMC @F3@
0 @I9@ INDI
1 NAME Sandy /McLeod/
1 SEX M
1 BIRT
2 DATE ABT 1822
2 PLAC Skye
1 DEAT
2 DATE 30 AUG 1904
2 PLAC Whycocomagh, Cape Breton
1 BURI
2 DATE 1 SEP 1904
2 PLAC Whycocomagh, Cape Breton
1 OCCU Farmer
1 NOTE Sailed in 1841. His letters home call Jessie "mother".
1 FAMC @F4@
1 FAMS @F5@
0 @I10@ INDI
1 NAME Daniel /McLeod/
1 SEX M
1 BIRT
2 DATE ABT 1826
2 PLAC Skye
1 DEAT
2 DATE 1899
2 PLAC Greenock
1 OCCU Carpenter
1 FAMC @F4@
0 @I11@ INDI
1 NAME Kate /McLeod/
1 SEX F
1 BIRT
2 DATE ABT 1832
2 PLAC Skye
1 DEAT
2 DATE 1911
2 PLAC Boston
1 FAMC @F4@
0 @I12@ INDI
1 NAME Effie /Morrison/
1 SEX F
1 BIRT
2 DATE 1826
2 PLAC Harris
1 DEAT
2 DATE 1910
2 PLAC Whycocomagh, Cape Breton
1 FAMS @F5@
0 @I13@ INDI
1 NAME Donald /McLeod/
1 SEX M
1 BIRT
2 DATE 1848
2 PLAC Whycocomagh, Cape Breton
1 DEAT
2 DATE 1931
2 PLAC Sydney, Cape Breton
1 OCCU Blacksmith
1 NOTE Calum's great-great-grandfather.
1 FAMC @F5@
0 @I14@ INDI
1 NAME John /McLeod/
1 SEX M
1 BIRT
2 DATE 1851
2 PLAC Whycocomagh, Cape Breton
1 DEAT
2 DATE 1919
1 FAMC @F5@
0 @F1@ FAM
1 HUSB @I1@
1 CHIL @I3@
0 @F2@ FAM
1 HUSB @I2@
1 WIFE @I3@
1 MARR
2 DATE ABT 1786
1 CHIL @I4@
1 CHIL @I5@
0 @F3@ FAM
1 HUSB @I4@
1 WIFE @I6@
1 CHIL @I8@
0 @F4@ FAM
1 HUSB @I4@
1 WIFE @I7@
1 MARR
2 DATE 1821
2 PLAC Skye
1 CHIL @I9@
1 CHIL @I10@
1 CHIL @I11@
0 @F5@ FAM
1 HUSB @I9@
1 WIFE @I12@
1 MARR
2 DATE 1847
2 PLAC Whycocomagh, Cape Breton
1 CHIL @I13@
1 CHIL @I14@
0 TRLR
