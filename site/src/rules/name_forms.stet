// Names that Scottish clerks, and their Gaelic-speaking parishioners, took to be one name. Each
// line is one name, in its English, Gaelic and pet forms.

pub const given_names = """
  Alexander Alasdair Alastair Alistair Alister Sandy Alex Alexr Alick Eck
  Allan Ailean Alan Allen
  Andrew Anndra Andw Drew
  Angus Aonghas Aeneas
  Archibald Gilleasbuig Gillespie Archie Archd
  Charles Tearlach Charlie Chas
  Colin Cailean
  David Daibhidh Davie
  Donald Domhnall Daniel Donnie Dond Dan
  Dugald Dughall Dougal
  Duncan Donnchadh
  Farquhar Fearchar
  George Seoras Deorsa Geordie Geo
  Hector Eachann
  Hugh Uisdean Ewan Ewen Eoghann Evan
  James Seumas Hamish Jamie Jas
  John Iain Ian Eoin Jock Jack Jno
  Kenneth Coinneach Kenny
  Lachlan Lachlann Lauchlin Lachie
  Malcolm Calum Callum
  Murdo Murchadh Murdoch
  Neil Niall Neal
  Norman Tormod
  Peter Patrick Padraig
  Robert Raibeart Rab Robin Robt
  Roderick Ruairidh Rory Roddy
  Ronald Raghnall Ranald
  Samuel Somhairle Sorley
  Thomas Tam Tom Thos
  William Uilleam Willie Wm
  Agnes Nancy Nessie Senga
  Ann Anne Anna Annie Hannah
  Catherine Catriona Kate Katie Kitty Katharine
  Christian Christina Christy Cairistiona Kirsty Chirsty
  Elizabeth Ealasaid Elspeth Betsy Bessie Betty Eliza Lizzie
  Euphemia Oighrig Effie Effy
  Flora Fionnghal Florence
  Grace Grizel Girzie
  Helen Eilidh Ellen Nellie
  Isabella Iseabail Isabel Isobel Ishbel Bella Tibbie
  Janet Seonaid Jessie Jenny
  Jean Jane Sine Jeanie Sheena
  Margaret Mairead Peggy Peigi Maggie Meg Margt Maisie
  Marion Mor Morag Sarah
  Mary Mairi Mhairi Moire Molly
  Rachel Raonaid
  """

pub const titles: List<Text> = [
  "rev", "revd", "reverend", "dr", "sir", "lady", "mr", "mrs", "miss", "capt", "captain", "col",
  "colonel", "lt",
]

// Two surnames that are only a slip apart, as MacLean and MacLennan are, each need a line.
pub const surnames = """
  Beaton Bethune Peutan
  Cameron Camshron
  Campbell Caimbeul
  Fraser Frazer Friseal
  MacDonald MacDhomhnaill MacDonell Domhnallach
  MacGregor MacGriogair
  MacKay MacAoidh MacKie
  MacKenzie MacCoinnich
  MacKinnon MacFhionghain
  MacLean MacGillEain MacLaine MacLane
  MacLellan MacLelland MacClellan
  MacLennan MacClennan
  MacLeod MacLeoid MacCloud MacLoud
  MacNeil MacNeill MacNeal MacNiel
  MacRae MacRath MacCrae
  Matheson MacMhathain Mathewson
  Morrison Moireasdan
  Munro Monro Munroe Monroe Rothach
  Nicolson MacNeacail MacNicol
  Stewart Stuart Stiubhart
  """
