// The geological time scale, after the International Chronostratigraphic Chart of 2023.
import unicode
import ./ages { Age, Span, read_age }

// `start` is in millions of years. Deep Precambrian time has its eras and eons in place of periods.
pub table Period   | title: Str         | start: Str | color: Literal {
  quaternary       | "Quaternary"       | "2.58"     | "#f9f97f"
  neogene          | "Neogene"          | "23.03"    | "#ffe619"
  paleogene        | "Paleogene"        | "66"       | "#fd9a52"
  cretaceous       | "Cretaceous"       | "145"      | "#7fc64e"
  jurassic         | "Jurassic"         | "201.4"    | "#34b2c9"
  triassic         | "Triassic"         | "251.902"  | "#812b92"
  permian          | "Permian"          | "298.9"    | "#f04028"
  carboniferous    | "Carboniferous"    | "358.9"    | "#67a599"
  devonian         | "Devonian"         | "419.2"    | "#cb8c37"
  silurian         | "Silurian"         | "443.8"    | "#b3e1b6"
  ordovician       | "Ordovician"       | "485.4"    | "#009270"
  cambrian         | "Cambrian"         | "538.8"    | "#7fa056"
  ediacaran        | "Ediacaran"        | "635"      | "#fed96a"
  cryogenian       | "Cryogenian"       | "720"      | "#fecc5c"
  tonian           | "Tonian"           | "1000"     | "#febf4e"
  mesoproterozoic  | "Mesoproterozoic"  | "1600"     | "#fdb462"
  paleoproterozoic | "Paleoproterozoic" | "2500"     | "#f74370"
  archean          | "Archean"          | "4031"     | "#f0047f"
  hadean           | "Hadean"           | "4600"     | "#ae027e"
}

// A named stretch of time, and the period that it's in.
pub data Interval { key name: Text, span: Span, period: Period } where span.oldest > span.youngest

pub const periods = intervals(Period.all.map(it => "{it.title} {it.start}").join(","))

pub const epochs = intervals("""
  Holocene 0.0117, Pleistocene 2.58, Pliocene 5.333, Miocene 23.03, Oligocene 33.9, Eocene 56,
  Paleocene 66, Late Cretaceous 100.5, Early Cretaceous 145, Late Jurassic 161.5,
  Middle Jurassic 174.7, Early Jurassic 201.4, Late Triassic 237, Middle Triassic 247.2,
  Early Triassic 251.902, Lopingian 259.51, Guadalupian 273.01, Cisuralian 298.9,
  Pennsylvanian 323.2, Mississippian 358.9, Late Devonian 382.7, Middle Devonian 393.3,
  Early Devonian 419.2, Pridoli 423, Ludlow 427.4, Wenlock 433.4, Llandovery 443.8,
  Late Ordovician 458.4, Middle Ordovician 470, Early Ordovician 485.4, Furongian 497,
  Miaolingian 509, Series 2 521, Terreneuvian 538.8
  """)

pub const stages = intervals("""
  Meghalayan 0.0042, Northgrippian 0.0082, Greenlandian 0.0117, Late Pleistocene 0.129,
  Chibanian 0.774, Calabrian 1.8, Gelasian 2.58, Piacenzian 3.6, Zanclean 5.333, Messinian 7.246,
  Tortonian 11.63, Serravallian 13.82, Langhian 15.98, Burdigalian 20.44, Aquitanian 23.03,
  Chattian 27.82, Rupelian 33.9, Priabonian 37.71, Bartonian 41.2, Lutetian 47.8, Ypresian 56,
  Thanetian 59.2, Selandian 61.6, Danian 66, Maastrichtian 72.1, Campanian 83.6, Santonian 86.3,
  Coniacian 89.8, Turonian 93.9, Cenomanian 100.5, Albian 113, Aptian 121.4, Barremian 125.77,
  Hauterivian 132.6, Valanginian 139.8, Berriasian 145, Tithonian 149.2, Kimmeridgian 154.8,
  Oxfordian 161.5, Callovian 165.3, Bathonian 168.2, Bajocian 170.9, Aalenian 174.7,
  Toarcian 184.2, Pliensbachian 192.9, Sinemurian 199.5, Hettangian 201.4, Rhaetian 208.5,
  Norian 227, Carnian 237, Ladinian 242, Anisian 247.2, Olenekian 251.2, Induan 251.902,
  Changhsingian 254.14, Wuchiapingian 259.51, Capitanian 264.28, Wordian 266.9, Roadian 273.01,
  Kungurian 283.5, Artinskian 290.1, Sakmarian 293.52, Asselian 298.9, Gzhelian 303.7,
  Kasimovian 307, Moscovian 315.2, Bashkirian 323.2, Serpukhovian 330.9, Visean 346.7,
  Tournaisian 358.9, Famennian 372.2, Frasnian 382.7, Givetian 387.7, Eifelian 393.3, Emsian 407.6,
  Pragian 410.8, Lochkovian 419.2, Pridoli 423, Ludfordian 425.6, Gorstian 427.4, Homerian 430.5,
  Sheinwoodian 433.4, Telychian 438.5, Aeronian 440.8, Rhuddanian 443.8, Hirnantian 445.2,
  Katian 453, Sandbian 458.4, Darriwilian 467.3, Dapingian 470, Floian 477.7, Tremadocian 485.4,
  Stage 10 489.5, Jiangshanian 494, Paibian 497, Guzhangian 500.5, Drumian 504.5, Wuliuan 509,
  Stage 4 514, Stage 3 521, Stage 2 529, Fortunian 538.8
  """)

// Reads a list of names and starts, going back from today. Each ends where the one before starts.
fn intervals(list: Str) -> List<Interval> {
  var found = List<Interval>(), youngest: Age = 0
  for entry in list.split(',') {
    (name, start) = entry.trim().cut_last(' ')
    oldest = listed_age(start else "")
    period = Period.all.first_where(it => listed_age(it.start) >= oldest) else Period.hadean
    found.push(Interval { name, span: Span { oldest, youngest }, period })
    youngest = oldest
  }

  found
}

fn listed_age(text: Str) -> Age { read_age(text) else panic("the time scale lists only ages") }

// The span of a period, an epoch or a stage.
pub fn span_named(name: Str) -> Span? {
  claim if result is some(span) { not span.is_exact() }

  key = unicode.name_key(name).replace("é", "e")
  (periods + epochs + stages).first_where(it => it.name.lower_ascii() == key)?.span
}
