// Studies to start from. The species and places are real, but the ages are rounded from general
// reading and the labels are made up, so they're for trying the page and not for citing.
import ./rules/branches { Tree }
import ./rules/finds { Find }
import ./rules/newick { read_newick }
import ./rules/pasting { read_pasted }
import ./rules/studies { Study, empty_study }

const tetrapod_finds = """
  T-01, Kenichthys campbelli, 398, 393.3, Chuandong Formation, Yunnan
  T-02, Eusthenopteron foordi, 381, 377, Miguasha, Quebec
  T-03, Hyneria lindae, 365, 361, Red Hill, Pennsylvania
  T-04, Panderichthys rhombolepis, 385, 381, Lode, Latvia
  T-05, Elpistostege watsoni, 381, 377, Miguasha, Quebec
  T-06, Tiktaalik roseae, 379, 375, Ellesmere Island, Nunavut
  T-07, Tetrapoda indet., 391, 389, Zachełmie trackways, Poland
  T-08, Tetrapoda indet., 386, 384, Valentia Island trackway, Ireland
  T-09, Elginerpeton pancheni, 376, 372.2, Scat Craig, Scotland
  T-10, Acanthostega gunnari, 365, 361, Britta Dal Formation, Greenland
  T-11, Ichthyostega stensioei, 367, 364, Aina Dal Formation, Greenland
  T-12, Pederpes finneyae, 350, 347, Dumbarton, Scotland
  """

const tetrapod_trees = [
  (
    "Tiktaalik in a pair",
    """
      (Kenichthys campbelli, ((Eusthenopteron foordi, Hyneria lindae) Tristichopteridae,
      (Panderichthys rhombolepis, ((Elpistostege watsoni, Tiktaalik roseae) Elpistostegidae,
      (Elginerpeton pancheni, (Acanthostega gunnari, (Ichthyostega stensioei, Pederpes finneyae)))
      Tetrapoda)) Elpistostegalia) Eotetrapodiformes) Tetrapodomorpha;
      """,
  ),
  (
    "Tiktaalik alone",
    """
      (Kenichthys campbelli, ((Eusthenopteron foordi, Hyneria lindae) Tristichopteridae,
      (Panderichthys rhombolepis, (Tiktaalik roseae, (Elpistostege watsoni,
      (Elginerpeton pancheni, (Acanthostega gunnari, (Ichthyostega stensioei, Pederpes finneyae)))
      Tetrapoda))) Elpistostegalia) Eotetrapodiformes) Tetrapodomorpha;
      """,
  ),
]

const dinosaur_finds = """
  D-01, Dinosauromorpha indet., 250, 247.2, Stryczowice footprints, Poland
  D-02, Lagosuchus talampayensis, 236, 234, Chañares Formation, Argentina
  D-03, Asilisaurus kongwe, 245, 237, Manda Beds, Tanzania
  D-04, Silesaurus opolensis, 231, 227, Krasiejów, Poland
  D-05, Heterodontosaurus tucki, 200, 191, Upper Elliot Formation, South Africa
  D-06, Heterodontosaurus tucki, 191, 187, Clarens Formation, South Africa
  D-07, Scutellosaurus lawleri, 186, 182, Kayenta Formation, Arizona
  D-08, Buriolestes schultzi, 234, 232.5, Santa Maria Formation, Brazil
  D-09, Plateosaurus trossingensis, 214, 208.5, Trossingen, Germany
  D-10, Plateosaurus trossingensis, 214, 208.5, Frick, Switzerland
  D-11, Eodromaeus murphi, 231.4, 229, Ischigualasto, Argentina
  D-12, Coelophysis bauri, 208.5, 202, Ghost Ranch, New Mexico
  """

const dinosaur_trees = [
  (
    "Saurischia",
    """
      (Lagosuchus talampayensis, ((Asilisaurus kongwe, Silesaurus opolensis) Silesauridae,
      ((Heterodontosaurus tucki, Scutellosaurus lawleri) Ornithischia,
      ((Buriolestes schultzi, Plateosaurus trossingensis) Sauropodomorpha,
      (Eodromaeus murphi, Coelophysis bauri) Theropoda) Saurischia) Dinosauria) Dracohors)
      Dinosauromorpha;
      """,
  ),
  (
    "Ornithoscelida",
    """
      (Lagosuchus talampayensis, ((Asilisaurus kongwe, Silesaurus opolensis) Silesauridae,
      ((Buriolestes schultzi, Plateosaurus trossingensis) Sauropodomorpha,
      ((Heterodontosaurus tucki, Scutellosaurus lawleri) Ornithischia,
      (Eodromaeus murphi, Coelophysis bauri) Theropoda) Ornithoscelida) Dinosauria) Dracohors)
      Dinosauromorpha;
      """,
  ),
  (
    "Silesaurs as ornithischians",
    """
      (Lagosuchus talampayensis, ((Asilisaurus kongwe, (Silesaurus opolensis,
      (Heterodontosaurus tucki, Scutellosaurus lawleri) Prionodontia)) Ornithischia,
      ((Buriolestes schultzi, Plateosaurus trossingensis) Sauropodomorpha,
      (Eodromaeus murphi, Coelophysis bauri) Theropoda) Saurischia) Dinosauria) Dinosauromorpha;
      """,
  ),
]

pub fn tetrapods() -> Study {
  example("From fins to limbs", tetrapod_finds, tetrapod_trees)
}

pub fn dinosaurs() -> Study {
  example("The first dinosaurs", dinosaur_finds, dinosaur_trees)
}

// Whether the curator has yet to add or correct a find of their own.
pub fn has_only_example_finds(study: Study) -> Bool {
  finds = study.finds.map(find => Find { ..find, is_set_aside: false })
  finds == tetrapods().finds or finds == dinosaurs().finds
}

fn example(title: Str, finds: Str, newicks: [(Str, Str)]) -> Study {
  trees = newicks.map(((name, newick)) => Tree {
    name,
    tops: read_newick(newick, Map()) catch e { panic("{name}: {e.message}") },
  })

  var study = Study { ..empty_study, title, trees }
  study.add_finds(read_pasted(finds, study).finds_to_save())
  study
}

test "an example has all of its finds, and each is placed in every tree" {
  study = if each(true, false) { tetrapods() } else { dinosaurs() }
  expect study.is_sound() and study.finds.size == 12
  expect study.trees.all(tree => tree.tops.size == 1)
}
