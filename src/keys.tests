import ./helpers { key_of }

expect Tonality.read(each("", "m", "H", "c", "bb", "C#b", "Cmm", "C4", "É")) is none

test "the circle of fifths runs from seven flats to seven sharps" {
  circle = each(
    "Cb Gb Db Ab Eb Bb F C G D A E B F# C#",
    "Abm Ebm Bbm Fm Cm Gm Dm Am Em Bm F#m C#m G#m D#m A#m",
  )
  for at, name in circle.words().list() { expect key_of(name).signature() == at - 7 }
}

test "a key with more than six signs has a simpler equivalent" {
  (name, simpler) = each(("C#", "Db"), ("Cb", "B"), ("A#m", "Bbm"), ("Dbm", "C#m"), ("B##", "Db"))
  expect key_of(name).simpler_equivalent() == key_of(simpler)
}

expect key_of(each("C", "F#", "Gb", "D#m", "Ebm")).simpler_equivalent() is none
